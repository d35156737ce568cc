#!/bin/sh
# Adds the package to a new project, and prints outcomes there. Stet prints less of an installed
# package than of a project's own code, so no test inside this one can show that.
set -eu

package=$PWD
project=$(mktemp -d)
trap 'rm -rf "$project"' EXIT
cd "$project"
stet new . tool empty
stet add "$package" power/crossing

cat > src/main.stet <<'END'
import power/crossing { Bid, Point }

fn bid(points: [(i32, i32)]) -> Bid { Bid(points.map(((price, lots)) => Point { price, lots })) }

fn main() {
  sloped = [bid([(0, 1000), (10, 0)]), bid([(0, 0), (10, -2000)])]
  Console.print("{crossing.clear(sloped)}")
  thin = [bid([(-50_000, -10)]), bid([(400_000, 10)])]
  Console.print("{crossing.clear_near(thin, 8_000)}")
}
END

# Every public type has to print, including any that's added later. The exceptions are Bid, which no
# auction returns and whose points are private, and Ratio, which only claims can use.
for type in $(sed -nE 's/^pub (type|data) ([A-Za-z]+).*/\2/p' "$package/crossing.stet"); do
  case $type in Bid | Ratio) continue ;; esac
  name=$(echo "$type" | tr A-Z a-z)
  echo "pub fn show_$name(value: crossing.$type) -> Text { \"{value}\" }" >> src/main.stet
done

stet run > printed
diff - printed <<'END'
price 10/3 (about 3), volume 667, awards [667, -667]
price 8000 (about 8000), volume 10, awards [-10, 10]
END
