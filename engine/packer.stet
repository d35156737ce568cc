// Adds up terms in 64-bit words, as many to a word as their widths have room for.

import ./grains { lot, lot_over }
import ./segment { Width }

// The quantity `(start - drop * t) / width`, where either number may be negative.
pub data Term { start: Int, drop: Int, width: Width }

pub spec fn Term.exact_start(self) -> Int { @start * lot_over(@width) }
pub spec fn Term.exact_fall(self) -> Int { @drop * lot_over(@width) }

// A sum of a few terms, whose numbers are less than its width.
pub data Word { start: u64, drop: u64, width: u64 }
  where start < width and drop < width and width < 1 << 63

pub spec fn Word.exact_start(self) -> Int { @start * lot_over(@width) }
pub spec fn Word.exact_fall(self) -> Int { @drop * lot_over(@width) }
pub spec fn total_start(words: [Word]) -> Int { words.sum(word => word.exact_start()) }
pub spec fn total_fall(words: [Word]) -> Int { words.sum(word => word.exact_fall()) }

// A sum of terms, as whole lots, finished words and a word that still has room.
pub type Packer {
  pub start: i128,
  pub drop: i128 = 0,
  pub readonly words: List<Word> = [],
  open: OpenWord = OpenWord {},
}

// Its width is `earlier * last`, where `last` is the width of its latest term.
type OpenWord { start: i128 = 0, drop: i128 = 0, earlier: Int = 1, last: Int = 1 }
  claim @earlier > 0 and @last > 0 and @earlier * @last <= Int.max_value()

pub spec fn Packer.exact_start(self) -> Int {
  @start * lot() + total_start(@words) + @open.start * lot_over(@open.earlier * @open.last)
}

pub spec fn Packer.exact_fall(self) -> Int {
  @drop * lot() + total_fall(@words) + @open.drop * lot_over(@open.earlier * @open.last)
}

pub fn Packer.new(lots: Int) -> Packer { Packer { start: lots } }

// A term that repeats the latest width takes no more room.
pub inline fn Packer.add(edit self, term: Term) {
  claim @exact_start() == (old self).exact_start() + term.exact_start()
  claim @exact_fall() == (old self).exact_fall() + term.exact_fall()

  if term.width != @open.last {
    if (@open.earlier * @open.last).checked_mul(term.width) is none { @close_word() }

    @open = OpenWord {
      start: @open.start * term.width,
      drop: @open.drop * term.width,
      earlier: @open.earlier * @open.last,
      last: term.width,
    }
  }

  prove @exact_start() == (old self).exact_start() and @exact_fall() == (old self).exact_fall()
  proof {
    grains.a_common_factor_cancels(term.start, @open.last, @open.earlier)
    grains.a_common_factor_cancels(term.drop, @open.last, @open.earlier)
  }

  @open.start += i128(term.start) * @open.earlier
  @open.drop += i128(term.drop) * @open.earlier
}

pub inline fn Packer.add_all(edit self, terms: [Term]) {
  claim @exact_start() == (old self).exact_start() + terms.sum(term => term.exact_start())
  claim @exact_fall() == (old self).exact_fall() + terms.sum(term => term.exact_fall())

  for term in terms { @add(term) }
}

pub fn Packer.close_word(edit self) {
  claim @exact_start() == (old self).exact_start() and @exact_fall() == (old self).exact_fall()
  claim @open == OpenWord {}

  width = @open.earlier * @open.last
  start = @open.start.floor_div(width)
  drop = @open.drop.floor_div(width)
  proof {
    grains.whole_lots_come_out(@open.start, start, width)
    grains.whole_lots_come_out(@open.drop, drop, width)
  }

  @start += start
  @drop += drop
  @words.push(Word {
    start: u64(@open.start - start * width),
    drop: u64(@open.drop - drop * width),
    width: u64(width),
  })

  @open = OpenWord {}
}
