// Trees of zones, and walks over them.
//
// A tree may be a group, which is all the zones that lines join, or an area, which is a part of a
// group that clears as one book.

import ./grid { Line }

// A line, as seen from one of its ends. Lots that go this way, times `sign`, are the line's flow.
pub data Way { line: Size, sign: Int, from: Size, to: Size, limit: i32, back_limit: i32 }

fn Way.reversed(self) -> Way {
  Way { line: @line, sign: -@sign, from: @to, to: @from, limit: @back_limit, back_limit: @limit }
}

// Every zone but the first has one branch that leads out to it from an earlier zone, and the
// branches are in that order. Those from one zone are in the order of their lines.
pub data Tree { zones: List<Size>, branches: List<Branch> } where zones.size == branches.size + 1

// `parent` and `child` are the positions of the way's two ends among the tree's zones.
pub data Branch { parent: Size, child: Size, way: Way }

pub fn Tree.new(zone: Size) -> Tree { Tree { zones: [zone], branches: [] } }

pub fn Tree.grow(edit self, parent: Size, way: Way) {
  @branches.push(Branch { parent, child: @zones.size, way })
  @zones.push(way.to)
}

// Returns the positions that each zone's branches lead out to.
pub fn Tree.children(self) -> List<List<Size>> {
  var children = List.filled(@zones.size, List<Size>())
  for Branch { parent, child, .. } in @branches { children[parent].push(child) }
  children
}

// Returns the groups, each from its lowest zone. The lines must have passed `check_lines`.
pub fn find_groups(zone_count: Size, lines: [Line]) -> List<Tree> {
  var ways_from = List.filled(zone_count, List<Way>())
  for line, Line { first, second, forward, backward } in lines {
    way = Way { line, sign: 1, from: first, to: second, limit: forward, back_limit: backward }
    ways_from[first].push(way)
    ways_from[second].push(way.reversed())
  }

  var groups = List<Tree>(), is_seen = List.filled(zone_count, false)
  for start in 0..zone_count {
    if is_seen[start] { continue }

    var group = Tree(start), parent = 0
    while group.zones.get(parent) is some(zone) {
      is_seen[zone] = true
      for way in ways_from[zone] {
        if not is_seen[way.to] { group.grow(parent, way) }
      }

      parent += 1
    }

    groups.push(group)
  }

  groups
}

// Returns the way along every line that leads away from its group's first zone, nearest first.
pub fn outward(groups: [Tree]) -> List<Way> {
  groups.flat_map(group => group.branches.map(branch => branch.way))
}

// Returns both ways along every line: all those that lead in, and then all that lead out. The steps
// of any path come in its own order, so one pass can carry a fact from every zone to every other.
pub fn tour(groups: [Tree]) -> List<Way> {
  ways = outward(groups)
  ways.reversed().map(way => way.reversed()) + ways
}
