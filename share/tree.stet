// The tree, and what a rake takes from it. The page previews a rake with the same code that the
// server uses to make it.
import ./leaves { Leaf, tally }

pub const branch_count = 6
pub const claw_count = 3
pub const max_depth = 3

// The branches go from top to bottom, and each one's leaves from the trunk to the tip.
pub data Tree { branches: [List<Leaf>; branch_count] }

pub type TopBranch = Int
  where 0 <= it <= branch_count - claw_count, "Rake three branches of the six."

pub type Depth = Int where 1 <= it <= max_depth, "Rake one, two or three leaves deep."

// Takes `depth` leaves from the branch `top`, and as many from each of the two below it.
pub data Rake { top: TopBranch, depth: Depth }

pub fn Rake.covers(self, branch: Int) -> Bool { @top <= branch < @top + claw_count }

pub fn Tree.tally(self, letter: Leaf) -> Int { @branches.sum(branch => tally(branch, letter)) }

pub fn Tree.allows(self, rake: Rake) -> Bool {
  // A rake can't go deeper than its shortest branch.
  claim result == every i in rake.top..rake.top + 3 { rake.depth <= @branches[i].size }

  rake.depth <= @shortest_from(rake.top)
}

// The number of leaves on the shortest of the three branches from `top`.
fn Tree.shortest_from(self, top: TopBranch) -> Int {
  min(@branches[top].size, min(@branches[top + 1].size, @branches[top + 2].size))
}

// Whether no rake is possible, though some branches may still have leaves.
pub fn Tree.is_spent(self) -> Bool {
  claim result == every rake: Rake { not @allows(rake) }

  @topmost_rake() is none
}

// One leaf from each of the topmost three neighboring branches that allow a rake, if any do.
pub fn Tree.topmost_rake(self) -> Rake? {
  claim match result {
    some(found) => found.depth == 1
      and @allows(found)
      and every rake: Rake { rake.top >= found.top or not @allows(rake) }
    none => every rake: Rake { not @allows(rake) }
  }

  for top in 0..=branch_count - claw_count {
    rake = Rake { top, depth: 1 }
    if @allows(rake) { return rake }
  }

  none
}

// Takes a rake's leaves off the tree, and returns them.
pub fn Tree.strip(edit self, rake: Rake) -> List<Leaf> {
  require @allows(rake)
  claim result.size == 3 * rake.depth
  claim every i, was in old @branches {
    @branches[i] == was[..was.size - if rake.top <= i <= rake.top + 2 { rake.depth } else { 0 }]
  }

  claim every letter: Leaf { @tally(letter) + tally(result, letter) == old @tally(letter) }

  var raked = List<Leaf>()
  move_tip(edit @branches[rake.top], rake.depth, edit raked)
  move_tip(edit @branches[rake.top + 1], rake.depth, edit raked)
  move_tip(edit @branches[rake.top + 2], rake.depth, edit raked)
  raked
}

fn move_tip(edit branch: List<Leaf>, depth: Depth, edit raked: List<Leaf>) {
  require depth <= branch.size

  kept = branch.size - depth
  raked.extend(branch[kept..])
  branch.truncate(kept)
}

// The leaves that a rake would take, or none if the tree doesn't allow it.
pub fn Tree.preview(self, rake: Rake) -> List<Leaf>? {
  if not @allows(rake) { return none }
  var scratch = copy self
  scratch.strip(rake)
}
