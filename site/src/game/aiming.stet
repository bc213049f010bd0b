// Choosing a rake by pointing at one leaf.
import /share/tree { Depth, Rake, TopBranch, Tree }

// The rake whose deepest leaf on `branch` is the one at `depth` from the tip. It has that branch in
// the middle if it can, and otherwise at the top or the bottom.
pub fn rake_at(tree: Tree, branch: Int, depth: Int) -> Rake? {
  for top in [branch - 1, branch, branch - 2] {
    rake = Rake { top: TopBranch.of(top) else continue, depth: try Depth.of(depth) }
    if tree.allows(rake) { return rake }
  }

  none
}

pub proof fn every_rake_can_be_chosen(tree: Tree, rake: Rake) {
  claim if tree.allows(rake) { rake_at(tree, rake.top + 1, rake.depth) == rake }
}

pub fn describe(rake: Rake) -> Text {
  "branches {rake.top + 1} to {rake.top + 3}, {rake.depth} deep"
}
