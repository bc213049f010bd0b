import ./leaves

pub fn spelled(text: Str) -> List<Leaf> { leaves.from_text(text) else panic("that isn't letters") }

// Each branch is written from the trunk to the tip, with a slash after all but the last.
pub fn tree_of(text: Str) -> Tree {
  rows = text.split('/').list().map(row => spelled(row))
  Tree { branches: [rows[0], rows[1], rows[2], rows[3], rows[4], rows[5]] }
}

test "a rake takes the same number from the tips of three neighboring branches" {
  var tree = tree_of("abc/defg/hi/jklmn/op/q")
  expect tree.strip(Rake { top: 1, depth: 2 }) == spelled("fghimn")
  expect tree == tree_of("abc/de//jkl/op/q")
}

test "a rake can't go deeper than its shortest branch, wherever that is" {
  tree = tree_of(each("ab/abc/abc///", "abc/ab/abc///", "abc/abc/ab///"))
  expect tree.allows(Rake { top: 0, depth: 2 })
  expect tree.preview(Rake { top: 0, depth: 3 }) is none
}

test "a tree is spent once every three neighbors include a bare branch" {
  expect tree_of(each("/////", "abc/abc//abc/abc/", "a//a/a//a")).is_spent()
  expect not tree_of(each("a/b/c///", "/a/b/c//", "//a/b/c/", "///a/b/c")).is_spent()
}
