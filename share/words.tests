import ./tree { spelled }

expect [0, 2, 3, 4, 5, 6, 9].map(size => points(size)) == [0, 2, 3, 4, 6, 8, 14]

test "a word uses each leaf once, and the rest are left" {
  expect spell(spelled("tree"), spelled("exerte")) == spelled("xe")
  expect spell([], spelled("abc")) == spelled("abc")
}

test "a word that can't be spelled is told which letter it lacks" {
  expect spell(spelled("tree"), spelled("trex")) fails shortage
    and shortage.explanation() == "You have only 1 leaf with E."
  expect spell(spelled("fern"), spelled("ferm")) fails shortage
    and shortage.explanation() == "You have no N."
}
