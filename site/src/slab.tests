import ./fixtures { at, names, sketched_slab }

test "syrup cascades from one nut to the next" {
  slab = sketched_slab([1, 4, 4, 0, 5], ".o... ..o..")
  expect slab.spoonfuls() == [1, 4, 4, 0, 5]
  expect slab.amount(at("B1")) == 0 and slab.amount(at("C1")) == 6
  expect slab.puddles() == [3, 3, 0, 3, 5]
}

test "nuts on the rim or beside another are left out" {
  expect names(sketched_slab([2, 2, 2, 2, 2, 2], "oooooo").nut_cells()) == "B1 D1"
}

test "a nut that no syrup reaches is left out" {
  expect names(sketched_slab([2, 2, 2, 0, 2], ".o.o. .o...").nut_cells()) == "B1"
}

test "a nut that would have to break a drop is left out" {
  expect names(sketched_slab([2, 2, 2, 3, 2], ".o.o. ..o..").nut_cells()) == "B1"
}
