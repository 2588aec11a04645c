import ./fixtures { at, layers, sketched_slab }

test "the player's nuts steer the syrup, even if they're wrong" {
  expect pour([1, 4, 4, 2], layers("..o. .o..")) == [[1, 4, 4, 2], [1, 6, 0, 4], [4, 0, 3, 4]]
}

test "an odd amount leaves its spare drop on the nut" {
  expect pour([0, 5, 0], layers(".o."))[1] == [2, 0, 2]
}

test "an answer has to match the samples as well as the puddles" {
  clues = Clues(sketched_slab([1, 4, 1], "... .o."), [at("A1")])
  expect is_answer(clues, layers("... .o."))
  expect not is_answer(clues, layers(".o. ..."))
  expect not is_answer(clues, layers("... ..."))
}

test "a spare nut that no syrup reaches spoils an answer" {
  clues = Clues(sketched_slab([1, 4, 1], ".o. ..."), [])
  expect is_answer(clues, layers(".o. ..."))
  expect not is_answer(clues, layers(".o. .o."))
}
