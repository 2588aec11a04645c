import ./fixtures { at, sketched_slab }
import ./slab { Slab }

test "the model sees that a lone nut could be at any depth" {
  var slab = Slab([1, 4, 1])
  for row in 0..3 { slab.add_layer([false, row == 1, false]) }

  expect count_answers(Clues(slab, []), 0, [1, 4, 1]) == 3
}

fn flaw_of(spoonfuls: List<Int>, sketch: Str) -> Flaw? {
  slab = sketched_slab(spoonfuls, sketch)
  flaw_in(Puzzle { slab, clues: Clues(slab, []) })
}

test flaw_of {
  [1, 4, 4, 0, 5], ".o... ..o.." => none
  [1, 4, 1], ".o. ..."           => :bare_layer
  [1, 4, 1, 4, 1], ".o... ...o." => :not_one_answer
}
