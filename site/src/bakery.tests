import ./audit { count_answers, fingerprint, flaw_in, summary }

test "a puzzle has one answer, which can be deduced from a few samples" {
  set_time_limit(120s)
  portion = each(Portion.nibble, Portion.slice, Portion.platter, Portion.feast)
  puzzle = bake(Order { portion, number: each(1..=10) })
  expect count_answers(puzzle.clues, 0, puzzle.clues.spoonfuls) == 1
  expect solve(puzzle.clues).is_complete()
  expect puzzle.slab.nuts.all(layer => layer.has(true))
  expect puzzle.clues.samples.size <= portion.rows + 1
}

// slow/every_puzzle.stet looks at all of them.
test "puzzles from all through the numbers have no flaw" {
  set_time_limit(120s)
  order = Order { portion: Portion.all[each(0..4)], number: last_number - 250 * each(0..40) }
  expect flaw_in(bake(order)) is none
}

test "the same order gets the same puzzle, and the next gets another" {
  expect bake(Order { number: 7 }) == bake(Order { number: 7 })
  expect bake(Order { number: 7 }) != bake(Order { number: 8 })
}

// Addresses and saved marks name a puzzle by its number alone. So if a test below fails, undo the
// change to the generator or the solver, and don't paste in the new answer.
fn summary_of(portion: Portion, number: OrderNumber) -> Text {
  summary(bake(Order { portion, number }))
}

test summary_of {
  :nibble, 1     => "7 5 6 4 7 2 | D1 C2 D3 | C3=2 D2=4 | 7 9 2 0 11 2"
  :nibble, 9999  => "3 4 8 4 8 4 | B1 D2 C3 | C1=10 E1=8 | 5 6 0 6 10 4"
  :slice, 1      => "1 8 4 4 9 2 2 | B1 F1 C2 E2 B3 C4 | A1=5 F2=5 | 7 1 0 14 0 5 3"
  :slice, 9999   => "7 4 8 8 6 3 2 | B1 D1 C2 E2 D3 E4 | A2=9 C3=6 | 9 7 6 3 0 11 2"
  :platter, 1    => "4 8 8 9 7 8 4 4 6 | C1 F1 B2 C3 G3 D4 F4 H4 C5 G5 | D1=13 F2=0 | 10 7 0 4 21 3 0 3 10"
  :platter, 9999 => "9 4 8 8 8 8 8 9 8 | C1 E1 B2 D2 F2 C3 G3 D4 H4 B5 | A4=13 B1=8 E4=17 G4=8 | 16 0 6 0 17 7 8 0 16"
  :feast, 1      => "4 3 7 3 6 5 8 1 8 7 2 | E1 G1 I1 D2 F2 C3 G3 B4 H4 C5 G5 I5 B6 F6 | C4=4 G2=6 I6=0 J1=11 | 9 0 1 7 12 0 3 6 0 14 2"
  :feast, 9999   => "9 3 2 7 8 6 4 6 6 9 3 | C1 E1 H1 D2 F2 C3 G3 F4 H4 E5 G5 D6 I6 | B3=7 C2=6 E3=11 G1=7 H5=3 | 9 7 5 0 5 10 0 9 0 15 3"
}

test "the first hundred puzzles of each portion are the ones that they've always been" {
  set_time_limit(120s)
  (portion, pinned) = each(
    (Portion.nibble, "4ddf5ff07e0948c1"),
    (Portion.slice, "0e42782697807a70"),
    (Portion.platter, "c388bca5aade229c"),
    (Portion.feast, "ede85f1d6741713d"),
  )
  expect fingerprint(List.filled_by(100, i => summary_of(portion, i + 1))) == pinned
}
