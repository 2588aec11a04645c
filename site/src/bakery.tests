// A slow model that shares no code with the game. It tries every way to place nuts, a layer at a
// time, and counts those that agree with all the clues.
fn count_answers(clues: Clues, row: Int, arriving: [Int]) -> Int {
  if row == clues.shape.rows {
    return if arriving == clues.puddles { 1 } else { 0 }
  }

  var answers = 0
  for layout in 0..2.pow(arriving.size - 2) {
    nuts = layout << 1
    leaving = try_layer(arriving, nuts) else continue
    agrees = clues.samples.all(
      sample => sample.cell.row != row
        or (not has_bit(nuts, sample.cell.column) and leaving[sample.cell.column] == sample.drops)
    )
    if agrees and can_spread_to(leaving, clues.puddles) {
      answers += count_answers(clues, row + 1, leaving)
    }
  }

  answers
}

fn has_bit(bits: Int, position: Int) -> Bool { (bits >> position) & 1 == 1 }

fn try_layer(arriving: [Int], nuts: Int) -> List<Int>? {
  if nuts & (nuts << 1) != 0 { return none }

  var leaving: List<Int> = arriving
  for column, drops in arriving {
    if not has_bit(nuts, column) { continue }
    if drops == 0 or drops % 2 == 1 { return none }
    leaving[column] = 0
    leaving[column - 1] += drops / 2
    leaving[column + 1] += drops / 2
  }

  leaving
}

// Syrup only ever spreads, so its leverage to the left of any column never shrinks. Without this
// shortcut, the largest portion would take too long to search.
fn can_spread_to(level: [Int], puddles: [Int]) -> Bool {
  var moved = 0, leverage = 0
  for column, drops in level {
    moved += puddles[column] - drops
    leverage += moved
    if leverage < 0 { return false }
  }

  true
}

test "the model sees that a lone nut could be at any depth" {
  var slab = Slab([1, 4, 1])
  for row in 0..3 { slab.add_layer([false, row == 1, false]) }

  expect count_answers(Clues(slab, []), 0, [1, 4, 1]) == 3
}

test "a puzzle has one answer, which can be deduced from a few samples" {
  set_time_limit(120s)
  portion = each(Portion.nibble, Portion.slice, Portion.platter, Portion.feast)
  puzzle = bake(Order { portion, number: each(1..=10) })
  expect count_answers(puzzle.clues, 0, puzzle.clues.spoonfuls) == 1
  expect solve(puzzle.clues).is_complete()
  expect puzzle.slab.nuts.all(layer => layer.has(true))
  expect puzzle.clues.samples.size <= portion.rows + 1
}

test "the same order gets the same puzzle, and the next gets another" {
  expect bake(Order { number: 7 }) == bake(Order { number: 7 })
  expect bake(Order { number: 7 }) != bake(Order { number: 8 })
}
