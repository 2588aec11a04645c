// Ways to check a puzzle from outside the generator. They're for tests, and the page doesn't use
// them.
import fnv
import ./bakery { Puzzle }
import ./clues { Clues }
import ./deduce { solve }
import ./hint { next_hint }
import ./sheet { Mark, Sheet }
import ./trial { is_answer }

// All of a puzzle in a line: its spoonfuls, nuts, samples and puddles.
pub fn summary(puzzle: Puzzle) -> Text {
  clues = puzzle.clues
  parts: List<List<Text>> = [
    clues.spoonfuls.map(drops => "{drops}"),
    puzzle.slab.nut_cells().map(cell => cell.name()),
    clues.samples.map(sample => "{sample.cell.name()}={sample.drops}").sorted(),
    clues.puddles.map(drops => "{drops}"),
  ]

  parts.map(part => part.join(" ")).join(" | ")
}

// A short word that changes if any of these summaries does.
pub fn fingerprint(summaries: [Text]) -> Text { fnv.hash_64(summaries.join("\n").bytes).hex(16) }

pub table Flaw    | words: Str {
  bare_layer      | "has a layer with no nut"
  not_one_answer  | "doesn't have exactly one answer"
  needs_guessing  | "can't be solved without guessing"
  hints_go_astray | "can't be finished by its hints"
}

pub fn flaw_in(puzzle: Puzzle) -> Flaw? {
  if not puzzle.slab.nuts.all(layer => layer.has(true)) { return :bare_layer }
  if count_answers(puzzle.clues, 0, puzzle.clues.spoonfuls) != 1 { return :not_one_answer }
  if not solve(puzzle.clues).is_complete() { return :needs_guessing }
  if not do_hints_finish(puzzle) { return :hints_go_astray }
  none
}

// Whether hints alone win the game, without stalling, taking a mark back or marking a sample.
fn do_hints_finish(puzzle: Puzzle) -> Bool {
  clues = puzzle.clues
  var sheet = Sheet(clues.shape)
  while not is_answer(clues, sheet.nuts()) {
    next = next_hint(puzzle, sheet) else return false
    before = copy sheet
    next.apply(edit sheet)
    if next is :mend(_, _) or sheet == before { return false }
  }

  clues.samples.all(sample => sheet.at(sample.cell) == Mark {})
}

// A slow model that shares no code with the game. It tries every way to place nuts, a layer at a
// time, and counts those that agree with all the clues.
pub fn count_answers(clues: Clues, row: Int, arriving: [Int]) -> Int {
  if row == clues.shape.rows {
    return if arriving == clues.puddles { 1 } else { 0 }
  }

  var answers = 0
  for layout in 0..2.pow(arriving.size - 2) {
    nuts = layout << 1
    leaving = try_layer(arriving, nuts) else continue
    agrees = clues.samples.all(
      sample => sample.cell.row != row
        or (not has_bit(nuts, sample.cell.column) and leaving[sample.cell.column] == sample.drops)
    )
    if agrees and can_spread_to(leaving, clues.puddles) {
      answers += count_answers(clues, row + 1, leaving)
    }
  }

  answers
}

fn has_bit(bits: Int, position: Int) -> Bool { (bits >> position) & 1 == 1 }

fn try_layer(arriving: [Int], nuts: Int) -> List<Int>? {
  if nuts & (nuts << 1) != 0 { return none }

  var leaving: List<Int> = arriving
  for column, drops in arriving {
    if not has_bit(nuts, column) { continue }
    if drops == 0 or drops % 2 == 1 { return none }
    leaving[column] = 0
    leaving[column - 1] += drops / 2
    leaving[column + 1] += drops / 2
  }

  leaving
}

// Syrup only ever spreads, so its leverage to the left of any column never shrinks. Without this
// shortcut, the largest portion would take too long to search.
fn can_spread_to(level: [Int], puddles: [Int]) -> Bool {
  var moved = 0, leverage = 0
  for column, drops in level {
    moved += puddles[column] - drops
    leverage += moved
    if leverage < 0 { return false }
  }

  true
}
