// Chooses the next hint. The hidden slab is only used to spot mistakes. Everything else is deduced
// from the clues and the player's own marks, so the player could have found it too.
import ./bakery { Puzzle }
import ./cell { Cell }
import ./clues { Clues }
import ./deduce { Step, all_follow, steps }
import ./knowledge { Finding, Knowledge }
import ./sheet { Mark, Shade, Sheet }
import ./slab { Slab }

pub type Mistake = stray_nut | crossed_nut | wrong_amount
pub type Hint = mend(cell: Cell, mistake: Mistake) | deduce(step: Step)

// An amount that a nut covers doesn't count.
pub spec fn is_right(mark: Mark, r: Int, c: Int, slab: Slab) -> Bool {
  is_amount_right = if mark.drops is some(drops) { drops == slab.passes(r, c) } else { true }
  match mark.shade {
    :nut => slab.is_nut(r, c)
    :pastry => not slab.is_nut(r, c) and is_amount_right
    :blank => is_amount_right
  }
}

pub spec fn is_all_right(sheet: Sheet, slab: Slab) -> Bool {
  every r, row in sheet.marks {
    every c, mark in row { is_right(mark, r, c, slab) }
  }
}

pub spec fn Mistake.is_made_by(self, mark: Mark, cell: Cell, slab: Slab) -> Bool {
  (r, c) = (cell.row, cell.column)
  match self {
    :stray_nut => mark.shade == :nut and not slab.is_nut(r, c)
    :crossed_nut => mark.shade == :pastry and slab.is_nut(r, c)
    :wrong_amount => mark.shade != :nut and mark.drops is some(drops) and drops != slab.passes(r, c)
  }
}

pub fn next_hint(puzzle: Puzzle, sheet: Sheet) -> Hint? {
  spec slab = puzzle.slab
  spec is_in_play = puzzle.clues.is_true_of(slab) and sheet.has_shape(puzzle.clues.shape)

  // A wrong mark is always pointed out first, and a right one never is.
  claim if is_in_play {
    (result is some(:mend(_, _))) == not is_all_right(sheet, slab)
  }

  claim if is_in_play and result is some(:mend(cell, _)) {
    not is_right(sheet.at(cell), cell.row, cell.column, slab)
  }

  claim if is_in_play and result is some(:mend(cell, mistake)) {
    mistake.is_made_by(sheet.at(cell), cell, slab)
  }

  claim if is_in_play and result is some(:deduce(step)) { step.is_true_of(slab) }

  // A deduction never peeks: it holds for any slab that fits the clues and the player's marks.
  claim if result is some(:deduce(step)) {
    every other: Slab {
      if puzzle.clues.is_true_of(other) and is_all_right(sheet, other) { step.is_true_of(other) }
    }
  }

  for cell in puzzle.clues.shape.cells().reversed() {
    if mistake_at(puzzle.slab, sheet, cell) is some(mistake) { return Hint.mend(cell, mistake) }
  }

  Hint.deduce(try route_to_nut(read_sheet(puzzle.clues, sheet)).first())
}

fn mistake_at(slab: Slab, sheet: Sheet, cell: Cell) -> Mistake? {
  claim (result is none) == is_right(sheet.at(cell), cell.row, cell.column, slab)
  claim if result is some(mistake) { mistake.is_made_by(sheet.at(cell), cell, slab) }

  mark = sheet.at(cell)
  if mark.shade == :nut and not slab.has_nut(cell) { return :stray_nut }
  if mark.shade == :pastry and slab.has_nut(cell) { return :crossed_nut }
  if mark.shown_drops() is some(drops) and drops != slab.amount(cell) { return :wrong_amount }
  none
}

fn read_sheet(clues: Clues, sheet: Sheet) -> Knowledge {
  claim every slab: Slab {
    if clues.is_true_of(slab) and is_all_right(sheet, slab) { result.is_true_of(slab) }
  }

  var known = Knowledge(clues)
  for cell in clues.shape.cells() {
    mark = sheet.at(cell)
    if mark.shade == :nut { known.learn(cell, :nut) }
    if mark.shade == :pastry { known.learn(cell, :pastry) }
    if mark.shown_drops() is some(drops) { known.learn(cell, :holds(drops)) }
  }

  known
}

// The steps that lead to another nut, without those that turn out to be beside the point.
fn route_to_nut(start: Knowledge) -> List<Step> {
  claim all_follow(result, start)

  var route = steps_until_nut(start)
  for i in reverse 0..route.size - 1 {
    shorter = route[..i] + route[i + 1..]
    if can_follow(copy start, shorter) { route = shorter }
  }

  route
}

fn steps_until_nut(take known: Knowledge) -> List<Step> {
  claim all_follow(result, known)

  var taken = List<Step>()
  while steps(known).first() is some(step) {
    invariant every slab: Slab {
      if (old known).is_true_of(slab) { known.is_true_of(slab) }
    }

    invariant all_follow(taken, old known)

    taken.push(step)
    if step.findings.any(finding => finding.fact == :nut) { return taken }
    known.learn_all(step.findings)
  }

  []
}

fn can_follow(take known: Knowledge, route: [Step]) -> Bool {
  for step in route {
    if not steps(known).has(step) { return false }
    known.learn_all(step.findings)
  }

  true
}

// Whether a cell's mark went from `before` to `after` by nothing more than this hint says.
spec fn Hint.allows(self, cell: Cell, before: Mark, after: Mark) -> Bool {
  match self {
    :mend(wrong, _) if wrong != cell => after == before
    :mend(_, :wrong_amount) => after == Mark { ..before, drops: none }
    :mend(_, _) => after == Mark { ..before, shade: :blank }
    :deduce(step) => {
      is_shade_allowed = after.shade == before.shade
        or (after.shade == :nut and step.findings.has(Finding { cell, fact: :nut }))
        or (after.shade == :pastry and step.findings.has(Finding { cell, fact: :pastry }))
      is_amount_allowed = after.drops == before.drops
        or (after.drops is some(drops) and step.findings.has(Finding { cell, fact: :holds(drops) }))
      is_shade_allowed and is_amount_allowed
    }
  }
}

// Marks what the hint says, on the sheet that it was chosen for.
pub fn Hint.apply(self, edit sheet: Sheet) {
  // Taking a true hint never puts a wrong mark on a sheet that had none.
  claim every slab: Slab {
    if self is :deduce(step) and step.is_true_of(slab) and is_all_right(old sheet, slab) {
      is_all_right(sheet, slab)
    }
  }

  // It takes back the mark that it calls wrong, and leaves the rest of the player's work alone.
  claim every row, marks in (old sheet).marks {
    every column, mark in marks {
      @allows(Cell { row, column }, mark, sheet.marks[row][column])
    }
  }

  match self {
    :mend(cell, :wrong_amount) => sheet.pencil(cell, none)
    :mend(cell, _) => shade_truly(edit sheet, cell, :blank)
    :deduce(step) => for finding in step.findings { mark_finding(edit sheet, finding) }
  }
}

fn mark_finding(edit sheet: Sheet, finding: Finding) {
  claim every slab: Slab {
    if finding.is_true_of(slab) and is_all_right(old sheet, slab) { is_all_right(sheet, slab) }
  }

  match finding.fact {
    :nut => shade_truly(edit sheet, finding.cell, :nut)
    :pastry => shade_truly(edit sheet, finding.cell, :pastry)
    :holds(drops) => sheet.pencil(finding.cell, drops)
  }
}

fn shade_truly(edit sheet: Sheet, cell: Cell, shade: Shade) {
  sheet.shade(cell, shade) catch _ { panic("a sheet with no stray nuts has room for a true one") }
}
