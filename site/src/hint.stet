// Chooses the next hint. The hidden slab is only used to spot mistakes. Everything else is deduced
// from the clues and the player's own marks, so the player could have found it too.
import ./bakery { Puzzle }
import ./cell { Cell }
import ./clues { Clues }
import ./deduce { Step, steps }
import ./knowledge { Finding, Knowledge }
import ./sheet { Shade, Sheet }
import ./slab { Slab }

pub type Mistake = stray_nut | crossed_nut | wrong_amount
pub type Hint = mend(cell: Cell, mistake: Mistake) | deduce(step: Step)

pub fn next_hint(puzzle: Puzzle, sheet: Sheet) -> Hint? {
  for cell in puzzle.clues.shape.cells().reversed() {
    if mistake_at(puzzle.slab, sheet, cell) is some(mistake) { return Hint.mend(cell, mistake) }
  }

  Hint.deduce(try route_to_nut(read_sheet(puzzle.clues, sheet)).first())
}

fn mistake_at(slab: Slab, sheet: Sheet, cell: Cell) -> Mistake? {
  mark = sheet.at(cell)
  if mark.shade == :nut and not slab.has_nut(cell) { return :stray_nut }
  if mark.shade == :pastry and slab.has_nut(cell) { return :crossed_nut }
  if mark.shown_drops() is some(drops) and drops != slab.amount(cell) { return :wrong_amount }
  none
}

fn read_sheet(clues: Clues, sheet: Sheet) -> Knowledge {
  var known = Knowledge(clues)
  for cell in clues.shape.cells() {
    mark = sheet.at(cell)
    if mark.shade == :nut { known.learn(cell, :nut) }
    if mark.shade == :pastry { known.learn(cell, :pastry) }
    if mark.shown_drops() is some(drops) { known.learn(cell, :holds(drops)) }
  }

  known
}

// The steps that lead to another nut, without those that turn out to be beside the point.
fn route_to_nut(start: Knowledge) -> List<Step> {
  var route = steps_until_nut(start)
  for i in reverse 0..route.size - 1 {
    shorter = route[..i] + route[i + 1..]
    if can_follow(copy start, shorter) { route = shorter }
  }

  route
}

fn steps_until_nut(take known: Knowledge) -> List<Step> {
  var taken = List<Step>()
  while steps(known).first() is some(step) {
    taken.push(step)
    if step.findings.any(finding => finding.fact == :nut) { return taken }
    known.learn_all(step.findings)
  }

  []
}

fn can_follow(take known: Knowledge, route: [Step]) -> Bool {
  for step in route {
    if not steps(known).has(step) { return false }
    known.learn_all(step.findings)
  }

  true
}

// Marks what the hint says, on the sheet that it was chosen for.
pub fn Hint.apply(self, edit sheet: Sheet) {
  match self {
    :mend(cell, :wrong_amount) => sheet.pencil(cell, none)
    :mend(cell, _) => shade_truly(edit sheet, cell, :blank)
    :deduce(step) => for finding in step.findings { mark_finding(edit sheet, finding) }
  }
}

fn mark_finding(edit sheet: Sheet, finding: Finding) {
  match finding.fact {
    :nut => shade_truly(edit sheet, finding.cell, :nut)
    :pastry => shade_truly(edit sheet, finding.cell, :pastry)
    :holds(drops) => sheet.pencil(finding.cell, drops)
  }
}

fn shade_truly(edit sheet: Sheet, cell: Cell, shade: Shade) {
  sheet.shade(cell, shade) catch _ { panic("a sheet with no stray nuts has room for a true one") }
}
