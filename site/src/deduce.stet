// Solves a slab as a person would, by steps that each have a reason and never by guessing.
import ./cell { Cell }
import ./clues { Clues }
import ./knowledge { Finding, Knowledge }
import ./slab { Slab }
import ./stretch { Stretch, stretches }
import ./syrup { can_split }

pub type Reason =
  // Syrup drips from these cells into the puddles.
  | drips
  // A stretch gains syrup, and only one cell could have sent it.
  | gained(stretch: Stretch, source: Cell)
  // A stretch loses syrup, and only one cell could have taken it.
  | lost(stretch: Stretch, drain: Cell)
  // A stretch of pastry adds up already, so there are no more nuts beside it.
  | balanced(stretch: Stretch)
  // A nut at `source` would send a stretch of pastry more than it gains.
  | floods(stretch: Stretch, source: Cell, arriving: Int)
  // An amount is followed up or down its column.
  | rises(from: Cell, drops: Int, joining: Int)
  | sinks(into: Cell, drops: Int, joining: Int)
  // No nut touches another, and none is in the dry cell under another.
  | crowded(nut: Cell)
  // The syrup that arrives here is odd, or there isn't any.
  | unsplittable(cell: Cell, arriving: Int)

pub data Step { reason: Reason, findings: List<Finding> }

// Whether the figures and the nut that a reason cites are the slab's own.
pub spec fn Reason.is_true_of(self, slab: Slab) -> Bool {
  match self {
    :drips => true
    :gained(stretch, _) | :lost(stretch, _) | :balanced(stretch) => stretch.is_true_of(slab)
    :floods(stretch, source, arriving) =>
      stretch.is_true_of(slab) and arriving == slab.passes(source.row - 1, source.column)
    :rises(Cell { row, column }, drops, joining) =>
      drops == slab.passes(row, column) and joining == slab.joins(row, column)
    :sinks(Cell { row, column }, drops, joining) =>
      drops == slab.passes(row - 1, column) and joining == slab.joins(row, column)
    :crowded(nut) => slab.is_nut(nut.row, nut.column)
    :unsplittable(cell, arriving) => arriving == slab.passes(cell.row - 1, cell.column)
  }
}

pub spec fn Step.is_true_of(self, slab: Slab) -> Bool {
  @reason.is_true_of(slab) and every finding in @findings { finding.is_true_of(slab) }
}

// A step isn't a guess if it's true of every slab that fits what's known.
pub spec fn Step.follows_from(self, known: Knowledge) -> Bool {
  opaque
  every slab: Slab {
    if known.is_true_of(slab) { @is_true_of(slab) }
  }
}

pub spec fn all_follow(found: [Step], known: Knowledge) -> Bool {
  every step in found { step.follows_from(known) }
}

// Every step that can be taken now. Those that find a nut come early, and the search goes from the
// puddles upward.
pub fn steps(known: Knowledge) -> List<Step> {
  claim all_follow(result, known)

  runs = stretches(known)
  cells = known.shape.cells().reversed()

  // The proof is far quicker when it takes one kind of step at a time.
  var found: List<Step> = [drips(known)]
  found += runs.filter_map(stretch => gained(known, stretch))
  prove all_follow(found, known)
  found += runs.filter_map(stretch => lost(known, stretch))
  prove all_follow(found, known)
  found += runs.filter_map(stretch => balanced(known, stretch))
  prove all_follow(found, known)
  found += cells.filter_map(cell => crowded(known, cell))
  prove all_follow(found, known)
  found += cells.filter_map(cell => rises(known, cell))
  prove all_follow(found, known)
  found += cells.filter_map(cell => unsplittable(known, cell))
  prove all_follow(found, known)
  found += runs.filter_map(stretch => floods(known, stretch))
  prove all_follow(found, known)
  found += cells.filter_map(cell => sinks(known, cell))
  prove all_follow(found, known)
  found.retain(step => not step.findings.is_empty())
  found
}

// Takes steps until there are none left.
pub fn solve(clues: Clues) -> Knowledge {
  claim every slab: Slab {
    if clues.is_true_of(slab) { result.is_true_of(slab) }
  }

  var known = Knowledge(clues)
  loop {
    findings = steps(known).flat_map(step => step.findings)
    if findings.is_empty() { return known }
    known.learn_all(findings)
  }
}

fn rule_out(known: Knowledge, cells: [Cell], reason: Reason) -> Step {
  open = cells.filter(cell => known.is_open(cell))
  Step { reason, findings: open.map(cell => Finding { cell, fact: :pastry }) }
}

fn drips(known: Knowledge) -> Step {
  claim result.follows_from(known)

  lowest = known.shape.cells().filter(cell => cell.row == known.shape.rows - 1)
  wet = lowest.filter(cell => known.amount(cell) != 0)
  prove every slab: Slab {
    if known.is_true_of(slab) {
      every cell in wet { not slab.is_nut(cell.row, cell.column) }
    }
  }

  rule_out(known, wet, :drips)
}

fn gained(known: Knowledge, stretch: Stretch) -> Step? {
  proved require stretch.follows_from(known)
  claim if result is some(step) { step.follows_from(known) }

  [source] = stretch.sources else return none
  if stretch.surplus() <= 0 { return none }

  var findings = List<Finding>()
  if known.is_open(source) { findings.push(Finding { cell: source, fact: :nut }) }

  // If the stretch loses nothing, then its surplus is exactly half of what the nut split.
  if stretch.drains.is_empty() and known.amount(source.above()) is none {
    findings.push(Finding { cell: source.above(), fact: :holds(2 * stretch.surplus()) })
  }

  Step { reason: :gained(stretch, source), findings }
}

fn lost(known: Knowledge, stretch: Stretch) -> Step? {
  proved require stretch.follows_from(known)
  claim if result is some(step) { step.follows_from(known) }

  [drain] = stretch.drains else return none
  if stretch.surplus() >= 0 or not known.is_open(drain) { return none }
  Step { reason: :lost(stretch, drain), findings: [Finding { cell: drain, fact: :nut }] }
}

fn balanced(known: Knowledge, stretch: Stretch) -> Step? {
  proved require stretch.follows_from(known)
  claim if result is some(step) { step.follows_from(known) }

  if stretch.surplus() != 0 or not stretch.drains.is_empty() { return none }
  rule_out(known, stretch.sources, :balanced(stretch))
}

fn floods(known: Knowledge, stretch: Stretch) -> Step? {
  proved require stretch.follows_from(known)
  claim if result is some(step) { step.follows_from(known) }

  if not stretch.drains.is_empty() { return none }
  for source in stretch.sources {
    arriving = known.amount(source.above()) else continue
    if arriving > 2 * stretch.surplus() {
      return rule_out(known, [source], :floods(stretch, source, arriving))
    }
  }

  none
}

fn crowded(known: Knowledge, cell: Cell) -> Step? {
  claim if result is some(step) { step.follows_from(known) }

  if known.shade(cell) != :nut { return none }
  rule_out(known, [cell.above(), cell.left(), cell.right(), cell.below()], :crowded(cell))
}

fn unsplittable(known: Knowledge, cell: Cell) -> Step? {
  claim if result is some(step) { step.follows_from(known) }

  arriving = try known.amount(cell.above())
  if can_split(arriving) { return none }
  rule_out(known, [cell], :unsplittable(cell, arriving))
}

fn rises(known: Knowledge, cell: Cell) -> Step? {
  claim if result is some(step) { step.follows_from(known) }

  if known.shade(cell) != :pastry or known.amount(cell.above()) is not none { return none }
  (drops, joining) = (try known.amount(cell), try known.joining(cell))
  finding = Finding { cell: cell.above(), fact: :holds(drops - joining) }
  Step { reason: :rises(cell, drops, joining), findings: [finding] }
}

fn sinks(known: Knowledge, cell: Cell) -> Step? {
  claim if result is some(step) { step.follows_from(known) }

  if known.shade(cell) != :pastry or known.amount(cell) is not none { return none }
  (drops, joining) = (try known.amount(cell.above()), try known.joining(cell))
  finding = Finding { cell, fact: :holds(drops + joining) }
  Step { reason: :sinks(cell, drops, joining), findings: [finding] }
}
