import ./cell { Cell }
import ./knowledge { Knowledge }

// A run of cells down one column, between two amounts that are known. Its books have to balance,
// which is where most deductions come from.
pub data Stretch {
  top: Cell,
  bottom: Cell,
  entering: Int,
  leaving: Int = 0,
  // What it's known to get from the nuts beside it.
  joining: Int = 0,
  // The cells beside it that may add more.
  sources: List<Cell> = [],
  // Its own cells that may be nuts, and so take syrup away.
  drains: List<Cell> = [],
}

// The drops at the bottom that aren't yet accounted for. It's negative if some are missing.
pub fn Stretch.surplus(self) -> Int { @leaving - @entering - @joining }

fn Stretch.extend_to(edit self, known: Knowledge, cell: Cell) {
  @bottom = cell
  if known.shade(cell) != :pastry { @drains.push(cell) }
  for side in [cell.left(), cell.right()] {
    if known.spill(side) is some(drops) { @joining += drops } else { @sources.push(side) }
  }
}

// Cuts every column into stretches, and gives those nearest the puddles first.
pub fn stretches(known: Knowledge) -> List<Stretch> {
  var found = List<Stretch>()
  for top in known.shape.cells() {
    entering = known.amount(top.above()) else continue
    found.push(stretch_from(known, top, entering))
  }

  found.sorted_by(stretch => -stretch.bottom.row)
}

// The puddle is always known, so a stretch ends there at the latest.
fn stretch_from(known: Knowledge, top: Cell, entering: Int) -> Stretch {
  var stretch = Stretch { top, bottom: top, entering }, cell = top
  loop {
    stretch.extend_to(known, cell)
    if known.amount(cell) is some(leaving) { return Stretch { ..stretch, leaving } }
    cell = cell.below()
  }
}
