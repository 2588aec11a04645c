import ./cell { Cell }
import ./knowledge { Knowledge }
import ./slab { Slab }

// A run of cells down one column, between two amounts that are known. Its books have to balance,
// which is where most deductions come from.
pub data Stretch {
  top: Cell,
  bottom: Cell,
  entering: Int,
  leaving: Int = 0,
  // What it's known to get from the nuts beside it.
  joining: Int = 0,
  // The cells beside it that may add more.
  sources: List<Cell> = [],
  // Its own cells that may be nuts, and so take syrup away.
  drains: List<Cell> = [],
}

// The drops at the bottom that aren't yet accounted for. It's negative if some are missing.
pub fn Stretch.surplus(self) -> Int { @leaving - @entering - @joining }

pub spec fn Stretch.is_true_of(self, slab: Slab) -> Bool {
  @bottom.column == @top.column
    and @entering == slab.passes(@top.row - 1, @top.column)
    and @leaving == slab.passes(@bottom.row, @top.column)
    and @balances_at(@bottom.row, slab)
}

// What leaves this row is all that came in from the top and the sides, unless a drain took some.
pub spec fn Stretch.balances_at(self, row: Int, slab: Slab) -> Bool {
  received = @entering + @joining + @sources.sum(source => slab.spills(source.row, source.column))
  is_drained = any drain in @drains { slab.is_nut(drain.row, drain.column) }
  passed = slab.passes(row, @top.column)
  received == @entering + range_list(@top.row, row + 1).sum(r => slab.joins(r, @top.column))
    and (passed == received or (is_drained and passed < received))
}

pub spec fn Stretch.follows_from(self, known: Knowledge) -> Bool {
  opaque
  every slab: Slab {
    if known.is_true_of(slab) { @is_true_of(slab) }
  }
}

fn Stretch.extend_to(edit self, known: Knowledge, cell: Cell) {
  claim @top == old @top and @entering == old @entering and @bottom == cell
  claim every slab: Slab {
    follows_on = cell.column == @top.column
      and cell.row >= @top.row
      and (old self).balances_at(cell.row - 1, slab)
    if known.is_true_of(slab) and known.shape.has(cell) and follows_on {
      @balances_at(cell.row, slab)
    }
  }

  @bottom = cell
  if known.shade(cell) != :pastry { @drains.push(cell) }
  for side in [cell.left(), cell.right()] {
    if known.spill(side) is some(drops) { @joining += drops } else { @sources.push(side) }
  }
}

// Cuts every column into stretches, and gives those nearest the puddles first.
pub fn stretches(known: Knowledge) -> List<Stretch> {
  claim every stretch in result { stretch.follows_from(known) }

  var found = List<Stretch>()
  for top in known.shape.cells() {
    entering = known.amount(top.above()) else continue
    found.push(stretch_from(known, top, entering))
  }

  found.sorted_by(stretch => -stretch.bottom.row)
}

// The puddle is always known, so a stretch ends there at the latest.
fn stretch_from(known: Knowledge, top: Cell, entering: Int) -> Stretch {
  proved require known.shape.has(top)
  claim every slab: Slab {
    if known.is_true_of(slab) and entering == slab.passes(top.row - 1, top.column) {
      result.is_true_of(slab)
    }
  }

  var stretch = Stretch { top, bottom: top, entering }, cell = top
  loop {
    invariant every slab: Slab {
      if known.is_true_of(slab) and entering == slab.passes(top.row - 1, top.column) {
        stretch.balances_at(cell.row - 1, slab)
      }
    }

    stretch.extend_to(known, cell)
    if known.amount(cell) is some(leaving) { return Stretch { ..stretch, leaving } }
    cell = cell.below()
  }
}
