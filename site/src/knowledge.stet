import ./cell { Cell, Shape }
import ./clues { Clues }
import ./sheet { Shade }

pub type Fact = nut | pastry | holds(drops: Int)
pub data Finding { cell: Cell, fact: Fact }

// What has been worked out about a slab so far. It's made from the clues, so it can't peek.
pub type Knowledge {
  pub readonly shape: Shape,
  shades: List<List<Shade>>,
  // The spoonfuls come first, so a cell's amount is one row further down than its shade.
  amounts: List<List<Int?>>,
}

pub fn Knowledge.new(clues: Clues) -> Knowledge {
  shape = clues.shape
  var known = Knowledge {
    shape,
    shades: List.filled(shape.rows, List.filled(shape.columns, Shade.blank)),
    amounts: List.filled(shape.rows + 1, List<Int?>.filled(shape.columns, none)),
  }

  known.amounts[0] = clues.spoonfuls.map(drops => some(drops))
  known.amounts[shape.rows] = clues.puddles.map(drops => some(drops))
  for sample in clues.samples {
    known.learn(sample.cell, :pastry)
    known.learn(sample.cell, :holds(sample.drops))
  }

  known
}

pub fn Knowledge.learn(edit self, cell: Cell, fact: Fact) {
  match fact {
    :pastry => @shades[cell.row][cell.column] = :pastry
    :nut => {
      @shades[cell.row][cell.column] = :nut
      @amounts[cell.row + 1][cell.column] = 0
    }
    :holds(drops) => {
      @amounts[cell.row + 1][cell.column] = drops
      if drops > 0 { @shades[cell.row][cell.column] = :pastry }
    }
  }
}

pub fn Knowledge.learn_all(edit self, findings: [Finding]) {
  for finding in findings { @learn(finding.cell, finding.fact) }
}

// The rim, and anything beyond it, counts as pastry.
pub fn Knowledge.shade(self, cell: Cell) -> Shade {
  if not @shape.has(cell) or @shape.is_rim(cell) { return :pastry }
  @shades[cell.row][cell.column]
}

// Whether a cell could still be either a nut or pastry.
pub fn Knowledge.is_open(self, cell: Cell) -> Bool { @shade(cell) == :blank }
pub fn Knowledge.is_complete(self) -> Bool { not @shape.cells().any(cell => @is_open(cell)) }

// The drops that leave a cell. The cell above the first row stands for the spoon.
pub fn Knowledge.amount(self, cell: Cell) -> Int? { @amounts[cell.row + 1][cell.column] }

// The drops that a cell sends to each side.
pub fn Knowledge.spill(self, cell: Cell) -> Int? {
  match @shade(cell) {
    :blank => none
    :pastry => 0
    :nut => (try @amount(cell.above())) / 2
  }
}

// The drops that come into a cell from both sides.
pub fn Knowledge.joining(self, cell: Cell) -> Int? {
  (try @spill(cell.left())) + (try @spill(cell.right()))
}
