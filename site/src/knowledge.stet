import ./cell { Cell, Shape }
import ./clues { Clues }
import ./sheet { Shade }
import ./slab { Slab }

pub type Fact = nut | pastry | holds(drops: Int)
pub data Finding { cell: Cell, fact: Fact }

pub spec fn Finding.is_true_of(self, slab: Slab) -> Bool {
  (r, c) = (@cell.row, @cell.column)
  match @fact {
    :nut => slab.is_nut(r, c)
    :pastry => not slab.is_nut(r, c)
    :holds(drops) => slab.passes(r, c) == drops
  }
}

// What has been worked out about a slab so far. It's made from the clues, so it can't peek.
pub type Knowledge {
  pub readonly shape: Shape,
  shades: List<List<Shade>>,
  // The spoonfuls come first, so a cell's amount is one row further down than its shade.
  amounts: List<List<Int?>>,
}
  // The puddles are always known.
  claim @amounts.size == @shape.rows + 1
  claim every puddle in @amounts[@shape.rows] { puddle is not none }

pub spec fn Knowledge.is_true_of(self, slab: Slab) -> Bool {
  are_shades_true = every r, row in @shades {
    every c, shade in row { shade == :blank or (shade == :nut) == slab.is_nut(r, c) }
  }

  are_amounts_true = every r, row in @amounts {
    every c, amount in row {
      if amount is some(drops) { drops == slab.passes(r - 1, c) }
    }
  }

  @shape == slab.shape() and are_shades_true and are_amounts_true
}

pub fn Knowledge.new(clues: Clues) -> Knowledge {
  claim every slab: Slab {
    if clues.is_true_of(slab) { result.is_true_of(slab) }
  }

  shape = clues.shape
  var known = Knowledge {
    shape,
    shades: List.filled(shape.rows, List.filled(shape.columns, Shade.blank)),
    amounts: List.filled(shape.rows + 1, List<Int?>.filled(shape.columns, none)),
  }

  known.amounts[0] = clues.spoonfuls.map(drops => some(drops))
  known.amounts[shape.rows] = clues.puddles.map(drops => some(drops))
  for sample in clues.samples {
    known.learn(sample.cell, :pastry)
    known.learn(sample.cell, :holds(sample.drops))
  }

  known
}

pub fn Knowledge.learn(edit self, cell: Cell, fact: Fact) {
  claim every slab: Slab {
    if old @is_true_of(slab) and Finding { cell, fact }.is_true_of(slab) { @is_true_of(slab) }
  }

  match fact {
    :pastry => @shades[cell.row][cell.column] = :pastry
    :nut => {
      @shades[cell.row][cell.column] = :nut
      @amounts[cell.row + 1][cell.column] = 0
    }
    :holds(drops) => {
      @amounts[cell.row + 1][cell.column] = drops
      if drops > 0 { @shades[cell.row][cell.column] = :pastry }
    }
  }
}

pub fn Knowledge.learn_all(edit self, findings: [Finding]) {
  claim every slab: Slab {
    are_true = every finding in findings { finding.is_true_of(slab) }
    if old @is_true_of(slab) and are_true { @is_true_of(slab) }
  }

  for finding in findings { @learn(finding.cell, finding.fact) }
}

// The rim, and anything beyond it, counts as pastry.
pub fn Knowledge.shade(self, cell: Cell) -> Shade {
  claim every slab: Slab {
    if @is_true_of(slab) and result != :blank {
      (result == :nut) == slab.is_nut(cell.row, cell.column)
    }
  }

  if not @shape.has(cell) or @shape.is_rim(cell) { return :pastry }
  @shades[cell.row][cell.column]
}

// Whether a cell could still be either a nut or pastry.
pub fn Knowledge.is_open(self, cell: Cell) -> Bool { @shade(cell) == :blank }

pub fn Knowledge.is_complete(self) -> Bool {
  claim if result {
    every one: Slab {
      every other: Slab {
        if @is_true_of(one) and @is_true_of(other) { one.nuts == other.nuts }
      }
    }
  }

  not @shape.cells().any(cell => @is_open(cell))
}

// The drops that leave a cell. The cell above the first row stands for the spoon.
pub fn Knowledge.amount(self, cell: Cell) -> Int? {
  claim if cell.row == @shape.rows - 1 { result is not none }
  claim every slab: Slab {
    if @is_true_of(slab) and result is some(drops) { drops == slab.passes(cell.row, cell.column) }
  }

  @amounts[cell.row + 1][cell.column]
}

// The drops that a cell sends to each side.
pub fn Knowledge.spill(self, cell: Cell) -> Int? {
  claim every slab: Slab {
    if @is_true_of(slab) and result is some(drops) { drops == slab.spills(cell.row, cell.column) }
  }

  match @shade(cell) {
    :blank => none
    :pastry => 0
    :nut => (try @amount(cell.above())) / 2
  }
}

// The drops that come into a cell from both sides.
pub fn Knowledge.joining(self, cell: Cell) -> Int? {
  (try @spill(cell.left())) + (try @spill(cell.right()))
}
