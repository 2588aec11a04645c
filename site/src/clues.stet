import ./cell { Cell, Shape }
import ./slab { Slab }

// A cell that's known to be pastry, and the drops that soak through it.
pub data Sample { cell: Cell, drops: Int }

// All that the player is told about a slab.
pub data Clues { shape: Shape, spoonfuls: List<Int>, puddles: List<Int>, samples: List<Sample> }

pub fn Clues.new(slab: Slab, sampled: [Cell]) -> Clues {
  require sampled.all(cell => not slab.has_nut(cell))

  Clues {
    shape: slab.shape(),
    spoonfuls: slab.spoonfuls(),
    puddles: slab.puddles(),
    samples: sampled.map(cell => Sample { cell, drops: slab.amount(cell) }),
  }
}

pub fn Clues.sample_at(self, cell: Cell) -> Int? {
  @samples.first_where(sample => sample.cell == cell)?.drops
}
