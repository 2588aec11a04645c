import ./cell { Cell, Shape }
import ./sampling { looks_like }
import ./slab { Slab }

// A cell that's known to be pastry, and the drops that soak through it.
pub data Sample { cell: Cell, drops: Int }

// All that the player is told about a slab.
pub data Clues { shape: Shape, spoonfuls: List<Int>, puddles: List<Int>, samples: List<Sample> }

// Whether the clues could have come from this slab.
pub spec fn Clues.is_true_of(self, slab: Slab) -> Bool {
  @shape == slab.shape()
    and @spoonfuls == slab.levels[0]
    and @puddles == slab.levels[@shape.rows]
    and every sample in @samples {
      (r, c) = (sample.cell.row, sample.cell.column)
      @shape.has(sample.cell) and not slab.is_nut(r, c) and slab.passes(r, c) == sample.drops
    }
}

pub fn Clues.new(slab: Slab, sampled: [Cell]) -> Clues {
  require sampled.all(cell => slab.shape().has(cell) and not slab.has_nut(cell))
  claim result.is_true_of(slab)
  claim every other: Slab { result.is_true_of(other) == looks_like(other, slab, sampled) }

  Clues {
    shape: slab.shape(),
    spoonfuls: slab.spoonfuls(),
    puddles: slab.puddles(),
    samples: sampled.map(cell => Sample { cell, drops: slab.amount(cell) }),
  }
}

pub fn Clues.sample_at(self, cell: Cell) -> Int? {
  @samples.first_where(sample => sample.cell == cell)?.drops
}
