// When a choice of samples leaves just one answer. This file is all proof, and none of it runs.
import ./cell { Cell }
import ./slab { Slab }

// Whether another slab has the same spoonfuls and puddles, and pastry with the same amount in each
// sampled cell.
pub spec fn looks_like(other: Slab, slab: Slab, sampled: [Cell]) -> Bool {
  other.nuts.size == slab.nuts.size
    and other.levels[0] == slab.levels[0]
    and other.levels[other.nuts.size] == slab.levels[slab.nuts.size]
    and every cell in sampled { shows_same(other, slab, cell.row, cell.column) }
}

pub spec fn shows_same(other: Slab, slab: Slab, r: Int, c: Int) -> Bool {
  not other.is_nut(r, c) and other.passes(r, c) == slab.passes(r, c)
}

pub spec fn pins_down(sampled: [Cell], slab: Slab) -> Bool {
  every other: Slab {
    if looks_like(other, slab, sampled) { other.nuts == slab.nuts }
  }
}

pub proof fn all_pastry_pins_down(sampled: [Cell], slab: Slab) {
  require every row in 0..slab.nuts.size {
    every column in 0..slab.levels[0].size {
      slab.is_nut(row, column) or sampled.has(Cell { row, column })
    }
  }

  claim pins_down(sampled, slab)

  prove every other: Slab {
    if looks_like(other, slab, sampled) { other.nuts == slab.nuts }
  } by {
    layers_match(other, slab, slab.nuts.size)
  }
}

// The other slab has no room for an extra nut, and can't lack one. So the layers match, from the
// top down.
proof fn layers_match(other: Slab, slab: Slab, depth: Int) {
  require other.nuts.size == slab.nuts.size and other.levels[0] == slab.levels[0]
  require every r in 0..slab.nuts.size {
    every c in 0..slab.levels[0].size { slab.is_nut(r, c) or shows_same(other, slab, r, c) }
  }

  require 0 <= depth <= slab.nuts.size
  claim other.levels[depth] == slab.levels[depth]
  claim every r in 0..depth { other.nuts[r] == slab.nuts[r] }

  if depth == 0 { return }
  r = depth - 1
  layers_match(other, slab, r)
  prove every c in 0..slab.levels[0].size { other.nuts[r][c] == slab.nuts[r][c] } by {
    // The pastry on a nut's left is sampled. It gets no more from its far side, so it needs this
    // nut.
    if slab.is_nut(r, c) {
      prove shows_same(other, slab, r, c - 1)
      prove other.spills(r, c - 2) <= slab.spills(r, c - 2)
      prove other.spills(r, c) > 0
    }
  }

  prove other.nuts[r] == slab.nuts[r]
}
