import ./cell { Cell, Shape }
import ./syrup { can_split, is_lawful, sink }

// A slab of baklava with syrup poured through it. The claims below are the rules of the game, so
// there's no way to make a slab that breaks one.
pub type Slab {
  // One list for each layer, from the top down.
  pub readonly nuts: List<List<Bool>>,
  // The syrup that arrives at each layer, and then the puddles.
  pub readonly levels: List<List<Int>>,
}
  claim @levels.size == @nuts.size + 1
  claim every level in @levels { level.size == @levels[0].size }
  claim every layer in @nuts { layer.size == @levels[0].size }
  // Each level is what sinks through the layer above it.
  claim every r in 0..@nuts.size { @levels[r + 1] == sink(@levels[r], @nuts[r]) }
  // No nut is on the rim or beside another. Syrup reaches each one, and halves into whole drops.
  claim every r in 0..@nuts.size { is_lawful(@levels[r], @nuts[r]) }
  // Every level, down to the puddles, totals exactly what was poured.
  claim every level in @levels { level.sum() == @levels[0].sum() }
  claim every level in @levels {
    every drops in level { drops >= 0 }
  }

// A slab with no layers yet.
pub fn Slab.new(spoonfuls: List<Int>) -> Slab {
  require spoonfuls.all(drops => drops >= 0)
  claim result.nuts.is_empty() and result.levels[0] == spoonfuls

  Slab { nuts: [], levels: [spoonfuls] }
}

// Adds a layer at the bottom. Of the nuts that are wanted, it keeps those that the rules allow.
pub fn Slab.add_layer(edit self, wanted: [Bool]) {
  require wanted.size == @levels[0].size
  claim @levels[0] == old @levels[0]

  arriving = @levels[@nuts.size]
  kept = lawful_nuts(arriving, wanted)
  leaving = sink(arriving, kept)
  @levels.push(leaving)
  @nuts.push(kept)
}

fn lawful_nuts(arriving: [Int], wanted: [Bool]) -> List<Bool> {
  require wanted.size == arriving.size
  claim result.size == arriving.size and is_lawful(arriving, result)

  var kept = List<Bool>()
  for column, drops in arriving {
    has_room = 0 < column < arriving.size - 1 and not kept[column - 1]
    kept.push(wanted[column] and has_room and can_split(drops))
  }

  kept
}

pub fn Slab.shape(self) -> Shape { Shape { rows: @nuts.size, columns: @levels[0].size } }
pub fn Slab.spoonfuls(self) -> [Int] { @levels[0] }

pub fn Slab.puddles(self) -> [Int] {
  claim result.sum() == @spoonfuls().sum()

  @levels[@nuts.size]
}

pub fn Slab.has_nut(self, cell: Cell) -> Bool { @nuts[cell.row][cell.column] }
pub fn Slab.nut_cells(self) -> List<Cell> { @shape().cells().filter(cell => @has_nut(cell)) }

// The drops that soak through a cell, which for a nut is 0.
pub fn Slab.amount(self, cell: Cell) -> Int { @levels[cell.row + 1][cell.column] }

// Claims use the next four, which go on past the edges as dry pastry. Row -1 is the spoons.
pub spec fn Slab.is_nut(self, r: Int, c: Int) -> Bool {
  0 <= r < @nuts.size and 0 <= c < @levels[0].size and @nuts[r][c]
}

pub spec fn Slab.passes(self, r: Int, c: Int) -> Int {
  claim result >= 0

  if -1 <= r < @nuts.size and 0 <= c < @levels[0].size { @levels[r + 1][c] } else { 0 }
}

pub spec fn Slab.spills(self, r: Int, c: Int) -> Int {
  claim result >= 0

  if @is_nut(r, c) { @passes(r - 1, c) / 2 } else { 0 }
}

pub spec fn Slab.joins(self, r: Int, c: Int) -> Int { @spills(r, c - 1) + @spills(r, c + 1) }

// The slab's rules, as they apply to one cell. Any proof that mentions `is_nut` gets them.
pub proof fn rules_at(slab: Slab, r: Int, c: Int) {
  about slab.is_nut(r, c)
  claim if slab.is_nut(r, c) {
    0 < c < slab.levels[0].size - 1 and not slab.is_nut(r, c - 1) and not slab.is_nut(r, c + 1)
  }

  claim if slab.is_nut(r, c) {
    slab.passes(r, c) == 0
      and slab.spills(r, c) > 0
      and slab.passes(r - 1, c) == 2 * slab.spills(r, c)
  }

  claim if 0 <= r < slab.nuts.size and 0 <= c < slab.levels[0].size and not slab.is_nut(r, c) {
    slab.passes(r, c) == slab.passes(r - 1, c) + slab.joins(r, c)
  }
}

// Any nuts that keep the rules make a Slab, so a claim about every Slab leaves none out.
pub proof fn lawful_nuts_make_a_slab(nuts: List<List<Bool>>, levels: List<List<Int>>) {
  require levels.size == nuts.size + 1
  require every level in levels { level.size == levels[0].size }
  require every layer in nuts { layer.size == levels[0].size }
  require every drops in levels[0] { drops >= 0 }
  require every r in 0..nuts.size { levels[r + 1] == sink(levels[r], nuts[r]) }
  require every r in 0..nuts.size { is_lawful(levels[r], nuts[r]) }
  claim any slab: Slab { slab.nuts == nuts and slab.levels == levels }

  prove every r in 0..levels.size { levels[r].sum() == levels[0].sum() }
  prove every r in 0..levels.size {
    every drops in levels[r] { drops >= 0 }
  }

  made = Slab { nuts, levels }
  prove made.nuts == nuts and made.levels == levels
}
