// Makes the puzzles. The same order always gets the same one, so use only the calls that
// `stet doc random` says give the same results in every release.
import json { Json }
import random { Rng }
import ./cell { Cell, Shape }
import ./clues { Clues }
import ./deduce { solve }
import ./sampling { all_pastry_pins_down, pins_down }
import ./sheet { Sheet }
import ./slab { Slab }
import ./trial { is_answer }

// Even spoonfuls are commoner, since only they can be split. Eleven of the largest make 99, so no
// amount ever needs a third digit.
const spoon_sizes = [1, 2, 2, 3, 4, 4, 4, 5, 6, 6, 7, 8, 8, 8, 9]
pub const last_number = 9999
const slabs_tried = 300
const slabs_sampled = 3
const fewest_samples = 2

// Without some looseness, a small portion would have only a handful of layouts.
const harmless_looseness = 2

pub table Portion | label: Str | columns: Size | rows: Size | nuts: Int {
  nibble          | "Nibble"   | 6             | 3          | 3
  slice           | "Slice"    | 7             | 4          | 6
  platter         | "Platter"  | 9             | 5          | 10
  feast           | "Feast"    | 11            | 6          | 14
}

pub fn Portion.shape(self) -> Shape { Shape { rows: @rows, columns: @columns } }

pub type OrderNumber = Int where 1 <= it <= last_number
pub data Order { portion: Portion = :nibble, number: OrderNumber = 1 }
Order is Json

// What the player calls it, such as "Nibble no. 12".
pub fn Order.name(self) -> Text { "{@portion.label} no. {@number}" }

// After the last number comes the first again.
pub fn Order.moved_by(self, count: Int) -> Order {
  Order { ..self, number: (@number - 1 + count).floor_mod(last_number) + 1 }
}

pub data Puzzle { slab: Slab, clues: Clues }

pub fn bake(order: Order) -> Puzzle {
  // The clues fit the hidden nuts, and no others.
  claim result.clues.is_true_of(result.slab)
  claim every other: Slab {
    if result.clues.is_true_of(other) { other.nuts == result.slab.nuts }
  }

  // The solver finishes, unless no sample could be dropped. slow/every_puzzle.stet covers that
  // case.
  claim if solve(result.clues) returns known {
    known.is_complete() or result.clues.samples.size == pastry_cells(result.slab).size
  }

  var rng = random.stream(order.number, Int(order.portion))
  slabs = List.filled_by(slabs_tried, _ => random_slab(edit rng, order.portion))
  finalists = slabs.sorted_by(slab => dullness(slab, order.portion))[..slabs_sampled]
  puzzles =
    finalists.map(slab => Puzzle { slab, clues: Clues(slab, choose_samples(edit rng, slab)) })
  puzzles.min_by(puzzle => puzzle.clues.samples.size) else panic("no slab was sampled")
}

// In every puzzle, a sheet wins exactly when its shaded cells are the hidden nuts.
pub proof fn only_the_hidden_nuts_win(order: Order, sheet: Sheet) {
  claim if bake(order) returns puzzle
      and sheet.has_shape(puzzle.clues.shape)
      and sheet.nuts() returns shaded {
    if is_answer(puzzle.clues, shaded) returns wins {
      wins == every r, row in sheet.marks {
        every c, mark in row { (mark.shade == :nut) == puzzle.slab.is_nut(r, c) }
      }
    }
  }
}

fn random_slab(edit rng: Rng, portion: Portion) -> Slab {
  var slab = Slab(List.filled_by(portion.columns, _ => spoon_sizes[rng.below(spoon_sizes.size)]))
  for _ in 0..portion.rows {
    slab.add_layer(List.filled_by(portion.columns, _ => rng.float() < 0.6))
  }

  slab
}

// A good slab has a nut in every layer, and about its portion's number of nuts. Few of them are
// loose, since it takes samples to pin those down.
fn dullness(slab: Slab, portion: Portion) -> (Int, Int) {
  nuts = slab.nut_cells()
  bare_layers = slab.nuts.count(layer => not layer.has(true))
  loose = max(nuts.sum(nut => looseness(slab, nut)), harmless_looseness)
  (bare_layers, 2 * (nuts.size - portion.nuts).abs() + loose)
}

// In how many directions, up or down, a nut could slide without changing the puddles.
fn looseness(slab: Slab, nut: Cell) -> Int {
  [nut.above(), nut.below()].count(
    next => slab.shape().has(next)
      and not slab.has_nut(next.left())
      and not slab.has_nut(next.right())
  )
}

// Starts by sampling all the pastry, and drops each sample that the solver can do without.
fn choose_samples(edit rng: Rng, slab: Slab) -> List<Cell> {
  claim pins_down(result, slab)
  claim result.size == pastry_cells(slab).size or solve(Clues(slab, result)).is_complete()

  var pastry = pastry_cells(slab)
  rng.shuffle(edit pastry)

  proof all_pastry_pins_down(pastry, slab)
  var sampled = copy pastry
  for cell in pastry {
    invariant pins_down(sampled, slab)

    if sampled.size <= fewest_samples { break }
    fewer = sampled.filter(other => other != cell)
    if solve(Clues(slab, fewer)).is_complete() { sampled = fewer }
  }

  sampled
}

fn pastry_cells(slab: Slab) -> List<Cell> {
  slab.shape().cells().filter(cell => not slab.has_nut(cell))
}
