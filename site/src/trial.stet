// Pours the spoonfuls over the player's nuts. An answer is judged by what happens then, and not by
// comparing it with the hidden slab, so one that agrees with every clue is never called wrong.
import ./cell { Cell, Shape }
import ./clues { Clues }
import ./slab { Slab, lawful_nuts_make_a_slab }
import ./syrup { adds_up, has_room, is_lawful, sink }

// The syrup that arrives at each layer, and then the puddles. If an odd amount lands on a nut, the
// spare drop stays there.
pub fn pour(spoonfuls: [Int], nuts: [List<Bool>]) -> List<List<Int>> {
  require nuts.all(layer => layer.size == spoonfuls.size)
  claim result.size == nuts.size + 1 and result[0] == spoonfuls
  claim every level in result { level.size == spoonfuls.size }
  claim every r in 0..nuts.size { result[r + 1] == sink(result[r], nuts[r]) }
  spec is_guess = spoonfuls.all(drops => drops >= 0) and every layer in nuts { has_room(layer) }
  claim if is_guess {
    every r in 0..nuts.size { adds_up(result[r], nuts[r], result[r + 1]) }
  }

  var levels: List<List<Int>> = [spoonfuls]
  for row, layer in nuts {
    invariant if is_guess { levels[row].all(drops => drops >= 0) }

    levels.push(sink(levels[row], layer))
  }

  levels
}

pub fn is_answer(clues: Clues, nuts: [List<Bool>]) -> Bool {
  require nuts.all(layer => layer.size == clues.spoonfuls.size)
  require clues.shape == Shape { rows: nuts.size, columns: clues.spoonfuls.size }
  require clues.samples.all(sample => clues.shape.has(sample.cell))
  spec poured = pour(clues.spoonfuls, nuts)
  spec keeps_rules = every r in 0..nuts.size { is_lawful(poured[r], nuts[r]) }
  spec fits_samples = every sample in clues.samples {
    (r, c) = (sample.cell.row, sample.cell.column)
    not nuts[r][c] and poured[r + 1][c] == sample.drops
  }

  claim result == (keeps_rules and poured[nuts.size] == clues.puddles and fits_samples)
  claim if clues.spoonfuls.all(drops => drops >= 0) {
    result == any slab: Slab { slab.nuts == nuts and clues.is_true_of(slab) }
  }

  levels = pour(clues.spoonfuls, nuts)
  prove every slab: Slab {
    if slab.nuts == nuts and clues.is_true_of(slab) { slab.levels == levels }
  } by {
    pouring_repeats(slab, levels, nuts.size)
  }

  for row, layer in nuts {
    if not is_lawful(levels[row], layer) { return false }
  }

  for sample in clues.samples {
    (row, column) = (sample.cell.row, sample.cell.column)
    if nuts[row][column] or levels[row + 1][column] != sample.drops { return false }
  }

  proof if clues.spoonfuls.all(drops => drops >= 0) { lawful_nuts_make_a_slab(nuts, levels) }
  levels[nuts.size] == clues.puddles
}

// No puzzle is impossible: whichever cells are sampled, the hidden nuts are accepted. The calls
// only fail to return if an amount overflows.
pub proof fn hidden_nuts_are_an_answer(slab: Slab, sampled: [Cell]) {
  require every cell in sampled { slab.shape().has(cell) and not slab.has_nut(cell) }
  claim if Clues(slab, sampled) returns clues and pour(slab.spoonfuls(), slab.nuts) returns _ {
    if is_answer(clues, slab.nuts) returns is_accepted { is_accepted }
  }
}

proof fn pouring_repeats(slab: Slab, levels: [List<Int>], depth: Int) {
  require levels.size == slab.levels.size and levels[0] == slab.levels[0]
  require every level in levels { level.size == levels[0].size }
  require every r in 0..slab.nuts.size { levels[r + 1] == sink(levels[r], slab.nuts[r]) }
  require 0 <= depth <= slab.nuts.size
  claim every r in 0..=depth { levels[r] == slab.levels[r] }

  if depth > 0 { pouring_repeats(slab, levels, depth - 1) }
}
