// How syrup moves. A layer is a row of the slab, given as one Bool for each column, which is true
// where there's a nut. Every amount is a whole number of drops.

// What a column sends to each of its two neighbors.
pub fn spill(arriving: [Int], nuts: [Bool], column: Int) -> Int {
  require arriving.size == nuts.size

  if 0 <= column < nuts.size and nuts[column] { arriving[column] / 2 } else { 0 }
}

// A nut belongs only where syrup reaches it, and can be halved into whole drops.
pub fn can_split(drops: Int) -> Bool { drops > 0 and drops % 2 == 0 }

// Whether every nut of a layer is off the rim, clear of its neighbors and able to split its syrup.
pub fn is_lawful(arriving: [Int], nuts: [Bool]) -> Bool {
  require arriving.size == nuts.size
  claim result == every c in 0..nuts.size {
    if nuts[c] {
      0 < c < nuts.size - 1 and not nuts[c - 1] and arriving[c] > 0 and arriving[c] % 2 == 0
    }
  }

  for column, is_nut in nuts {
    if not is_nut { continue }
    if column == 0 or column == nuts.size - 1 { return false }
    if nuts[column - 1] or not can_split(arriving[column]) { return false }
  }

  true
}

// Whether a layer could be a player's guess: its nuts have room, but may be dry or odd.
pub spec fn has_room(nuts: [Bool]) -> Bool {
  every c in 0..nuts.size {
    if nuts[c] { 0 < c < nuts.size - 1 and not nuts[c - 1] }
  }
}

pub spec fn odd_nuts_before(arriving: [Int], nuts: [Bool], end: Int) -> Int {
  range_list(0, end)
    .count(c => nuts.get(c) == true and arriving.get(c) is some(drops) and drops % 2 == 1)
}

// How many nuts of a layer get an amount that won't halve.
pub fn odd_nuts(arriving: [Int], nuts: [Bool]) -> Int {
  require arriving.size == nuts.size
  claim result == odd_nuts_before(arriving, nuts, nuts.size)

  var count = 0
  for column, drops in arriving {
    if nuts[column] and drops % 2 == 1 { count += 1 }
  }

  count
}

// Whether all that arrives at a layer leaves it, but for one drop on each odd nut.
pub spec fn adds_up(arriving: [Int], nuts: [Bool], leaving: [Int]) -> Bool {
  leaving.sum() + odd_nuts_before(arriving, nuts, nuts.size) == arriving.sum()
}

// What leaves the bottom of a layer, given what arrives at its top.
pub fn sink(arriving: [Int], nuts: [Bool]) -> List<Int> {
  require arriving.size == nuts.size
  claim result.size == arriving.size

  // Nothing gets through a nut. Pastry passes on its own syrup, and half of each neighboring nut's.
  claim every c in 0..nuts.size {
    from_left = if c > 0 and nuts[c - 1] { arriving[c - 1] / 2 } else { 0 }
    from_right = if c + 1 < nuts.size and nuts[c + 1] { arriving[c + 1] / 2 } else { 0 }
    result[c] == if nuts[c] { 0 } else { arriving[c] + from_left + from_right }
  }

  // No drop is lost or made.
  claim if is_lawful(arriving, nuts) { result.sum() == arriving.sum() }

  // Nor is one in a guess, counting those that are stuck.
  spec is_guess = has_room(nuts) and arriving.all(drops => drops >= 0)
  claim if is_guess { adds_up(arriving, nuts, result) }

  var leaving = List<Int>()
  for column, drops in arriving {
    invariant if is_lawful(arriving, nuts) {
      leaving.sum()
        == arriving[..column].sum()
          + spill(arriving, nuts, column)
          - spill(arriving, nuts, column - 1)
    }

    invariant if is_guess {
      leaving.sum() + odd_nuts_before(arriving, nuts, column)
        == arriving[..column].sum()
          + spill(arriving, nuts, column)
          - spill(arriving, nuts, column - 1)
    }

    joining = spill(arriving, nuts, column - 1) + spill(arriving, nuts, column + 1)
    leaving.push(if nuts[column] { 0 } else { drops + joining })
  }

  leaving
}
