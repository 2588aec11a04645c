import random
import ./fixtures { at, names, sketched_slab }
import ./slab { Slab }

fn nuts_found(known: Knowledge) -> Text {
  names(known.shape.cells().filter(cell => known.shade(cell) == :nut))
}

fn is_true(finding: Finding, slab: Slab) -> Bool {
  match finding.fact {
    :nut => slab.has_nut(finding.cell)
    :pastry => not slab.has_nut(finding.cell)
    :holds(drops) => slab.amount(finding.cell) == drops
  }
}

test "a cascade is solved from its puddles alone" {
  known = solve(Clues(sketched_slab([1, 4, 4, 0, 5], ".o... ..o.."), []))
  expect known.is_complete() and nuts_found(known) == "B1 C2"
}

test "a nut that could be at any depth isn't guessed at, until a sample settles it" {
  slab = sketched_slab([1, 4, 1], "... .o. ...")
  expect nuts_found(solve(Clues(slab, []))) == ""
  expect nuts_found(solve(Clues(slab, [at("B1"), at("A2")]))) == "B2"
}

test "every step is true of the slab that the clues came from" (seed: u32) {
  var rng = random.new(seed)
  columns = rng.between(3, 8)
  var slab = Slab(List.filled_by(columns, _ => rng.below(9)))
  for _ in 0..rng.between(1, 5) {
    slab.add_layer(List.filled_by(columns, _ => rng.chance(0.6)))
  }

  sampled = slab.shape().cells().filter(cell => not slab.has_nut(cell) and rng.chance(0.25))
  var known = Knowledge(Clues(slab, sampled))
  while rng.choice(steps(known)) is some(step) {
    for finding in step.findings {
      expect is_true(finding, slab)
      known.learn(finding.cell, finding.fact)
    }
  }
}
