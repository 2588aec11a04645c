import ./bakery { Order, bake }
import ./deduce { Reason }
import ./fixtures { at }
import ./hint { next_hint }
import ./knowledge { Fact, Finding }
import ./sheet { Sheet }

fn walk_through(order: Order) -> List<Text> {
  puzzle = bake(order)
  var sheet = Sheet(puzzle.clues.shape), lines = List<Text>()
  while next_hint(puzzle, sheet) is some(next) {
    lines += [question(next, puzzle.clues.shape), answer(next)]
    next.apply(edit sheet)
  }

  lines
}

test "the first nibble is explained from its puddles back to its spoons" {
  expect walk_through(Order {}) == [
    "Each puddle dripped from the cell just above it. Which of those can't be nuts?",
    "Nothing drips through a nut. So B3 and E3 are pastry.",
    "Puddle D has no syrup. Back up the column, D2 has 4. Where did the rest go?",
    "Only a nut takes syrup out of a column, and D3 is the one place left for it. So D3 is a nut.",
    "Puddle E has 11 drops. Back up the column, spoon E has 7, and the spills known so far add 2. Where did the extra 2 come from?",
    "Only a nut alongside could spill that 2 in, and D1 is the one place left for it. So D1 is a nut.",
    "Puddle F has 2 drops. Back up the column, spoon F has 2. Did any more spill in from the side?",
    "That stretch is all pastry, and every drop in it is accounted for. So E1 and E2 are pastry.",
    "D2 has 4 drops. Back up the column, D1 has 0. Where did the extra 4 come from?",
    "Only a nut alongside could spill that 4 in, and C2 is the one place left for it. So C2 is a nut and C1 passes down 8 drops.",
  ]
}

fn answer_for(reason: Reason, name: Str, fact: Fact) -> Text {
  step_answer(Step { reason, findings: [Finding { cell: at(name), fact }] })
}

test "the other reasons give their numbers the right way round" {
  expect answer_for(:rises(at("B4"), 5, 1), "B3", :holds(4))
    == "B4 gets 1 drop from the sides. So B3 passes down 4 drops."
  expect answer_for(:sinks(at("B4"), 5, 0), "B4", :holds(5))
    == "B4 gets no syrup from the sides. So B4 passes down 5 drops."
  expect answer_for(:unsplittable(at("B1"), 5), "B1", :pastry)
    == "A nut can't halve 5 into whole drops. So B1 is pastry."

  stretch = Stretch { top: at("A1"), bottom: at("A3"), entering: 2, leaving: 5 }
  expect answer_for(:floods(stretch, at("B1"), 8), "B1", :pastry)
    == "It would spill in half of 8, but there's only room for 3 drops. So B1 is pastry."
}

fn question_for(reason: Reason) -> Text {
  question(:deduce(Step { reason, findings: [] }), Shape { rows: 5, columns: 9 })
}

test question_for {
  :rises(at("B4"), 5, 1)     => "B4 has 5 drops. How much of that came from above?"
  :rises(at("B4"), 0, 0)     => "B4 has no syrup. How much of that came from above?"
  :sinks(at("H1"), 1, 8)     => "H1 gets 1 drop from above. How much soaks through it?"
  :sinks(at("H2"), 6, 0)     => "H2 gets 6 drops from above. How much soaks through it?"
  :unsplittable(at("F3"), 5) => "F3 gets 5 drops from above. Could it be a nut?"
  :unsplittable(at("F3"), 0) => "F3 gets no syrup from above. Could it be a nut?"
  :crowded(at("C2"))         => "Look around the nut at C2. Which cells can't be nuts?"
}

test "a stretch in the middle of a column is named by the cells whose amounts it gives" {
  stretch = Stretch { top: at("D2"), bottom: at("D4"), entering: 3, leaving: 9, joining: 4 }
  expect question_for(:floods(stretch, at("C3"), 8))
    == "D4 has 9 drops. Back up the column, D1 has 3, and the spills known so far add 4. What if C3 were a nut?"
  expect answer_for(:floods(stretch, at("C3"), 8), "C3", :pastry)
    == "It would spill in half of 8, but there's only room for 2 drops. So C3 is pastry."
}

test "a dry cell and the cells around a nut are ruled out by the rule that applies" {
  expect answer_for(:unsplittable(at("F3"), 0), "F3", :pastry)
    == "Syrup reaches every nut. So F3 is pastry."
  findings = ["B2", "D2", "C3"].map(name => Finding { cell: at(name), fact: :pastry })
  expect step_answer(Step { reason: :crowded(at("C2")), findings })
    == "Nuts never touch side by side, and no syrup could reach one that's right under another. So B2, D2 and C3 are pastry."
}

test answer {
  :mend(at("C2"), :stray_nut)    => "There's no nut at C2."
  :mend(at("C2"), :crossed_nut)  => "C2 shouldn't have been crossed off."
  :mend(at("C2"), :wrong_amount) => "The amount that was penciled in C2 is wrong."
}

// G3 has been shaded by now, and spills 3, so the nuts that have been found add 9.
test "a found nut's spill isn't said to be counted while its amount is unknown" {
  expect walk_through(Order { portion: :feast, number: 6 }).has(
    "F5 has 19 drops. Back up the column, F2 has 10, and the spills known so far add 6. Where did the extra 3 come from?"
  )
}
