import ./bakery { Order, bake }
import ./deduce { Reason }
import ./fixtures { at }
import ./hint { next_hint }
import ./knowledge { Fact, Finding }
import ./sheet { Sheet }

fn walk_through(order: Order) -> List<Text> {
  puzzle = bake(order)
  var sheet = Sheet(puzzle.clues.shape), lines = List<Text>()
  while next_hint(puzzle, sheet) is some(next) {
    lines += [question(next, puzzle.clues.shape), answer(next)]
    next.apply(edit sheet)
  }

  lines
}

test "the first nibble is explained from its puddles back to its spoons" {
  expect walk_through(Order {}) == [
    "Each puddle dripped from the cell just above it. Which of those can't be nuts?",
    "Nothing drips through a nut. So B3 and E3 are pastry.",
    "Puddle D has no syrup. Back up the column, D2 has 4. Where did the rest go?",
    "Only a nut takes syrup out of a column, and D3 is the one place left for it. So D3 is a nut.",
    "Puddle E has 11 drops. Back up the column, spoon E has 7, and nuts that you've found add 2. Where did the extra 2 come from?",
    "Only a nut alongside could spill that 2 in, and D1 is the one place left for it. So D1 is a nut.",
    "Puddle F has 2 drops. Back up the column, spoon F has 2. Did any more spill in from the side?",
    "That stretch is all pastry, and every drop in it is accounted for. So E1 and E2 are pastry.",
    "D2 has 4 drops. Back up the column, D1 has 0. Where did the extra 4 come from?",
    "Only a nut alongside could spill that 4 in, and C2 is the one place left for it. So C2 is a nut and C1 passes down 8 drops.",
  ]
}

fn answer_for(reason: Reason, name: Str, fact: Fact) -> Text {
  step_answer(Step { reason, findings: [Finding { cell: at(name), fact }] })
}

test "the other reasons give their numbers the right way round" {
  expect answer_for(:rises(at("B4"), 5, 1), "B3", :holds(4))
    == "B4 gets 1 drop from the sides. So B3 passes down 4 drops."
  expect answer_for(:sinks(at("B4"), 5, 0), "B4", :holds(5))
    == "B4 gets no syrup from the sides. So B4 passes down 5 drops."
  expect answer_for(:unsplittable(at("B1"), 5), "B1", :pastry)
    == "A nut can't halve 5 into whole drops. So B1 is pastry."

  stretch = Stretch { top: at("A1"), bottom: at("A3"), entering: 2, leaving: 5 }
  expect answer_for(:floods(stretch, at("B1"), 8), "B1", :pastry)
    == "It would spill in half of 8, but there's only room for 3 drops. So B1 is pastry."
}
