import random
import ./bakery { Order, Portion, bake }
import ./fixtures { at, layers, sketched_slab }
import ./sheet { Sheet }

fn report_on(sketch: Str) -> Text {
  clues = Clues(sketched_slab([1, 4, 4, 0, 5], ".o... ..o.."), [at("C1"), at("D1")])
  Tracing(clues.spoonfuls, layers(sketch)).report(clues)
}

expect report_on("..... .....") == "1 of 5 puddles and 1 of 2 samples match."
expect report_on(".o... ..o..") == "5 of 5 puddles and 2 of 2 samples match."

expect report_on(".o... ...o.")
  == "2 of 5 puddles and 2 of 2 samples match. No syrup reaches D2 yet."

// The first nibble's spoonfuls are 7, 5, 6, 4, 7 and 2.
fn guess_at_nibble(sketch: Str) -> (List<Int>, Text) {
  clues = bake(Order {}).clues
  tracing = Tracing(clues.spoonfuls, layers(sketch))
  (tracing.puddles(), tracing.report(clues))
}

test "an odd nut holds back one drop, and a dry one holds none" {
  (puddles, report) = guess_at_nibble(each(".o.... ...... ......", ".o.... .o.... ......"))
  expect puddles == [9, 0, 8, 4, 7, 2]
  expect report
    == "1 of 6 puddles and 1 of 2 samples match. So far B1 gets 5, which won't halve. 1 drop is stuck on an odd nut."
}

test "every odd nut is counted, though only the first is named" {
  (puddles, report) = guess_at_nibble(".o..o. ...... ......")
  expect puddles == [9, 0, 8, 7, 0, 5]
  expect report.ends_with("B1 gets 5, which won't halve. 2 drops are stuck on odd nuts.")
}

test "stuck drops are counted even when the first snag is a dry nut" {
  (_, report) = guess_at_nibble("...o.. ...o.. .o....")
  expect report.ends_with("No syrup reaches D2 yet. 1 drop is stuck on an odd nut.")
}

test "a guess with no odd nut says nothing of stuck drops" {
  expect guess_at_nibble("...o.. ...... ......")
    == ([7, 5, 8, 0, 9, 2], "3 of 6 puddles and 0 of 2 samples match.")
}

// The count that a player would read at the end of a report.
fn said_to_be_stuck(report: Str) -> Int {
  if report.ends_with(". 1 drop is stuck on an odd nut.") { return 1 }
  start = report.strip_suffix(" drops are stuck on odd nuts.") else return 0
  start.cut_last(' ').1?.to_int() else panic("the drops have no number")
}

test "a guess's puddles and the drops said to be stuck total what was poured" {
  clues = bake(Order { portion: each(Portion.all) }).clues
  var rng = random.new(1), sheet = Sheet(clues.shape)
  cells = clues.shape.cells()
  for _ in 0..500 {
    sheet.shade(
      cells[rng.below(cells.size)],
      if rng.below(3) == 0 { :blank } else { :nut },
    ) catch _ {
      continue
    }

    tracing = Tracing(clues.spoonfuls, sheet.nuts())
    expect tracing.puddles().sum() + said_to_be_stuck(tracing.report(clues))
      == clues.spoonfuls.sum()
  }
}
