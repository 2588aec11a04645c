import ./deduce { Reason }
import ./fixtures { at, names }
import ./knowledge { Finding }

// In a slab of three layers, row 0 names a spoon and row 4 a puddle.
fn stops(hint: Hint, is_answered: Bool) -> List<Text> {
  trails(hint, Shape { rows: 3, columns: 6 }, is_answered).map(trail => names(trail.stops))
}

fn hint_about(reason: Reason, name: Str) -> Hint {
  :deduce(Step { reason, findings: [Finding { cell: at(name), fact: :pastry }] })
}

test "a trail climbs from the puddle, and only turns toward the nut once it's answered" {
  stretch = Stretch { top: at("E1"), bottom: at("E3"), entering: 7, leaving: 9 }
  gain = hint_about(:gained(stretch, at("D2")), "D2")
  expect stops(gain, false) == ["E4 E0"]
  expect stops(gain, true) == ["E4 E2 D2 D1"] and names(targets(gain)) == "D2"
}

test "a mistake's trail only stops at its cell once it's answered" {
  mistake = Hint.mend(at("C2"), :stray_nut)
  expect stops(mistake, false) == ["C4 C0"]
  expect stops(mistake, true) == ["C4 C2"] and names(targets(mistake)) == "C2"
}

fn stops_for(reason: Reason) -> List<Text> { stops(hint_about(reason, "B3"), true) }

test stops_for {
  :drips                 => ["B4 B3"]
  :balanced(Stretch { top: at("A2"), bottom: at("A2"), entering: 7, leaving: 7 }) => ["A2 A1"]
  :rises(at("B3"), 5, 1) => ["B3 B2"]
  :sinks(at("B1"), 5, 1) => ["B1 B0"]
}
