import ./clues { Clues }
import ./fixtures { at, names, sketched_slab }

fn stretch_at(known: Knowledge, top: Str) -> Stretch {
  stretches(known).first_where(stretch => stretch.top == at(top)) else panic("no such stretch")
}

fn cascade(sampled: [Cell]) -> Knowledge {
  Knowledge(Clues(sketched_slab([1, 4, 4, 0, 5], ".o... ..o.."), sampled))
}

test "a column on the rim can gain syrup, and can't lose any" {
  stretch = stretch_at(cascade([]), "A1")
  expect stretch.surplus() == 2
  expect names(stretch.sources) == "B1 B2" and stretch.drains.is_empty()
}

test "a sample cuts its column in two" {
  known = cascade([at("C1")])
  expect stretch_at(known, "C1").surplus() == 2
  expect stretch_at(known, "C2").surplus() == -6
  expect names(stretch_at(known, "C2").drains) == "C2"
}

test "what a known nut spills is accounted for" {
  var known = cascade([])
  known.learn(at("B1"), :nut)
  stretch = stretch_at(known, "A1")
  expect stretch.joining == 2 and stretch.surplus() == 0
  expect names(stretch.sources) == "B2"
}
