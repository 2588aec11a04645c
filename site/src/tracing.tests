import ./fixtures { at, bake, layers }

fn report_on(sketch: Str) -> Text {
  clues = Clues(bake([1, 4, 4, 0, 5], ".o... ..o.."), [at("C1"), at("D1")])
  Tracing(clues.spoonfuls, layers(sketch)).report(clues)
}

expect report_on("..... .....") == "1 of 5 puddles and 1 of 2 samples match."
expect report_on(".o... ..o..") == "5 of 5 puddles and 2 of 2 samples match."

expect report_on(".o... ...o.")
  == "2 of 5 puddles and 2 of 2 samples match. No syrup reaches D2 yet."
