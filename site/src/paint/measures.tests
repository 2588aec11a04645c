import test_tabs { BrowserTab, TestColor, css }
import ../playing { is_syrup, next_frame, open_game }

with test_tabs

const nibble = Shape { rows: 3, columns: 6 }

// At this size a unit of the layout is one pixel, so a numeral looks the same wherever it's drawn.
fn open_unscaled() -> BrowserTab {
  tab = open_game()
  tab.resize(1280, 674)
  next_frame()
  expect tab.attribute(css("canvas"), "width") == "640"
  tab
}

fn color_at(tab: BrowserTab, at: Point) -> TestColor { tab.color_at(css("canvas"), at.x, at.y) }

// Where a line down the middle of a numeral crosses its ink.
fn strokes(tab: BrowserTab, at: Point) -> List<Bool> {
  List.filled_by(12, i => color_at(tab, at.plus(0.0, F64(2 * i - 11))).r < 150)
}

test "the sevens and twos of the spoons and puddles are drawn in their own columns" {
  set_time_limit(120s)
  tab = open_unscaled()
  spoons = [0, 4, 5].map(column => strokes(tab, Point {
    x: column_middle(column) + 3.0,
    y: spoon_y + 2.0,
  }))

  puddles =
    [0, 2, 5].map(column => strokes(tab, Point { x: column_middle(column), y: puddle_y(nibble) }))
  (seven, two) = (spoons[0], spoons[2])
  expect seven != two
  expect spoons == [seven, seven, two] and puddles == [seven, two, two]
}

test "a puddle spreads further the more it holds" {
  tab = open_unscaled()
  for (reach, expected) in [(20.0, [0, 1, 2, 4, 5]), (31.0, [0, 1, 4])] {
    wet = [0, 1, 2, 3, 4, 5].filter(column => is_syrup(color_at(tab, Point {
      x: column_middle(column) + reach,
      y: puddle_y(nibble),
    })))

    expect wet == expected
  }
}
