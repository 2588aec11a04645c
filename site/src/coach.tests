import test_tabs { BrowserTab, css }
import ./playing {
  cell, click_cells, color_in, headline, message, next_frame, open_game, press_h, start_over,
}

with test_tabs

fn paragraphs(tab: BrowserTab) -> List<Text> { tab.texts(css(".slip p")) }

// It looks at the edge of the band, where no arrowhead passes.
fn has_trail(tab: BrowserTab, name: Str) -> Bool {
  next_frame()
  color = color_in(tab, name, across: 0.08, down: -0.3)
  color.r > 200 and color.g < 70 and color.b > 90
}

test "a hint asks first, and marks nothing until it's answered" {
  tab = open_game()
  tab.click("Hint")
  expect message(tab).ends_with("Which of those can't be nuts?") and tab.is_disabled("Undo")
  tab.click("Show me")
  expect tab.name_of(cell("B3")) == "B3, pastry"
  tab.click("Next hint")
  expect has_trail(tab, "D3") and not has_trail(tab, "D1") and not has_trail(tab, "E3")
  tab.click("Put it away")
  expect not has_trail(tab, "D3") and tab.is_visible("Hint")
}

test "a hint goes when the player makes a mark, and the next one sees that mark" {
  tab = open_game()
  tab.click("Hint")
  click_cells(tab, "C1")
  tab.click("Hint")
  asked = "Follow column C up from its puddle. One of your marks there is wrong."
  expect message(tab) == asked
  tab.click("Show me")
  expect paragraphs(tab) == [asked, "There's no nut at C1."]
    and headline(tab) == "0 of 3 nuts shaded"
  tab.click("Undo")
  expect tab.is_visible("Hint") and tab.is_visible("C1, nut")
}

test "hints alone finish the puzzle, and more presses do no harm" {
  tab = open_game()
  press_h(tab, 13)
  expect headline(tab) == "Soaked through!"
}

test "a question stays above its answer, and they go together" {
  tab = open_game()
  press_h(tab, 6)
  expect paragraphs(tab) == [
    "Puddle E has 11 drops. Back up the column, spoon E has 7, and the spills known so far add 2. Where did the extra 2 come from?",
    "Only a nut alongside could spill that 2 in, and D1 is the one place left for it. So D1 is a nut.",
  ]
  boxes = tab.bounding_boxes(css(".slip p"))
  expect boxes[0].y + boxes[0].height <= boxes[1].y
  tab.click("Put it away")
  expect message(tab).starts_with("Choose a cell") and paragraphs(tab).size == 1
}

test "a question stays above an answer that finishes the puzzle" {
  tab = open_game()
  click_cells(tab, "D1 D3")
  var asked = "", questions = 0
  for _ in 0..6 {
    if headline(tab) == "Soaked through!" { break }
    tab.press("h")
    asked = message(tab)
    questions += 1
    tab.press("h")
  }

  shown = paragraphs(tab)
  expect shown.size == 4
    and shown[0] == asked
    and shown[1].ends_with("So C2 is a nut and C1 passes down 8 drops.")
  expect shown[2] == "You found all 3 nuts, and all 31 drops are accounted for."
  expect shown[3] == "Finished with {questions} hints."
}

test "starting over doesn't bring back the first hint" {
  tab = open_game()
  tab.click("Hint")
  click_cells(tab, "D1 C2")
  start_over(tab)
  expect tab.is_visible("Hint") and message(tab).starts_with("Choose a cell")
}

type Detour = take_back | erase | undo | other_tab

// Makes a mark, and then leaves the sheet as it was.
fn go_round(tab: BrowserTab, detour: Detour) {
  marker = if detour == :other_tab { open_game() } else { tab }
  click_cells(marker, "B1")
  match detour {
    :take_back | :other_tab => click_cells(marker, "B1")
    :erase => tab.press("backspace")
    :undo => tab.click("Undo")
  }
}

test "a hint that has gone stays away, however the marks return to what they were" {
  set_time_limit(120s)
  tab = open_game()
  for detour in Detour.all {
    for presses in [1, 2] {
      press_h(tab, presses)
      expect tab.is_visible("Put it away")
      go_round(tab, detour)
      expect tab.is_visible("Hint") and not tab.is_visible("Put it away")

      // Only an answered hint has left marks to clear.
      if presses == 2 { start_over(tab) }
    }
  }
}

fn hold(tab: BrowserTab, key: Str, repeats: Int) {
  tab.key_down(key)
  for _ in 0..repeats { tab.key_repeat(key) }
  tab.key_up(key)
}

test "holding H down doesn't give the puzzle away" {
  tab = open_game()
  hold(tab, "h", 12)
  expect headline(tab) == "0 of 3 nuts shaded" and tab.is_visible("Show me")
}

test "any key that works the hint takes one step, however long it's held" {
  key = each("h", "enter", "space")
  tab = open_game()
  tab.focus("Hint")
  for (repeats, next) in [(1, "Show me"), (3, "Next hint"), (0, "Show me")] {
    hold(tab, key, repeats)
    expect tab.is_visible(next) and headline(tab) == "0 of 3 nuts shaded"
  }
}
