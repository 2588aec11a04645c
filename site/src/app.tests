import test_tabs { css, open_tab }

with test_tabs

test "the page opens on the first nibble" {
  tab = open_tab("/")
  expect tab.name_of(css("canvas")) == "Spoonfuls: 7, 5, 6, 4, 7, 2. Puddles: 7, 9, 2, 0, 11, 2."
}
