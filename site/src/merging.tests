import ./fixtures { nibble, played, removed }

test "a copy brings back a removed game by its marks, or by more hints" {
  (copied, is_back) = each(
    (played(0), true),
    (played(3, is_blank: true), true),
    (played(2, is_blank: true), false),
    (played(none, is_blank: true), false),
    (removed(played(3)), false),
  )
  expect merge(removed(played(2)), copied).is_begun() == is_back
}

test "a game that's removed in a copy neither gives a row nor takes one" {
  mine = each(played(0), played(1, is_blank: true), SavedGame.unplayed(nibble))
  loaded = merge(mine, removed(played(2)))
  expect loaded.is_begun() == mine.is_begun() and loaded.hints == 2
}

test "a clash is stored as a pair, with my game first" {
  clash = Clash { mine: played(0), merged: played(2) }
  expect json.encode(clash) == json.encode([played(0), played(2)])
}
