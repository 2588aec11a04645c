#!/usr/bin/env python3
"""With 2,000 games, the book opens within a second, a copy carries them all, and removing one
changes no other. The workers and the clock are real here. For more games, pass how many there
should be in each portion."""
import json
import sys
import time

from support.chromium import open_tab
from support.playing import (
    SHAPES, TITLE, copied_games, load_copy, open_book, save_copy, saved_game, write_copy,
)

EACH = int(sys.argv[1]) if len(sys.argv) > 1 else 500

FIRST_ROW = "document.querySelector('.book li').textContent"

# A second frame begins only once the first, with the book in it, has been laid out and painted.
TIME_OPENING = """(async () => {
    const start = performance.now()
    ;[...document.querySelectorAll('button')].find(it => it.innerText == 'Order book').click()
    for (const _ of [1, 2]) await new Promise(requestAnimationFrame)
    return [performance.now() - start, document.querySelectorAll('.book li').length]
})()"""

games = {
    f"{portion}-{number}": saved_game(portion, crosses="A1", was_solved=number % 2 == 0, hints=3)
    for portion in SHAPES
    for number in range(1, EACH + 1)
}

# C3 is one of this puzzle's samples, which only baking it can show.
games["nibble-1"] = saved_game(crosses="A1 C3", hints=3)

for game in games.values():
    game["hinted_on"] = game["sheet"]

with open_tab(is_timed=True) as tab:
    given = write_copy(games)
    open_book(tab, "/?portion=feast&number=9999")
    start = time.monotonic()
    load_copy(tab, given)
    print(f"{len(games)} games were loaded in {time.monotonic() - start:.1f} s")
    tab.wait_for_saves()

    tab.visit("/?portion=feast&number=9999")
    tab.expect(f"document.body.innerText.includes('{EACH // 2 * 4} finished in all')", "the games")
    milliseconds, rows = tab.run(TIME_OPENING)
    print(f"the book opened in {milliseconds:.0f} ms")

    # A few other puzzles have a sample at A1, and their rows may have gone already.
    assert rows > 0.95 * len(games)
    assert milliseconds < 1000 * max(1, len(games) / 2000)
    tab.expect(f"{FIRST_ROW} == 'No. 3: 0 nuts shaded, 3 hints'", "the damaged game's row to go")

    saved = save_copy(tab)
    # The given copy is one from before puzzles could be removed.
    expected = {key: {**it, "is_removed": False} for key, it in games.items()}
    assert json.loads(saved.read_text()) == {"title": TITLE, "games": expected}
    load_copy(tab, saved)
    assert save_copy(tab).read_text() == saved.read_text()

    tab.click("Remove Nibble no. 3")
    tab.expect("document.activeElement.innerText == 'Keep'", "a question")
    start = time.monotonic()
    tab.click("Clear")
    tab.expect("document.activeElement.ariaLabel == 'Remove Nibble no. 5'", "the focus to move on")
    print(f"a puzzle was removed in {time.monotonic() - start:.1f} s")
    expected["nibble-3"].update(sheet=saved_game()["sheet"], is_removed=True)
    assert copied_games(tab) == expected
