#!/usr/bin/env python3
"""If the browser won't read the saved games, the player is told and can play on, and nothing that
they do replaces or removes one. Their hints still count."""
from support.chromium import open_tab
from support.playing import (
    REFUSE_READS, UNREAD, expect_nuts, expect_unread_book, nibble, play, says, shade,
)

REMOVE = "document.querySelector('[aria-label=\"Remove Nibble no. 1\"]')"


def play_in_every_way(tab):
    shade(tab, "C2")
    tab.click("Order book")
    tab.expect(f"{REMOVE}?.disabled", "a row that can't be removed")
    tab.click("Close")
    tab.click("Start over")
    tab.expect(says("Clear all your marks?"), "a question")
    for name, nuts in [("Clear", ""), ("Undo", "C2"), ("Redo", "")]:
        tab.click(name)
        expect_nuts(tab, nuts)
    for name in ["Pastry", "B2", "Pencil", "E3", "7", "Erase", "Hint", "Show me", "Nut"]:
        tab.click(name)
    shade(tab, "D1 C2 D3")
    tab.expect(says("Soaked through!") + "&&" + says("1 finished in all"), "the puzzle to finish")
    tab.expect(says("Finished."), "an unknown count")


with open_tab() as tab:
    # A hint that came before the games were read would have no count to go in.
    tab.visit(nibble(1), "indexedDB.open = () => new EventTarget()")
    tab.click("Hint")
    assert not tab.run(says("Show me")) and not tab.run(says(UNREAD))

    play(tab, nibble(1), "B1 D1")

    for recovers in [True, False]:
        tab.visit(nibble(1), REFUSE_READS)
        tab.expect(says(UNREAD), "a warning")
        tab.click("Order book")
        expect_unread_book(tab)
        assert tab.run("document.querySelectorAll('.book li').length") == 0
        tab.click("Close")
        if recovers:
            tab.run("isRefusing = false")
        play_in_every_way(tab)
        tab.expect(says(UNREAD), "the warning to stay")
        tab.wait_for_saves()

        tab.visit(nibble(1))
        expect_nuts(tab, "B1 D1")
        tab.expect("!" + says(UNREAD), "no warning")

    for name in ["B1, nut", "C2", "D3"]:
        tab.click(name)
    tab.expect(says("Finished with 2 hints."), "the hint of each refused visit to count")
