#!/usr/bin/env python3
"""A saved copy has every saved game. So a visit in which they couldn't be read saves no copy, loads
none and removes no puzzle, even once the browser reads them again."""
from support.chromium import open_tab
from support.playing import (
    REFUSE_READS, UNREAD, book_rows, load_copy, nibble, play, save_copy, says,
)


def expect_book_to_be_shut(tab):
    assert UNREAD in tab.run("document.querySelector('.book').innerText"), "expected a warning"
    enabled = tab.run("""[...document.querySelectorAll('.book :is(.choices button, li .icon):enabled')]
        .map(button => button.ariaLabel ?? button.innerText)""")
    assert enabled == [], enabled


with open_tab() as tab:
    play(tab, nibble(1), "D1 C2 D3")
    play(tab, nibble(2), "B1 D1")
    tab.visit(nibble(1), REFUSE_READS)
    tab.shade("B1")
    tab.click("Next puzzle")
    tab.shade("C2")
    tab.run("isRefusing = false")
    play(tab.another(), "/?portion=feast&number=7", "B1")
    tab.click("Order book")
    tab.expect(says("No. 7: 1 nut shaded"), "the games to be read")
    expect_book_to_be_shut(tab)

    tab.visit(nibble(1))
    tab.click("Order book")
    saved = save_copy(tab)

with open_tab() as tab:
    tab.visit(nibble(1))
    tab.click("Order book")
    load_copy(tab, saved)
    assert book_rows(tab) == ["No. 2: 2 nuts shaded", "No. 1: finished unaided", "No. 7: 1 nut shaded"]
