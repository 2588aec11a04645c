#!/usr/bin/env python3
"""When the browser refuses every save, the page says so in words that can be read. A copy is called
loaded only once it's stored."""
from support import contrast
from support.chromium import open_tab
from support.playing import (
    LOADED, STALL_DISK, book_rows, choose_copy, nibble, open_book, saved_game, says, shade,
    write_copy,
)

WARNING = "Your changes couldn't be saved on this device."
NOT_STORED = "The copy couldn't be saved on this device."

BUTTONS_FOR_EVERY_DIALOG = [
    "How to play", "Close", "Start over", "Keep", "Order book", "Remove Nibble no. 1", "Keep", "Close",
]

FILL_DISK = contrast.PRELUDE + """
    IDBObjectStore.prototype.put = () => {
        throw new DOMException('The disk is full.', 'QuotaExceededError')
    }
"""


def expect_warning_to_be_legible(tab, *where):
    contrast.photograph(tab)
    words = tab.run("wordsIn('#notices')")
    assert words[0][0] == WARNING and not contrast.faint(words), (where, contrast.faint(words))


with open_tab() as tab:
    tab.visit(nibble(1), FILL_DISK)
    shade(tab, "D1")
    tab.expect(says(WARNING), "a warning")
    for device in ["light", "dark"]:
        for is_high_contrast in [False, True]:
            contrast.set_screen(tab, 1280, device, is_high_contrast)
            for name in BUTTONS_FOR_EVERY_DIALOG:
                tab.click(name)
                expect_warning_to_be_legible(tab, name, device, is_high_contrast)

copied = write_copy({"nibble-2": saved_game(nuts="B1")})
for ending, said, rows in [("abort", NOT_STORED, []), ("commit", LOADED, ["No. 2: 1 nut shaded"])]:
    with open_tab() as tab:
        open_book(tab, prelude=contrast.PRELUDE + STALL_DISK)
        choose_copy(tab, copied)
        tab.expect("window.isWriting", "a write")
        contrast.photograph(tab)
        assert tab.run(says("Loading the copy…")), "the load ended before its write"
        tab.run(f"ending = '{ending}'")
        tab.expect(says(said), said)
        contrast.photograph(tab)
        assert not contrast.faint(tab.run("wordsIn('.outcome')"))
        assert book_rows(open_book(tab)) == rows
