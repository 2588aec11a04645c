#!/usr/bin/env python3
"""When the browser refuses every save, the page says so in words that can be read."""
from support import contrast
from support.chromium import open_tab
from support.playing import nibble, says

WARNING = "Your changes couldn't be saved on this device."

BUTTONS_FOR_EVERY_DIALOG = [
    "How to play", "Close", "Start over", "Keep", "Order book", "Remove Nibble no. 1", "Keep", "Close",
]

FILL_DISK = contrast.PRELUDE + """
    IDBObjectStore.prototype.put = () => {
        throw new DOMException('The disk is full.', 'QuotaExceededError')
    }
"""


def expect_warning_to_be_legible(tab, *where):
    contrast.photograph(tab)
    words = tab.run("wordsIn('#notices')")
    assert words[0][0] == WARNING and not contrast.faint(words), (where, contrast.faint(words))


with open_tab() as tab:
    tab.visit(nibble(1), FILL_DISK)
    tab.shade("D1")
    tab.expect(says(WARNING), "a warning")
    for device in ["light", "dark"]:
        for is_high_contrast in [False, True]:
            contrast.set_screen(tab, 1280, device, is_high_contrast)
            for name in BUTTONS_FOR_EVERY_DIALOG:
                tab.click(name)
                expect_warning_to_be_legible(tab, name, device, is_high_contrast)
