#!/usr/bin/env python3
"""In a high-contrast theme, all the lettering that's drawn straight on the page's background can be
read against it."""
from support import contrast
from support.chromium import open_tab
from support.playing import SHAPES, free_cells, nibble, says, shade

# Each text is noted instead of being painted, so the screen shows what's behind it.
PRELUDE = contrast.PRELUDE + """
    const Pen = CanvasRenderingContext2D.prototype, clearRect = Pen.clearRect
    Pen.clearRect = function (...box) {
        this.canvas.texts = []
        clearRect.apply(this, box)
    }

    Pen.fillText = function (text, x, y) {
        const size = this.measureText(text), scale = this.getTransform().a
        const left = size.actualBoundingBoxLeft, up = size.actualBoundingBoxAscent
        const box = [x - left, y - up, left + size.actualBoundingBoxRight, up + size.actualBoundingBoxDescent]
        this.canvas.texts.push({ text, color: this.fillStyle, box: box.map(length => length * scale) })
    }

    // The texts that have nothing of the picture behind them, each with its worst contrast.
    window.bareTexts = selector => {
        const canvas = document.querySelector(selector), place = canvas.getBoundingClientRect()
        const isBare = ({ box }) => canvas.getContext('2d').getImageData(...box).data
            .some((level, i) => i % 4 == 3 && level < 255)
        return canvas.texts.filter(isBare).map(({ text, color, box }) => {
            const [x, y, width, height] = box.map(length => length * place.width / canvas.width)
            const ink = luminance(color.match(/\\w\\w/g).map(digits => parseInt(digits, 16)))
            const behind = luminancesIn({ x: place.x + x, y: place.y + y, width, height })
            return [text, Math.min(...behind.map(it => contrast(ink, it)))]
        })
    }
"""


def check(tab, what, part="main"):
    """Returns the bare texts, as a wide window shows them."""
    for width in [390, 1280]:
        for theme in ["light", "dark"]:
            contrast.set_screen(tab, width, theme, is_high_contrast=True)
            contrast.photograph(tab)
            texts = tab.run(f"bareTexts('{part} canvas')")
            faint = contrast.faint(texts + tab.run(f"wordsIn('{part}')"))
            assert not faint, (what, width, theme, faint)
    return [text for text, _ in texts]


with open_tab() as tab:
    tab.visit("/?portion=slice&number=1", PRELUDE)
    shade(tab, "B1")
    texts = check(tab, "Slice no. 1")
    assert texts[:5] == ["1", "2", "3", "4", "gets 5"] and texts[-1] == "gets 2", texts

    tab.click("How to play")
    check(tab, "the rules", "dialog")

    for portion in SHAPES:
        tab.visit(f"/?portion={portion}&number=9999", PRELUDE)
        shade(tab, free_cells(tab)[0])
        check(tab, f"a {portion}")

    tab.visit(nibble(1), PRELUDE)
    shade(tab, "D1")
    tab.click("Hint")
    check(tab, "a hint")
    shade(tab, "C2 D3")
    tab.expect(says("Soaked through!"), "a finish")
    check(tab, "a finish")
