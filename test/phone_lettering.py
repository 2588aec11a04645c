#!/usr/bin/env python3
"""In a window 390 pixels wide, all the lettering on the board is in a font of at least 10 CSS
pixels, none of it covers another or is cut off, and the page doesn't scroll sideways."""
import itertools

from support.chromium import REDUCED_MOTION, open_tab
from support.playing import SHAPES, shade

# A page test can only read pixels, so this notes each text of the latest frame as it's painted. A
# box is [left, top, right, bottom], in CSS pixels. A tag is a text on a rounded rectangle.
PRELUDE = """
    let texts = [], backing = null
    const spy = (name, note) => {
        const paint = CanvasRenderingContext2D.prototype[name]
        CanvasRenderingContext2D.prototype[name] = function (...args) {
            if (this.canvas.isConnected) note(this, ...args)
            return paint.apply(this, args)
        }
    }

    const scaleOf = pen =>
        pen.getTransform().a * pen.canvas.getBoundingClientRect().width / pen.canvas.width
    const boxOf = (pen, ...edges) => edges.map(edge => edge * scaleOf(pen))

    spy('clearRect', () => texts = [])
    spy('beginPath', () => backing = null)
    spy('stroke', () => backing = null)
    spy('roundRect', (pen, x, y, width, height) => backing = boxOf(pen, x, y, x + width, y + height))
    spy('fillText', (pen, text, x, y) => {
        const size = pen.measureText(text)
        const ink = boxOf(pen, x - size.actualBoundingBoxLeft, y - size.actualBoundingBoxAscent,
            x + size.actualBoundingBoxRight, y + size.actualBoundingBoxDescent)
        const font = pen.font.match(/([0-9.]+)px/)[1] * scaleOf(pen)
        texts.push({ text, font, ink, box: backing ?? ink, color: pen.fillStyle, is_tag: !!backing })
        backing = null
    })

    window.lettering = async () => {
        for (let frame = 0; frame < 3; frame++) await new Promise(requestAnimationFrame)
        return texts
    }
"""

RED = "#ffb9a3"


def overlaps(a, b):
    return a[0] < b[2] and b[0] < a[2] and a[1] < b[3] and b[1] < a[3]


def holds(outer, inner):
    return all(outer[i] <= inner[i] and inner[i + 2] <= outer[i + 2] for i in (0, 1))


def check(tab, what):
    """Checks a tall phone, a short one, and a window that loses some width to its scroll bar."""
    for height, pixel_ratio in [(844, 3), (480, 2), (600, 1)]:
        tab.set_window(390, height, pixel_ratio, is_phone=pixel_ratio > 1)
        texts = tab.run("lettering()")
        canvas = tab.run("document.querySelector('canvas').getBoundingClientRect().toJSON()")
        where = f"{what}, {height} high"
        assert texts and 0 <= canvas["left"] and canvas["right"] <= 390, where
        assert tab.run("document.documentElement.scrollWidth <= document.documentElement.clientWidth"), where
        for text in texts:
            assert text["font"] >= 10, (where, "is too small", text)
            assert holds([0, 0, canvas["width"], canvas["height"]], text["box"]), (where, "is cut off", text)
            assert holds(text["box"], text["ink"]), (where, "outgrows its tag", text)
        for a, b in itertools.combinations(texts, 2):
            assert not overlaps(a["box"], b["box"]), (where, "overlap", a, b)
    return texts


def blank_cells(tab):
    return tab.run("""[...document.querySelectorAll('.cells button')]
        .map(cell => cell.ariaLabel).filter(label => label.length == 2)""")


def crowd(tab):
    """Shades nuts in stacks, so that most are tagged, and pencils two digits in every other cell."""
    for name in blank_cells(tab):
        if name[0] in "BEH":
            shade(tab, name)
    tab.click("Pencil")
    for name in blank_cells(tab):
        for button in [name, "8", "8"]:
            tab.click(button)


def finish_by_hints(tab):
    tab.click("Start over")
    tab.click("Clear")
    tab.expect("document.querySelector('.slip h2').innerText.startsWith('0 of')", "a blank sheet")
    for _ in range(400):
        tab.run("document.querySelector('.hint')?.click()")
    tab.expect("document.querySelector('.slip.soaked')", "the hints to finish")


with open_tab() as tab:
    # With reduced motion, a finished slice shows all its amounts at once.
    tab.set_media(REDUCED_MOTION)

    tab.visit("/?portion=feast&number=7", PRELUDE)
    shade(tab, "B1 D2 F3")
    texts = check(tab, "Feast no. 7")
    assert [it["text"] for it in texts if it["is_tag"]].count("9") == 1
    assert [it["text"] for it in texts if it["color"] == RED] == "0 11 0 12 0 5 5 4 2 8".split()
    assert [it["text"] for it in texts[:17]] == list("ABCDEFGHIJK123456")

    tab.set_window(1280, 800)
    assert "gets 11" in [it["text"] for it in tab.run("lettering()")]

    tags = set()
    for portion in SHAPES:
        tab.visit(f"/?portion={portion}&number=9999", PRELUDE)
        crowd(tab)
        texts = check(tab, f"a crowded {portion}")
        assert "88" in [it["text"] for it in texts]
        tags |= {it["text"] for it in texts if it["is_tag"]}
        finish_by_hints(tab)
        check(tab, f"a soaked {portion}")
    assert {"odd", "dry"} <= tags and any(len(tag) == 2 for tag in tags), tags
