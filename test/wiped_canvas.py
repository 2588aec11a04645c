#!/usr/bin/env python3
"""The picture comes back after the browser has wiped its canvases, as it does when the graphics
driver restarts."""
from support.chromium import REDUCED_MOTION, open_tab
from support.playing import nibble, shade

# Some canvases are never put on the page, so each is noted as it's drawn on.
PRELUDE = """
    const pens = new Set()
    const getContext = HTMLCanvasElement.prototype.getContext
    HTMLCanvasElement.prototype.getContext = function (...options) {
        const pen = getContext.apply(this, options)
        pens.add(pen)
        return pen
    }

    window.wipe = () => {
        for (const pen of pens) pen.canvas.dispatchEvent(new Event('contextlost'))
        for (const pen of pens) pen.reset()
        for (const pen of [...pens]) pen.canvas.dispatchEvent(new Event('contextrestored'))
    }

    window.settledPictures = async () => {
        for (let frame = 0; frame < 5; frame++) await new Promise(requestAnimationFrame)
        return [...document.querySelectorAll('canvas')].map(canvas => canvas.toDataURL())
    }
"""


def spoiled_by_wipe(tab):
    """How many of the canvases on the page don't get their picture back."""
    before = tab.run("settledPictures()")
    after = tab.run("wipe(), settledPictures()")
    return sum(was != now for was, now in zip(before, after, strict=True))


with open_tab() as tab:
    # With reduced motion, every frame is the same.
    tab.set_media(REDUCED_MOTION)
    tab.visit(nibble(1), PRELUDE)
    spoiled = {"a dry slab": spoiled_by_wipe(tab)}

    shade(tab, "D1 C2 D3")
    spoiled["a soaked slab"] = spoiled_by_wipe(tab)

    tab.click("How to play")
    tab.expect("document.querySelector('dialog canvas')", "the rules to open")
    spoiled["the rules"] = spoiled_by_wipe(tab)

    assert not any(spoiled.values()), spoiled
