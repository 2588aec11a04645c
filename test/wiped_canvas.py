#!/usr/bin/env python3
"""The picture comes back after the browser has wiped its canvases, as it does when the graphics
driver restarts."""
from support.chromium import open_tab

# Some canvases are never put on the page, so each is noted as it's drawn on.
PRELUDE = """
    const pens = new Set()
    const getContext = HTMLCanvasElement.prototype.getContext
    HTMLCanvasElement.prototype.getContext = function (...options) {
        const pen = getContext.apply(this, options)
        pens.add(pen)
        return pen
    }

    window.wipe = () => {
        for (const pen of pens) pen.canvas.dispatchEvent(new Event('contextlost'))
        for (const pen of pens) pen.reset()
        for (const pen of [...pens]) pen.canvas.dispatchEvent(new Event('contextrestored'))
    }

    window.picture = selector => document.querySelector(selector).toDataURL()
    window.nextFrame = () => new Promise(requestAnimationFrame)
"""


def expect_to_survive_wipe(tab, selector):
    tab.run(f"nextFrame().then(nextFrame).then(() => {{ window.before = picture('{selector}') }})")
    tab.run("wipe(), nextFrame().then(nextFrame)")
    tab.expect(f"picture('{selector}') == before", f"{selector} to be as it was")


with open_tab() as tab:
    # With reduced motion, every frame is the same.
    still = {"name": "prefers-reduced-motion", "value": "reduce"}
    tab.call("Emulation.setEmulatedMedia", features=[still])
    tab.visit("/?portion=nibble&number=1", PRELUDE)
    expect_to_survive_wipe(tab, ".board canvas")
