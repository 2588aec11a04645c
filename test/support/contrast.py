"""Measures contrast on the screen itself, by WCAG's formula."""
from .chromium import REDUCED_MOTION

ENOUGH = 4.5

PRELUDE = """
    window.luminance = rgb => rgb.map(level => level / 255)
        .map(level => level <= 0.04045 ? level / 12.92 : ((level + 0.055) / 1.055) ** 2.4)
        .reduce((sum, level, i) => sum + level * [0.2126, 0.7152, 0.0722][i], 0)

    window.contrast = (a, b) => (Math.max(a, b) + 0.05) / (Math.min(a, b) + 0.05)

    window.keepScreen = async base64 => {
        const bytes = Uint8Array.from(atob(base64), letter => letter.charCodeAt(0))
        const picture = await createImageBitmap(new Blob([bytes]))
        window.screenPen = new OffscreenCanvas(picture.width, picture.height).getContext('2d')
        screenPen.drawImage(picture, 0, 0)
    }

    window.luminancesIn = ({ x, y, width, height }) => {
        const { data } = screenPen.getImageData(...[x, y, width, height].map(it => it * devicePixelRatio))
        return Array.from({ length: data.length / 4 }, (_, i) => luminance([...data.slice(4 * i, 4 * i + 3)]))
    }

    // Each run of words that shows in an element, with the contrast of its lightest and darkest pixels.
    window.wordsIn = selector => {
        const walker = document.createTreeWalker(document.querySelector(selector), NodeFilter.SHOW_TEXT)
        const found = []
        while (walker.nextNode()) {
            const node = walker.currentNode, range = new Range()
            range.selectNode(node)
            const box = range.getBoundingClientRect()
            const isShown = node.parentElement.checkVisibility() && 0 <= box.top && box.bottom <= innerHeight
            if (!/\\w/.test(node.data) || !box.width || !isShown) continue
            const levels = luminancesIn(box).sort((a, b) => a - b)
            found.push([node.data, contrast(levels[0], levels.at(-1))])
        }
        return found
    }
"""


def faint(texts):
    assert texts, "expected some lettering"
    return [(text, round(ratio, 1)) for text, ratio in texts if ratio < ENOUGH]


def set_screen(tab, width, theme, is_high_contrast):
    """`theme` is "light" or "dark". Nothing moves, so any frame will do."""
    tab.set_window(width, 800, pixel_ratio=2 if width < 400 else 1)
    forced_colors = "active" if is_high_contrast else "none"
    tab.set_media({**REDUCED_MOTION, "prefers-color-scheme": theme, "forced-colors": forced_colors})


def photograph(tab):
    """Keeps what's on the screen, for `luminancesIn`."""
    tab.run("(async () => { for (const _ of [1, 2, 3]) await new Promise(requestAnimationFrame) })()")
    tab.run(f"keepScreen('{tab.call('Page.captureScreenshot')['data']}')")
