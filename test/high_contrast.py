#!/usr/bin/env -S python3 -B
"""A high-contrast theme replaces the page's colors, so this reads back the pixels that it shows."""

from lib.chromium import BEST, CONTINUE, UNFINISHED, run_cases

# These look at a screenshot, which has three pixels to each of the page's.
LOOKING = """
  window.look_at = async data => {
    const picture = await createImageBitmap(new Blob([Uint8Array.from(atob(data), it => it.charCodeAt())]));
    window.seen = new OffscreenCanvas(picture.width, picture.height).getContext("2d", {willReadFrequently: true});
    seen.drawImage(picture, 0, 0);
  };

  // The greatest contrast between any two pixels of a box, from 1 to 21.
  window.contrast = (x, y, width, height) => {
    const colors = seen.getImageData(x * 3, y * 3, Math.max(width * 3, 1), Math.max(height * 3, 1)).data;
    let [darkest, lightest] = [1, 0];
    for (let at = 0; at < colors.length; at += 4) {
      const light = [0.2126, 0.7152, 0.0722].reduce((sum, part, i) => sum + part * (colors[at + i] / 255) ** 2.2, 0);
      [darkest, lightest] = [Math.min(darkest, light), Math.max(lightest, light)];
    }
    return (lightest + 0.05) / (darkest + 0.05);
  };

  window.boxes = selector => all(selector).map(it => it.getBoundingClientRect()).filter(it => it.width);
"""


def themes(tab):
    for scheme in ["light", "dark"]:
        features = {"forced-colors": "active", "prefers-color-scheme": scheme}
        tab.call("Emulation.setEmulatedMedia", features=[{"name": k, "value": v} for k, v in features.items()])
        tab.visit(900, 800, unfinished=UNFINISHED, progress=BEST)
        yield scheme


def look(tab):
    tab.run(LOOKING)
    tab.run("Promise.all(document.getAnimations().map(it => it.finished)).then(() => {})")
    whole = {"x": 0, "y": 0, "width": 900, "height": 800, "scale": 3}
    tab.run(f"look_at('{tab.call('Page.captureScreenshot', clip=whole, optimizeForSpeed=True)['data']}')")


def names_and_stars(tab):
    for scheme in themes(tab):
        tab.press("Longshore")
        tab.wait_for("Play Longshore")
        look(tab)
        names = tab.run("boxes('.coasts b').map(it => contrast(it.x, it.y, it.width, it.height))")
        assert len(names) == 6 and min(names) >= 4.5, (scheme, names)

        # A hollow star is as pale in its middle as at its box's corner.
        stars = tab.run("""boxes('.stars span').map(it => {
          const [x, y] = [it.x + (it.width - 2) / 2, it.y + it.height * 0.55];
          const color = (x, y) => seen.getImageData(x * 3, y * 3, 1, 1).data.join();
          if (contrast(it.x, it.y, it.width, it.height) < 4.5) return "?";
          return color(x, y) == color(it.x, it.y + 1) ? "☆" : "★";
        }).join("")""")
        assert stars == "★★☆" + "☆☆☆" * 5, (scheme, stars)


def water_bar(tab):
    for scheme in themes(tab):
        tab.press(CONTINUE)
        tab.wait_for("Resume")
        look(tab)

        # Each part has an edge at its right and at its top, and the pulse's has a fill of its own.
        parts = tab.run("""boxes('.water li').map(it => [
          Math.min(contrast(it.right - 4, it.y + 8, 8, 1), contrast(it.x + 12, it.y - 3, 1, 7)) >= 3,
          seen.getImageData((it.x + 12) * 3, (it.y + 8) * 3, 1, 1).data.join(),
        ])""")
        (edges, fills) = zip(*parts)
        assert edges == (True, True, True) and fills[0] == fills[2] != fills[1], (scheme, parts)


def faint_words(tab, within):
    look(tab)
    return tab.run(f"""all('{within} *')
      .filter(it => !it.closest(':disabled, .sr-only'))
      .flatMap(it => [...it.childNodes].filter(node => node.data?.trim() && node.nodeType == Node.TEXT_NODE))
      .filter(node => {{
        const range = new Range();
        range.selectNode(node);
        const it = range.getBoundingClientRect();
        return it.width && it.bottom < innerHeight - 40 && contrast(it.x, it.y, it.width, it.height) < 4.5;
      }})
      .map(node => node.data)""")


def every_word_and_bar_on_every_screen(tab):
    for scheme in themes(tab):
        assert faint_words(tab, "main") == [], scheme
        tab.press("See your best")
        tab.wait_for("Save the portrait")
        assert faint_words(tab, "main") == [], scheme

        # At this tick the sweep is part of the way across.
        tab.visit(900, 800, unfinished={**UNFINISHED, "ticks": 3042})
        tab.press("Continue Heron Bay, year 42")
        tab.wait_for("Resume")
        assert faint_words(tab, "main") == [], scheme
        bars = tab.run("boxes('progress, .sweep').map(it => contrast(it.x + 20, it.y - 2, 1, it.height / 2 + 2))")
        assert len(bars) == 2 and min(bars) >= 3, (scheme, bars)
        tab.press("How to play")
        tab.wait_for("Got it")
        assert faint_words(tab, "dialog") == [], scheme


run_cases([names_and_stars, water_bar, every_word_and_bar_on_every_screen])
