#!/usr/bin/env -S python3 -B
"""The map and the portrait have to outlast a reset of the browser's graphics."""

import base64
import pathlib
import tempfile
import time

from lib.chromium import BEST, UNFINISHED, run_cases, until

# Only a canvas that the GPU draws is lost with it.
GPU = """--enable-gpu --use-gl=angle --use-angle=swiftshader --enable-unsafe-swiftshader
  --ignore-gpu-blocklist --enable-gpu-rasterization --disable-gpu-process-crash-limit""".split()

SAVE = "Save the portrait"

# A picture's size, and its colors in 48 by 40 squares.
SKETCH = """(picture => {
  const pen = new OffscreenCanvas(48, 40).getContext("2d", {willReadFrequently: true});
  pen.imageSmoothingQuality = "high";
  pen.drawImage(picture, 0, 0, 48, 40);
  return [picture.width, picture.height, [...pen.getImageData(0, 0, 48, 40).data]];
})"""


def sketch(tab, canvas):
    return tab.run(f"{SKETCH}(all({canvas!r})[0])")


def is_like(picture, other):
    """Plumes are drawn afresh, which changes a square by up to 50. Land differs from sea by more."""
    (size, colors), (other_size, other_colors) = (picture[:2], picture[2]), (other[:2], other[2])
    gaps = [abs(a - b) for a, b in zip(colors, other_colors)]
    unlike = sum(max(gaps[at:at + 4]) > 64 for at in range(0, len(gaps), 4))
    return size == other_size and min(colors[3::4]) == 255 and unlike <= 2


def reset(tab):
    """Resets the graphics, and waits until a canvas of our own has been through it."""
    tab.run("""{
      const canvas = window.witness = new OffscreenCanvas(400, 400);
      canvas.getContext("2d").fillRect(0, 0, 400, 400);
      canvas.oncontextrestored = () => canvas.is_restored = true;
    }""")
    tab.call("Browser.crashGpuProcess")
    until("the graphics are back", lambda: tab.run("witness.is_restored"))


def comes_back(tab, canvas):
    before = sketch(tab, canvas)
    reset(tab)
    until(f"{canvas} is as it was", lambda: is_like(sketch(tab, canvas), before))


def saved(tab, save):
    """Gives a sketch of the file that's saved, or None if the page says that it couldn't."""
    with tempfile.TemporaryDirectory() as folder:
        tab.call("Browser.setDownloadBehavior", behavior="allow", downloadPath=folder)
        file = pathlib.Path(folder, "heron-bay-delta.png")
        save()
        until("the save ends", lambda: file.exists() or "couldn't" in " ".join(tab.texts(".toast")))
        if not file.exists():
            return None
        data = base64.b64encode(file.read_bytes()).decode()
    return tab.run(f"createImageBitmap(new Blob([Uint8Array.from(atob('{data}'), it => it.charCodeAt())])).then({SKETCH})")


def open_unfinished_game(tab, unfinished=UNFINISHED):
    tab.visit(1366, 768, unfinished=unfinished)
    tab.press(f"Continue Heron Bay, year {unfinished['ticks'] // 72}")
    tab.wait_for("Resume")
    let_paint(tab)


def open_portrait(tab):
    tab.visit(1366, 768, progress=BEST)
    tab.press("See your best")
    tab.wait_for(SAVE)


def let_paint(tab):
    for _ in range(4):
        tab.settle()


def look_at_year(tab, year):
    tab.run(f"year.value = {year}; year.dispatchEvent(new Event('input', {{bubbles: true}}))")
    assert tab.texts(".timeline b") == [str(year)]
    let_paint(tab)


def paused_map_at_any_year(tab):
    open_unfinished_game(tab)
    comes_back(tab, ".map")
    look_at_year(tab, 20)
    comes_back(tab, ".map")
    assert tab.texts(".timeline b") == ["20"] and tab.unfinished() == UNFINISHED


def running_map(tab):
    open_unfinished_game(tab)
    tab.press("Resume")
    reset(tab)
    tab.press("Pause")
    let_paint(tab)
    after = sketch(tab, ".map")
    open_unfinished_game(tab, tab.unfinished())
    assert is_like(after, sketch(tab, ".map"))


def map_behind_the_menu(tab):
    def old_land():
        *size, colors = sketch(tab, ".map")
        return [*size, colors[-48 * 4:]]

    tab.visit(1366, 768)
    before = old_land()
    reset(tab)
    until("the old land is back", lambda: is_like(old_land(), before))


def portrait_and_its_save(tab):
    open_portrait(tab)
    for colors in ["Natural color", "Infrared"]:
        tab.press(colors)
        tab.wait_for(SAVE)
        before = sketch(tab, "#portrait")

        # This save comes before the page has heard of the reset.
        def save_at_the_reset():
            tab.send("Runtime.evaluate", expression=f"""
              for (const start = Date.now(); Date.now() < start + 500;);
              button({SAVE!r}).click()""")
            time.sleep(0.1)
            tab.call("Browser.crashGpuProcess")

        early = saved(tab, save_at_the_reset)
        assert early is None or is_like(early, before)
        if early is None:
            tab.press("Dismiss")
        until("the portrait is back", lambda: tab.has(SAVE) and is_like(sketch(tab, "#portrait"), before))
        picture = saved(tab, lambda: tab.press(SAVE))
        assert picture and picture[:2] == [1920, 1600] and is_like(picture, before)


def portrait_that_is_being_made_or_is_hidden(tab):
    open_portrait(tab)
    before = sketch(tab, "#portrait")
    look_at_year(tab, 20)
    comes_back(tab, ".map")
    reset(tab)
    tab.wait_for(SAVE)
    assert is_like(sketch(tab, "#portrait"), before)


run_cases([
    paused_map_at_any_year, running_map, map_behind_the_menu, portrait_and_its_save,
    portrait_that_is_being_made_or_is_hidden,
], GPU)
