#!/usr/bin/env -S python3 -B
"""A double tap mustn't cost the unfinished game. It takes real time and a slow phone to go wrong."""

import time

from lib.chromium import CONTINUE, UNFINISHED, run_cases


def tap(tab, spot, times):
    """Taps at each of these times, whether or not the page has caught up."""
    for when in times:
        time.sleep(max(when - time.time(), 0))
        finger = {"x": spot[0], "y": spot[1]}
        tab.send("Input.dispatchTouchEvent", type="touchStart", touchPoints=[finger], timestamp=when - 0.03)
        tab.send("Input.dispatchTouchEvent", type="touchEnd", touchPoints=[], timestamp=when)

    # A touch can be answered before the click that comes of it.
    for _ in range(2):
        time.sleep(0.2)
        tab.settle()


def double_tap(tab, spot, gap, slowed=1):
    tab.call("Emulation.setCPUThrottlingRate", rate=slowed)
    now = time.time()
    tap(tab, spot, [now, now + gap])
    tab.call("Emulation.setCPUThrottlingRate", rate=1)


def scroll_to(tab, name):
    """Scrolls just far enough to see a button, and gives its middle."""
    tab.wait_for(name)
    tab.run(f"button({name!r}).scrollIntoView({{block: 'nearest'}})")
    tab.settle()
    box = tab.run(f"button({name!r}).getBoundingClientRect().toJSON()")
    return box["x"] + box["width"] / 2, box["y"] + box["height"] / 2


def button_at(tab, spot):
    return tab.run(f"name_of(document.elementFromPoint{spot}.closest('button'))")


def choose_a_coast(tab):
    tab.visit(375, 553, is_phone=True, unfinished=UNFINISHED)
    tab.press(CONTINUE)
    spot = scroll_to(tab, "Choose a coast")
    double_tap(tab, spot, 0.2, slowed=4)
    assert tab.unfinished() == UNFINISHED, tab.unfinished()
    assert button_at(tab, spot) == "Play Heron Bay"
    tab.press(CONTINUE)
    tab.wait_for("Resume")
    assert tab.texts(".water li") == ["25", "25", "50"]


def a_coasts_name(tab):
    for gap, slowed in [(0.3, 4), (0.6, 1)]:
        tab.visit(375, 553, is_phone=True, unfinished=UNFINISHED)
        spot = scroll_to(tab, "Longshore")
        double_tap(tab, spot, gap, slowed)
        assert tab.unfinished() == UNFINISHED, (gap, tab.unfinished())
        assert tab.has(CONTINUE) and button_at(tab, spot) == "Play Longshore"


def got_it(tab):
    tab.visit(412, 732, is_phone=True, unfinished=UNFINISHED)
    for name in [CONTINUE, "Resume", "How to play"]:
        tab.press(name)
    scroll_to(tab, "Got it")
    assert button_at(tab, (120, 678)) == "Got it"
    double_tap(tab, (120, 678), 0.6)
    assert tab.texts(".water li") == ["25", "25", "50"], tab.unfinished()
    assert button_at(tab, (120, 678)) == "Start over"


def a_notices_button(tab):
    damaged = {"bests": {"Heron Bay": {"stars": 2, "square_km": 87, "moves": 42}}}
    tab.visit(375, 553, is_phone=True, unfinished=UNFINISHED, progress=damaged)
    tab.press("See your best")
    tab.wait_for("Dismiss")
    tab.run("Promise.all(document.getAnimations().map(it => it.finished)).then(() => {})")
    spot = scroll_to(tab, "Dismiss")
    tab.run(f"scrollBy(0, button('Play Heron Bay').getBoundingClientRect().y + 20 - {spot[1]})")
    tab.settle()
    assert button_at(tab, spot) == "Dismiss"
    double_tap(tab, spot, 0.6)
    assert tab.unfinished() == UNFINISHED, tab.unfinished()
    assert button_at(tab, spot) == "Play Heron Bay"


def play_works_once_the_second_is_up(tab):
    for gaps in [[0.3, 1.2], [0.6, 1.2], [0.3, 0.9, 1.05]]:
        tab.visit(375, 553, is_phone=True, unfinished=UNFINISHED)
        spot = scroll_to(tab, "Longshore")
        tab.call("Emulation.setCPUThrottlingRate", rate=4)
        first = time.time()
        tap(tab, spot, [first])
        tap(tab, spot, [first + gap for gap in gaps])
        tab.call("Emulation.setCPUThrottlingRate", rate=1)
        assert tab.unfinished()["coast"] == "Longshore", gaps


def a_tap_counts_from_when_it_was_made(tab):
    tab.visit(375, 553, is_phone=True, unfinished=UNFINISHED)
    spot = scroll_to(tab, "Longshore")
    first = time.time()
    tap(tab, spot, [first])
    time.sleep(1.5)
    tap(tab, spot, [first + 0.9])
    assert tab.unfinished() == UNFINISHED and button_at(tab, spot) == "Play Longshore"
    tab.press("Play Longshore")
    assert tab.unfinished()["coast"] == "Longshore"


run_cases([
    choose_a_coast, a_coasts_name, got_it, a_notices_button, play_works_once_the_second_is_up,
    a_tap_counts_from_when_it_was_made,
])
