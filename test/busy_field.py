#!/usr/bin/env python3
"""Leads a horse in real time, on a slow processor and a field that keeps the page busy."""
import sys, time

sys.dont_write_bytecode = True
from chromium import Tab, open_page

RIGHT = {"key": "ArrowRight", "code": "ArrowRight", "windowsVirtualKeyCode": 39}
ESCAPE = {"key": "Escape", "code": "Escape", "windowsVirtualKeyCode": 27}


def dog(seed):
    def ground(tick):
        legs = [(2.4, 0, 50), (8, 50, 50), (18, 100, 40)]
        return sum(pace * min(max(tick - start, 0), ticks) for pace, start, ticks in legs)

    way = 0.9 if seed % 2 else -0.9
    points = [[round((ground(tick) - 600) * way), seed * 37 % 560 - 280] for tick in range(200)]
    return {"animal": "dog", "seed": seed, "points": points}


def hold_key(tab, pressed):
    tab.send("Input.dispatchKeyEvent", type="keyDown", timestamp=pressed, **RIGHT)
    time.sleep(pressed + 2.5 - time.time())
    for kind, key in [("keyUp", RIGHT), ("keyDown", ESCAPE), ("keyUp", ESCAPE)]:
        tab.send("Input.dispatchKeyEvent", type=kind, timestamp=pressed + 2.5, **key)


def finger(speed, seconds):
    def swipe(tab, pressed):
        def report(kind, at):
            time.sleep(max(pressed + at - time.time(), 0))
            points = [] if kind == "touchEnd" else [{"x": 120 + speed * at, "y": 400}]
            tab.send("Input.dispatchTouchEvent", type=kind, touchPoints=points, timestamp=pressed + at)

        report("touchStart", 0)
        moves = round(seconds * 60)
        for move in range(1, moves + 1):
            report("touchMove", seconds * move / moves)
        report("touchEnd", seconds)

    return swipe


def lead_horse(tab, hand, trails, slowness):
    """Gives the horse's counts of prints, and how far it went."""
    tab.open_on([dog(seed) for seed in range(1, trails + 1)])
    tab.run("press('Horse')")
    tab.call("Emulation.setCPUThrottlingRate", rate=slowness)

    # A hand doesn't wait for the page to answer.
    hand(tab, time.time())
    tab.wait_for(f"JSON.parse(localStorage.getItem('field')).routes.length > {trails}")
    tab.call("Emulation.setCPUThrottlingRate", rate=1)
    tab.wait_for("document.querySelector('.needle') == null")
    points = tab.run("JSON.parse(localStorage.getItem('field')).routes.at(-1).points")
    counts = tab.run("[...document.querySelectorAll('.meter small')].map(it => parseInt(it.innerText))")
    return counts, points[-1][0] - points[0][0]


with open_page(is_timed=True) as tab:
    tab.resize(1280, 800)
    tab.run("press('Clues')")
    for trails, slowness in [(0, 1), (30, 4), (115, 4)]:
        counts, length = lead_horse(tab, hold_key, trails, slowness)
        print(f"Among {trails} trails the horse goes {length} units, and its counts are {counts}.")
        assert 930 <= length <= 1030 and counts == [0, 4, 12, 4]

    counts, _ = lead_horse(tab, finger(4000, 0.25), 115, 4)
    assert counts == [0, 0, 0, 12], f"a finger's flick left {counts}"

    for speed, seconds in [(150, 1.25), (400, 1.25), (900, 0.75)]:
        fresh, busy = [lead_horse(tab, finger(speed, seconds), *field) for field in [(0, 1), (115, 4)]]
        assert busy == fresh, f"at {speed}, a finger left {busy} and not {fresh}"
