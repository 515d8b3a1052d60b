#!/usr/bin/env python3
"""Holds an arrow key in real time, on a slow processor and a field that keeps the page busy."""
import sys, time

sys.dont_write_bytecode = True
from chromium import Tab, open_page

RIGHT = {"key": "ArrowRight", "code": "ArrowRight", "windowsVirtualKeyCode": 39}
ESCAPE = {"key": "Escape", "code": "Escape", "windowsVirtualKeyCode": 27}


def dog(seed):
    def ground(tick):
        legs = [(2.4, 0, 50), (8, 50, 50), (18, 100, 40)]
        return sum(pace * min(max(tick - start, 0), ticks) for pace, start, ticks in legs)

    way = 0.9 if seed % 2 else -0.9
    points = [[round((ground(tick) - 600) * way), seed * 37 % 560 - 280] for tick in range(200)]
    return {"animal": "dog", "seed": seed, "points": points}


def lead_horse(tab, trails, slowness):
    """Gives the horse's counts of prints, and how far it went."""
    tab.open_on([dog(seed) for seed in range(1, trails + 1)])
    tab.run("press('Horse')")
    tab.call("Emulation.setCPUThrottlingRate", rate=slowness)

    # A keyboard doesn't wait for the page to answer.
    pressed = time.time()
    tab.send("Input.dispatchKeyEvent", type="keyDown", timestamp=pressed, **RIGHT)
    time.sleep(pressed + 2.5 - time.time())
    for kind, key in [("keyUp", RIGHT), ("keyDown", ESCAPE), ("keyUp", ESCAPE)]:
        tab.send("Input.dispatchKeyEvent", type=kind, timestamp=pressed + 2.5, **key)

    tab.wait_for(f"JSON.parse(localStorage.getItem('field')).routes.length > {trails}")
    tab.call("Emulation.setCPUThrottlingRate", rate=1)
    points = tab.run("JSON.parse(localStorage.getItem('field')).routes.at(-1).points")
    counts = tab.run("[...document.querySelectorAll('.meter small')].map(it => parseInt(it.innerText))")
    return counts, points[-1][0] - points[0][0]


with open_page(is_timed=True) as tab:
    tab.resize(1280, 800)
    tab.run("press('Clues')")
    for trails, slowness in [(0, 1), (30, 4), (115, 4)]:
        counts, length = lead_horse(tab, trails, slowness)
        print(f"Among {trails} trails the horse goes {length} units, and its counts are {counts}.")
        assert 930 <= length <= 1030 and counts == [0, 4, 12, 4]
