#!/usr/bin/env python3
"""Leads a horse in real time, on a slow processor and a field that keeps the page busy."""
import sys, time

sys.dont_write_bytecode = True
from chromium import Stroke, finger, open_page, spread_over, stored_route

RIGHT = {"key": "ArrowRight", "code": "ArrowRight", "windowsVirtualKeyCode": 39}
ESCAPE = {"key": "Escape", "code": "Escape", "windowsVirtualKeyCode": 27}


def through_every_gait(seed):
    def hand_at(tick):
        legs = [(2.4, 0, 50), (8, 50, 50), (18, 100, 40)]
        ground = sum(pace * min(max(tick - start, 0), ticks) for pace, start, ticks in legs)
        return (ground - 600) * (0.9 if seed % 2 else -0.9), seed * 37 % 560 - 280

    return stored_route("dog", seed, 200, hand_at)


def hold_key(tab):
    pressed = time.time()
    tab.send("Input.dispatchKeyEvent", type="keyDown", timestamp=pressed, **RIGHT)
    time.sleep(pressed + 2.5 - time.time())
    for kind, key in [("keyUp", RIGHT), ("keyDown", ESCAPE), ("keyUp", ESCAPE)]:
        tab.send("Input.dispatchKeyEvent", type=kind, timestamp=pressed + 2.5, **key)


def swipe(speed, seconds):
    def hand(tab):
        stroke = Stroke(tab, lambda at: (120 + speed * at, 400), finger, in_real_time=True)
        stroke.move(spread_over(seconds, round(seconds * 60)))
        stroke.lift(seconds)

    return hand


def lead_horse(tab, hand, trails, slowness):
    """Gives the horse's counts of prints, and how far it went."""
    tab.open_on([through_every_gait(seed) for seed in range(1, trails + 1)])
    tab.run("press('Horse')")
    tab.call("Emulation.setCPUThrottlingRate", rate=slowness)
    hand(tab)
    tab.wait_for(f"JSON.parse(localStorage.getItem('field')).routes.length > {trails}")
    tab.call("Emulation.setCPUThrottlingRate", rate=1)
    tab.wait_for("document.querySelector('.needle') == null")
    points = tab.run("JSON.parse(localStorage.getItem('field')).routes.at(-1).points")
    counts = tab.run("[...document.querySelectorAll('.meter small')].map(it => parseInt(it.innerText))")
    return counts, points[-1][0] - points[0][0]


with open_page(is_timed=True) as tab:
    tab.resize(1280, 800)
    tab.run("press('Clues')")
    for trails, slowness in [(0, 1), (30, 4), (115, 4)]:
        counts, length = lead_horse(tab, hold_key, trails, slowness)
        print(f"Among {trails} trails the horse goes {length} units, and its counts are {counts}.")
        assert 930 <= length <= 1030 and counts == [0, 4, 12, 4]

    counts, _ = lead_horse(tab, swipe(4000, 0.25), 115, 4)
    assert counts == [0, 0, 0, 12], f"a finger's flick left {counts}"

    for speed, seconds in [(150, 1.25), (400, 1.25), (900, 0.75)]:
        fresh, busy = [lead_horse(tab, swipe(speed, seconds), *field) for field in [(0, 1), (115, 4)]]
        assert busy == fresh, f"at {speed}, a finger left {busy} and not {fresh}"
