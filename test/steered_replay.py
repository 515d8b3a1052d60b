#!/usr/bin/env python3
"""Steers a replay on the built page, for what a page test can't tell: real time, every pixel of
each canvas, and the sounds that start.
"""
import math, random, sys, time

sys.dont_write_bytecode = True
from chromium import Tab, open_page, stored_route

COMPARING = """
const labels = () => [...document.querySelectorAll('.stage span')]
  .map(it => [it.className, it.textContent, it.style.left, it.style.top])
  .join()
const remember = () => {
  window.seen = { labels: labels(), layers: ['prints', 'air', 'trees'].map(it => [it, pixels(it)]) }
}

// Chromium shades a few edges a little differently, by how many prints it's given in one frame.
const isSame = ([name, old]) => pixels(name).every((level, i) => Math.abs(level - old[i]) <= 10)
const hasSameCanvases = () => seen.layers.every(isSame)
const looksTheSame = () => hasSameCanvases() && labels() == seen.labels
"""


class SteeredTab(Tab):
    helpers = Tab.helpers + COMPARING


def galloping_in_circles(tick, seed):
    return 250 * math.cos(tick / 16) + 300 * math.sin(tick * seed / 900), 250 * math.sin(tick / 16)


def changing_gait_all_over(tick, seed):
    ground = 8 * tick + 130 * math.sin(tick / 16)
    return 600 * math.sin(ground / 700 + seed), 295 * math.sin(ground / (370 + 10 * seed))


def scribbling_in_one_place(tick, seed):
    return 200 * math.cos(tick / 4 + seed), 120 * math.sin(tick / 4.1)


def a_full_field_is_quick_to_steer(tab, at):
    routes = [stored_route("dog", seed, 118 * 50, lambda tick: at(tick, seed)) for seed in range(1, 6)]

    # A busy machine can hold up any one action, so each that's timed alone gets three tries.
    for _ in range(3):
        opening_ms = tab.open_on(routes)
        assert tab.run("document.querySelectorAll('.place').length") > 100, "Clues is on"
        every_print = tab.run("(remember(), count())")
        jump_ms = tab.run("(await press('Replay'), await seek(1))")
        if jump_ms < opening_ms:
            break

    assert tab.run("[count(), hasSameCanvases()]") == [every_print, True]
    tab.run("(await press('Back'), await press('Next'), remember())")

    backs = [tab.run("press('Back')") for _ in range(20)]
    assert every_print - 40 <= tab.run("count()") <= every_print - 20
    assert not tab.run("isSame(seen.layers[0])")
    nexts = [tab.run("press('Next')") for _ in range(20)]
    assert tab.run("[count(), looksTheSame()]") == [every_print, True]

    dice, steps = random.Random(1), []
    for part in [dice.random() for _ in range(6)]:
        tab.run(f"(await seek({part}), await press('Next'), remember())")
        tab.run("(await press('Next'), await press('Back'))")
        assert tab.run("looksTheSame()"), f"Back doesn't undo Next at {part}"
        tries = [tab.run("[await press('Back'), await press('Next')]") for _ in range(3)]
        steps += [min(times) for times in zip(*tries)]
        assert tab.run("looksTheSame()"), f"Next doesn't undo Back at {part}"
        tab.run(f"(await seek(0), await seek({part}), await press('Next'))")
        assert tab.run("looksTheSame()"), f"the way to {part} changes what shows"

    print(
        f"{at.__name__}: {every_print} prints open in {opening_ms:.0f} ms. A jump takes"
        f" {jump_ms:.0f}, 20 Backs {sum(backs):.0f}, 20 Nexts {sum(nexts):.0f}, and the slowest"
        f" step {max(steps):.0f}."
    )
    assert sum(backs) < 5000 and sum(nexts) < 5000 and max(steps) < 250 and jump_ms < opening_ms


def ending_a_trail_changes_no_pixel_that_shows(tab):
    """On the full field that's open, ends the newest trail and then the oldest, and undoes both."""
    stored = "JSON.parse(localStorage.getItem('field')).routes.map(route => route.points)"
    tab.run("press('Stop')")
    before, every_print = tab.run(f"[{stored}, count()]")

    # Each of these dogs' strides has four prints.
    tab.run("(await press('Replay'), await seek(0.9), await press('Next'))")
    while tab.run("count()") % 4:
        tab.run("press('Next')")

    showing = tab.run("(remember(), count())")
    ending_ms = tab.run("press('End here')")
    assert showing < every_print and tab.run("[count(), isSame(seen.layers[0])]") == [showing, True]
    tab.run("(await press('Replay'), await seek(0.01), await press('End here'))")
    routes = tab.run(stored)
    assert len(routes) == 5 and routes[1:4] == before[1:4] and len(routes[0]) < 400

    undo_ms = tab.run("(await press('Undo'), await press('Undo'))")
    assert tab.run(f"[{stored}, count()]") == [before, every_print]
    print(f"End here takes {ending_ms:.0f} ms, and its Undo {undo_ms:.0f}.")


def only_next_sounds_its_footfall(tab):
    tab.open_on([stored_route("dog", 1, 100, lambda tick: (8 * tick - 400, 0))])
    tab.run("(AudioBufferSourceNode.prototype.start = () => window.sounds++, 0)")
    tab.run("(await press('Sound'), await press('Sound'), await press('Replay'), await seek(0))")
    time.sleep(1)

    def sounds_of(action):
        return tab.run(f"(window.sounds = 0, await {action}, await frame(), window.sounds)")

    # A trot's footfall is two feet.
    actions = ["press('Next')", "press('Next')", "press('Back')", "seek(0.5)", "seek(0.2)"]
    assert [sounds_of(action) for action in actions] == [2, 2, 0, 0, 0]
    tab.run("press('Sound')")
    assert sounds_of("press('Next')") == 0
    tab.run("press('Sound')")


with open_page(SteeredTab, is_timed=True) as tab:
    only_next_sounds_its_footfall(tab)
    tab.run("press('Clues')")
    for at in [galloping_in_circles, changing_gait_all_over, scribbling_in_one_place]:
        a_full_field_is_quick_to_steer(tab, at)

    ending_a_trail_changes_no_pixel_that_shows(tab)
    phone = {"width": 390, "height": 800, "deviceScaleFactor": 3, "mobile": False}
    tab.call("Emulation.setDeviceMetricsOverride", **phone)
    a_full_field_is_quick_to_steer(tab, galloping_in_circles)
