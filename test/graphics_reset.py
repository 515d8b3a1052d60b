#!/usr/bin/env python3
"""Crashes the browser's graphics process under the built page, which wipes every canvas."""
import random, sys, time

sys.dont_write_bytecode = True
from chromium import Tab, open_page

# A look has each canvas's red, averaged over squares of 8 pixels. A print takes up several.
LOOKING = """
const squares = layer => {
  const [all, across] = [pixels(layer.id), Math.ceil(layer.width / 8)]
  const sums = new Float32Array(across * Math.ceil(layer.height / 8))
  for (let i = 0; i < all.length / 4; i++) {
    sums[(i / layer.width >> 3) * across + (i % layer.width >> 3)] += 255 - all[4 * i]
  }
  return sums.some(sum => sum > 0) ? [...sums].map(sum => Math.round(sum / 64)) : []
}
const layers = () => [...document.querySelectorAll('canvas')]
const look = () => Object.fromEntries(layers().map(layer => [layer.id, squares(layer)]))
const lost = () => layers().some(layer => layer.getContext('2d').isContextLost())
"""


class ResetTab(Tab):
    helpers = Tab.helpers + LOOKING

    def reset_graphics(self, meanwhile=lambda: None):
        hear = "done => document.addEventListener('contextlost', done, { capture: true, once: true })"
        self.run(f"(window.loss = new Promise({hear}), 0)")
        session, self.session = self.session, {}
        self.call("Browser.crashGpuProcess")
        self.session = session
        self.run("loss.then(() => 0)")
        meanwhile()
        while self.run("lost()"):
            time.sleep(0.05)

    def look(self):
        return self.run("(await frame(), [look(), document.querySelector('main').innerText])")

    def look_after_reload(self):
        self.reload()
        return self.look()


def expect_same(one, other, when):
    assert one[1] == other[1], f"{when}, the page says {one[1]!r} and not {other[1]!r}"
    for name, squares in one[0].items():
        gaps = [abs(a - b) for a, b in zip(squares, other[0][name])]
        is_same = len(squares) == len(other[0][name]) and max(gaps, default=0) <= 4
        assert is_same, f"{when}, the canvas `{name}` is wrong"


def a_drawing_and_its_replay_come_back(tab):
    tab.lead((200, 200), (1000, 200), 400)
    one_dog = tab.look()
    tab.reset_graphics()
    ms = tab.run("shown(() => {})")
    expect_same(tab.look(), one_dog, "after a reset")
    assert ms < 2000 and tab.run("count()") == 24

    tab.lead((200, 400), (1000, 400), 400)
    two_dogs = tab.look()
    assert tab.run("[count(), await press('Undo') && count()]") == [48, 24]
    expect_same(tab.look(), one_dog, "after Undo")

    tab.step(5)
    paused = tab.look()
    tab.reset_graphics()
    expect_same(tab.look(), paused, "in a paused replay")
    assert tab.run("[count(), document.querySelectorAll('.ring').length]") == [10, 2]
    assert tab.run("button('Play') != null") and paused[0]["air"]

    tab.run("press('Redo')")
    expect_same(tab.look(), two_dogs, "after Redo")
    expect_same(two_dogs, tab.look_after_reload(), "for a dog that came after a reset")


def any_reset_leaves_what_a_reload_would_show(tab, dice):
    """Resets the graphics just after each kind of action, and takes another while they're gone."""

    def draw(halfway=lambda: None):
        tab.run(f"press('{dice.choice(['Person', 'Dog', 'Hare', 'Horse'])}')")
        start, end = [(dice.uniform(20, 500), dice.uniform(20, 300)) for _ in range(2)]
        tab.lead(start, end, dice.choice([120, 400, 900]), halfway)

    def press(*labels):
        return lambda: [tab.run(f"press('{label}')") for label in labels]

    def resize():
        tab.resize(dice.randrange(700, 1000), dice.randrange(550, 650))

    def expect_as_after_reload(when):
        tab.run("button('Stop') && press('Stop')")
        tab.run("press('Dog')")
        expect_same(tab.look(), tab.look_after_reload(), when)

    resize()
    draw(halfway=tab.reset_graphics)
    expect_as_after_reload("after a reset in the middle of a stroke")

    actions = {"a stroke": draw, "resizing": resize, "a step": lambda: tab.step(1)}
    actions |= {label: press(label) for label in ["Slow-mo", "Undo", "Clues"]}
    actions["snowfall"] = press("Fresh snow", "Undo")
    for before, meanwhile in zip(actions, dice.sample(list(actions), len(actions))):
        draw()
        actions[before]()
        tab.run("button('Stop') && press('Stop')" if meanwhile in ["a step", "Slow-mo"] else "0")
        tab.reset_graphics(actions[meanwhile])
        time.sleep(1.5)
        expect_as_after_reload(f"with {before} before a reset and {meanwhile} during it")


with open_page(ResetTab) as tab:
    tab.resize(1280, 800)
    a_drawing_and_its_replay_come_back(tab)
    any_reset_leaves_what_a_reload_would_show(tab, random.Random(1))
