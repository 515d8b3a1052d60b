#!/usr/bin/env python3
"""Crashes the browser's graphics process under the built page, which wipes every canvas."""
import sys, time

sys.dont_write_bytecode = True
from chromium import Tab, open_page

# A look has each canvas's red, averaged over squares of 8 pixels. A print takes up several.
LOOKING = """
const squares = layer => {
  const [all, across] = [pixels(layer.id), Math.ceil(layer.width / 8)]
  const sums = new Float32Array(across * Math.ceil(layer.height / 8))
  for (let i = 0; i < all.length / 4; i++) {
    sums[(i / layer.width >> 3) * across + (i % layer.width >> 3)] += 255 - all[4 * i]
  }
  return sums.some(sum => sum > 0) ? [...sums].map(sum => Math.round(sum / 64)) : []
}
const layers = () => [...document.querySelectorAll('canvas')]
const look = () => Object.fromEntries(layers().map(layer => [layer.id, squares(layer)]))
const lost = () => layers().some(layer => layer.getContext('2d').isContextLost())
"""


class ResetTab(Tab):
    helpers = Tab.helpers + LOOKING

    def reset_graphics(self, meanwhile=lambda: None):
        hear = "done => document.addEventListener('contextlost', done, { capture: true, once: true })"
        self.run(f"(window.loss = new Promise({hear}), 0)")
        session, self.session = self.session, {}
        self.call("Browser.crashGpuProcess")
        self.session = session
        self.run("loss.then(() => 0)")
        meanwhile()
        while self.run("lost()"):
            time.sleep(0.05)

    def look(self):
        return self.run("(await frame(), [look(), document.querySelector('main').innerText])")

    def look_after_reload(self):
        self.reload()
        return self.look()


def expect_same(one, other, when):
    assert one[1] == other[1], f"{when}, the page says {one[1]!r} and not {other[1]!r}"
    for name, squares in one[0].items():
        gaps = [abs(a - b) for a, b in zip(squares, other[0][name])]
        is_same = len(squares) == len(other[0][name]) and max(gaps, default=0) <= 4
        assert is_same, f"{when}, the canvas `{name}` is wrong"


def a_drawing_and_its_replay_come_back(tab):
    tab.lead((200, 200), (1000, 200), 400)
    one_dog = tab.look()
    tab.reset_graphics()
    ms = tab.run("shown(() => {})")
    expect_same(tab.look(), one_dog, "after a reset")
    assert ms < 2000 and tab.run("count()") == 24

    tab.lead((200, 400), (1000, 400), 400)
    two_dogs = tab.look()
    assert tab.run("[count(), await press('Undo') && count()]") == [48, 24]
    expect_same(tab.look(), one_dog, "after Undo")

    tab.step(5)
    paused = tab.look()
    tab.reset_graphics()
    expect_same(tab.look(), paused, "in a paused replay")
    assert tab.run("[count(), document.querySelectorAll('.ring').length]") == [10, 2]
    assert tab.run("button('Play') != null") and paused[0]["air"]

    tab.run("press('Redo')")
    expect_same(tab.look(), two_dogs, "after Redo")
    expect_same(two_dogs, tab.look_after_reload(), "for a dog that came after a reset")


with open_page(ResetTab) as tab:
    tab.resize(1280, 800)
    a_drawing_and_its_replay_come_back(tab)
