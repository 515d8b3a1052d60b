#!/usr/bin/env python3
"""Looks at the built page in forced colors, which drop shadows and backgrounds."""
import sys

sys.dont_write_bytecode = True
from chromium import Tab, open_page

COMPARING = """
const brightness = async png => {
  const picture = await createImageBitmap(new Blob([Uint8Array.from(atob(png), c => c.charCodeAt(0))]))
  const pen = new OffscreenCanvas(picture.width, picture.height).getContext('2d')
  pen.drawImage(picture, 0, 0)
  const levels = pen.getImageData(0, 0, picture.width, picture.height).data
  const light = i => (levels[i] / 255) ** 2.2
  return Array.from({ length: levels.length / 4 }, (_, i) =>
    0.05 + 0.2126 * light(4 * i) + 0.7152 * light(4 * i + 1) + 0.0722 * light(4 * i + 2))
}

// The part of two pictures in which they differ by a contrast of 3 to 1 or more.
const contrasting = async (one, other) => {
  const [a, b] = [await brightness(one), await brightness(other)]
  return a.filter((level, i) => level / b[i] >= 3 || b[i] / level >= 3).length / a.length
}
const settled = async () => {
  await frame()
  document.getAnimations().forEach(it => it.finish())
  await frame()
}
"""


class ContrastTab(Tab):
    helpers = Tab.helpers + COMPARING

    def force_colors(self, theme):
        features = {"forced-colors": "active", "prefers-color-scheme": theme}
        features = [{"name": name, "value": value} for name, value in features.items()]
        self.call("Emulation.setEmulatedMedia", features=features)

    def picture_around(self, box):
        self.run("settled()")
        clip = {"x": box["x"] - 4, "y": box["y"] - 4, "width": box["width"] + 8, "height": box["height"] + 8}
        return self.call("Page.captureScreenshot", clip={**clip, "scale": 1})["data"]

    def marks_that_show(self, selector):
        """Says for each of these marks whether it's plain to see, by taking it away for a moment."""
        return [self.mark_shows(selector, i) for i in range(self.count_of(selector))]

    def count_of(self, selector):
        return self.run(f"document.querySelectorAll('{selector}').length")

    def mark_shows(self, selector, i):
        self.run(f"(window.mark = document.querySelectorAll('{selector}')[{i}], 0)")
        box = self.run("mark.getBoundingClientRect().toJSON()")
        marked = self.picture_around(box)

        # A mark is a state of something that has words, or else a shape of its own.
        self.run("""(
          mark.after(window.plain = mark.cloneNode(true)), mark.remove(),
          plain.ariaCurrent = plain.ariaPressed = null, plain.classList.remove('lit'),
          plain.style.visibility = plain.textContent ? '' : 'hidden'
        )""")
        unmarked = self.picture_around(box)
        self.run("plain.replaceWith(mark)")
        return self.run(f"contrasting('{marked}', '{unmarked}')") >= 0.1


def a_paused_replay_shows_its_footfall(tab, theme):
    def rings():
        return tab.run("[...document.querySelectorAll('.ring')].map(it => parseInt(it.style.left))")

    lit, before = "li[aria-current=true]", [0]
    tab.step(5)
    for feet in ["left back + right front", "right back + left front"]:
        assert tab.run(f"document.querySelector('{lit}').textContent") == feet
        assert tab.marks_that_show(".ring") == [True, True], f"the {theme} theme has no rings"
        assert tab.marks_that_show(lit) == [True], f"the {theme} theme lights no foot"
        assert min(rings()) > min(before)
        before = rings()
        tab.run("press('Next')")

    tab.run("press('Stop')")


def every_mark_shows(tab, theme):
    """Whatever is pressed or current stands out, and so does every shape that has no words."""
    marks = "[aria-pressed=true], [aria-current=true], main span:empty"
    tab.step(5)
    names = tab.run(f"[...document.querySelectorAll('{marks}')].map(it => it.innerText || it.className)")
    hidden = [name for name, shows in zip(names, tab.marks_that_show(marks)) if not shows]
    assert len(names) >= 8 and not hidden, f"the {theme} theme doesn't mark {hidden}"
    tab.run("press('Stop')")


with open_page(ContrastTab) as tab:
    tab.resize(1280, 800)
    tab.lead((200, 300), (1000, 300), 400)
    tab.run("press('Clues')")
    for theme in ["light", "dark"]:
        tab.force_colors(theme)
        every_mark_shows(tab, theme)
        a_paused_replay_shows_its_footfall(tab, theme)
