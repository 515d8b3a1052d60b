#!/usr/bin/env python3
"""Lays the built page out in thousands of windows, with the longest words and counts that it has.

Painting the snow for each would take far too long, so a still copy of the page is put in a frame,
and that's resized.
"""
import json, math, sys

sys.dont_write_bytecode = True
from chromium import Tab, open_page, stored_route

MEASURING = """
const copy = () => {
  const rules = [...document.styleSheets].flatMap(sheet => [...sheet.cssRules])
  const main = document.querySelector('main').cloneNode(true)
  main.querySelector('.stage').replaceChildren()
  return `<!doctype html><style>${rules.map(it => it.cssText).join('')}</style>${main.outerHTML}`
}
const frame_with = html => {
  const frame = document.body.appendChild(document.createElement('iframe'))
  frame.style.cssText = 'position: fixed; border: 0; visibility: hidden'
  frame.contentDocument.write(html)
  frame.contentDocument.close()
  return frame
}

const box = it => it.getBoundingClientRect()
const overlap = (a, b) => Math.min(a.right, b.right) - Math.max(a.left, b.left) > 0.1
  && Math.min(a.bottom, b.bottom) - Math.max(a.top, b.top) > 0.1

// A line of text is a little taller than its letters.
const holds = (outer, inner, spare = 0.1) => inner.left > outer.left - 0.5
  && inner.right < outer.right + 0.5 && inner.top > outer.top - spare && inner.bottom < outer.bottom + spare
const contents = part => {
  const range = part.ownerDocument.createRange()
  range.selectNodeContents(part)
  return box(range)
}

const fault = (frame, width, height) => {
  Object.assign(frame.style, { width: `${width}px`, height: `${height}px` })
  const page = frame.contentDocument, root = page.documentElement
  const snow = box(page.querySelector('.stage'))
  if (root.scrollWidth > width || root.scrollHeight > height) return 'it scrolls'
  if (snow.height < height / 3) return 'the snow is too low'
  const first = box(copies[0].contentDocument.querySelector('.stage'))
  if (JSON.stringify(snow) != JSON.stringify(first)) return 'the snow has moved'

  const placed = [snow]
  for (const part of page.querySelectorAll('h1, button, input, h2, li')) {
    const [at, name] = [box(part), part.ariaLabel ?? part.textContent]
    const is_control = part.matches('button, input')
    if (!is_control && at.width <= 1) continue
    if (is_control && (at.width < 24 || at.height < (part.matches('input') ? 20 : 24))) return `${name} is too small`
    if (!holds(new DOMRect(0, 0, width, height), at)) return `${name} is out of view`
    if (placed.some(other => overlap(other, at))) return `${name} is on something else`
    if (!part.matches('input') && !holds(at, contents(part), 3)) return `${name} spills over`
    placed.push(at)
  }
}

const faults = windows => windows.flatMap(([width, height]) => {
  for (const frame of copies) {
    const found = fault(frame, width, height)
    if (found) return [`at ${width} by ${height}, ${found}`]
  }
  return []
})
"""


class MeasuredTab(Tab):
    helpers = Tab.helpers + MEASURING


def circling(animal, seed, seconds, speed):
    def hand_at(tick):
        turn = tick * speed / 50 / 250
        return 250 * math.cos(turn), 250 * math.sin(turn)

    return stored_route(animal, seed, seconds * 50, hand_at)


def keep_copies(tab):
    """The page at rest and in a replay, for each way that the strip can be crowded."""
    brief = [("person", 0), ("hare", 0), ("dog", 400), ("horse", 0)]
    routes = [circling(animal, 1, 2, speed) for animal, speed in brief]
    tab.open_on(routes + [circling("dog", seed, 110, 1500) for seed in range(5)])
    assert tab.run("count()") > 10_000
    copies = [tab.run("copy()")]
    for animal in ["Person", "Hare"]:
        tab.run(f"(await press('{animal}'), document.querySelector('button.shuffle').click())")
        copies.append(tab.run("(await frame(), copy())"))

    tab.step(0)
    for name in ["Person Shuffle", "Hare Shuffle", "Dog Trot", "Horse Shuffle"]:
        while tab.run("document.querySelector('h2').textContent") != name:
            tab.run("press('Next')")
        copies.append(tab.run("copy()"))

    copies.append(tab.run("(await seek(0.99), await press('Play'), copy())"))
    tab.call("Page.navigate", url="about:blank")
    tab.wait_for("location.href == 'about:blank' && document.body != null")
    tab.run(f"(window.copies = {json.dumps(copies)}.map(frame_with), 0)")


def windows():
    """The layouts change at whole rems, so these are on each side of every one that matters."""
    def around(rems):
        return [size for rem in rems for size in (16 * rem - 1, 16 * rem, 16 * rem + 1) if size >= 320]

    widths = around(range(20, 76)) + [1280, 1920, 3840]
    heights = around([20, 31]) + [360, 390, 420, 454, 568, 800, 2160]
    return [(width, height) for width in widths for height in heights]


with open_page(MeasuredTab) as tab:
    keep_copies(tab)
    faults = tab.run(f"faults({[list(window) for window in windows()]})")
    assert not faults, f"{len(faults)} of {len(windows())} windows are wrong: {faults[0]}"
