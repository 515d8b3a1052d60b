# Reviews

## 2027-01-09, of 0542f61

Three bugs were seen. None loses a trail, and none breaks a proved rule.

I drove the built page in Chromium, in real time, with a mouse, touch and the keys:

- 219 odd routes were stepped through, a footfall at a time, and checked for the feet's order and for flicker. 125 of them were ended at a random footfall, reloaded and compared.
- Some 1,800 random actions mixed drawing, End here, Undo, Redo, Clues and turning the window, in mid-stroke too. The screen was compared with a reload's.
- I also tried two tabs, coming back by the browser's Back, full storage, held keys, the saved picture, drawing on full fields of up to 35,000 prints, and about 140 sizes of window.

### Bugs, worst first

**1. In a small window, the animals' buttons pile up, and a press on any of them picks the horse.**

- Input: open the page at 412 by 420, as on half of a phone's split screen. 320 by 454 and 390 by 400 are the same, and 360 by 497 is fine.
- Right: four buttons that can be told apart and pressed, since SPEC.md has the child pick a person, dog, hare or horse. A replay's controls should fit too, as TICKET.md asks for a phone.
- Seen: all four pictures and names lie on top of each other, and the middle of every picture is the Horse button. Each of the others can be hit only on a strip 4 pixels wide. In a replay the slider runs from 329 to 475 pixels, off the right edge, and so do the Trot and Gallop counts. At 480 by 320 the buttons are 8 pixels wide, and the slider is cut too.

**2. On a slow computer with Clues on, the trails on the snow change the gait of an arrow-key stroke.**

- Input: at 1280 by 800, turn Clues on, and slow the CPU four times in Chromium's tools, to stand for a cheap laptop. Fill the field with the lines below, and reload. Pick the horse, hold the right arrow for 2.5 seconds, and press Escape.

      const ground = t => 2.4 * Math.min(t, 50) + 8 * Math.min(Math.max(t - 50, 0), 50) + 18 * Math.min(Math.max(t - 100, 0), 40)
      const route = s => ({ animal: "dog", seed: s, points: Array.from({ length: 200 }, (_, t) =>
        [Math.round((ground(t) - 600) * (s % 2 ? 0.9 : -0.9)), s * 37 % 560 - 280]) })
      localStorage.field = JSON.stringify({ routes: Array.from({ length: 115 }, (_, i) => route(i + 1)) })

- Right: what the same key makes on fresh snow, at the same slow speed. That's about 985 units, with 4 prints at a walk, 12 at a trot and 4 at a gallop. README.md says "What's already on the snow never changes a new stroke's gaits", and names the arrow keys.
- Seen: the horse goes 460 to 530 units, and leaves 12 or 16 prints, all at a walk. A field of 115 wandering trails did the same, and 30 of them were enough to lengthen the walk. With the CPU at full speed, one run in three on that field had 8 walking prints in place of 4. With Clues off, or with a mouse, the gaits were right.

**3. In a window of 568 by 320, a replay moves the snow.**

- Input: in a desktop window of that size, or of 600 by 400, lead a dog at a walk and press Replay.
- Right: README.md says "A replay's controls never cover the snow or move it."
- Seen: the feet's labels run 3 pixels off the bottom, a scroll bar appears, and the snow narrows from 544 pixels to 529 until the replay ends. On a phone of that size the labels are cut, but the snow holds still. 620 by 400 is fine.

### For the owner to decide

These look deliberate, but each could hurt a child's drawing.

- **End here keeps up to three prints after the ringed one.** Lead a dog at a walk, step 5, and press it: 8 prints stay, where TICKET.md asks for 5. Step 5 again, and the button is disabled, though three prints are still to come. So she can't keep her last good print without also keeping a slip in the same stride. README.md asks about this too.
- **End here and Fresh snow can't be undone after a reload,** or once another tab changes the field, and neither asks first.
- **Undo goes back only 100 steps,** which README.md doesn't say. After Fresh snow and 100 taps, the old field can't be brought back.
- **A palm that touches the snow first takes the stroke.** It leaves a shuffle, and the finger that then draws leaves nothing.
