# Reviews

## 2027-01-09, of 0542f61

Three bugs were seen. None loses a trail, and none breaks a proved rule.

I drove the built page in Chromium, in real time, with a mouse, touch and the keys:

- 219 odd routes were stepped through, a footfall at a time, and checked for the feet's order and for flicker. 125 of them were ended at a random footfall, reloaded and compared.
- Some 1,800 random actions mixed drawing, End here, Undo, Redo, Clues and turning the window, in mid-stroke too. The screen was compared with a reload's.
- I also tried two tabs, coming back by the browser's Back, full storage, held keys, the saved picture, drawing on full fields of up to 35,000 prints, and about 140 sizes of window.

### Bugs, worst first

**1. In a small window, the animals' buttons pile up, and a press on any of them picks the horse.**

- Input: open the page at 412 by 420, as on half of a phone's split screen. 320 by 454 and 390 by 400 are the same, and 360 by 497 is fine.
- Right: four buttons that can be told apart and pressed, since SPEC.md has the child pick a person, dog, hare or horse. A replay's controls should fit too, as TICKET.md asks for a phone.
- Seen: all four pictures and names lie on top of each other, and the middle of every picture is the Horse button. Each of the others can be hit only on a strip 4 pixels wide. In a replay the slider runs from 329 to 475 pixels, off the right edge, and so do the Trot and Gallop counts. At 480 by 320 the buttons are 8 pixels wide, and the slider is cut too.

**2. On a slow computer with Clues on, the trails on the snow change the gait of an arrow-key stroke.**

- Input: at 1280 by 800, turn Clues on, and slow the CPU four times in Chromium's tools, to stand for a cheap laptop. Fill the field with the lines below, and reload. Pick the horse, hold the right arrow for 2.5 seconds, and press Escape.

      const ground = t => 2.4 * Math.min(t, 50) + 8 * Math.min(Math.max(t - 50, 0), 50) + 18 * Math.min(Math.max(t - 100, 0), 40)
      const route = s => ({ animal: "dog", seed: s, points: Array.from({ length: 200 }, (_, t) =>
        [Math.round((ground(t) - 600) * (s % 2 ? 0.9 : -0.9)), s * 37 % 560 - 280]) })
      localStorage.field = JSON.stringify({ routes: Array.from({ length: 115 }, (_, i) => route(i + 1)) })

- Right: what the same key makes on fresh snow, at the same slow speed. That's about 985 units, with 4 prints at a walk, 12 at a trot and 4 at a gallop. README.md says "What's already on the snow never changes a new stroke's gaits", and names the arrow keys.
- Seen: the horse goes 460 to 530 units, and leaves 12 or 16 prints, all at a walk. A field of 115 wandering trails did the same, and 30 of them were enough to lengthen the walk. With the CPU at full speed, one run in three on that field had 8 walking prints in place of 4. With Clues off, or with a mouse, the gaits were right.

**3. In a window of 568 by 320, a replay moves the snow.**

- Input: in a desktop window of that size, or of 600 by 400, lead a dog at a walk and press Replay.
- Right: README.md says "A replay's controls never cover the snow or move it."
- Seen: the feet's labels run 3 pixels off the bottom, a scroll bar appears, and the snow narrows from 544 pixels to 529 until the replay ends. On a phone of that size the labels are cut, but the snow holds still. 620 by 400 is fine.

### For the owner to decide

These look deliberate, but each could hurt a child's drawing.

- **End here keeps up to three prints after the ringed one.** Lead a dog at a walk, step 5, and press it: 8 prints stay, where TICKET.md asks for 5. Step 5 again, and the button is disabled, though three prints are still to come. So she can't keep her last good print without also keeping a slip in the same stride. README.md asks about this too.
- **End here and Fresh snow can't be undone after a reload,** or once another tab changes the field, and neither asks first.
- **Undo goes back only 100 steps,** which README.md doesn't say. After Fresh snow and 100 taps, the old field can't be brought back.
- **A palm that touches the snow first takes the stroke.** It leaves a shuffle, and the finger that then draws leaves nothing.

## 2027-01-09, a second review, of 1bc831e

Three more bugs were seen. None loses a stored trail, and none breaks a proved rule. I didn't try the three above again.

I drove the built page in Chromium, in real time, where the first review hadn't:

- **The browser:** a reset of its graphics, high contrast, reduced motion, pixel ratios of 1.25, 1.5 and 3, blocked storage, a frozen tab, and a busy page served by plain HTTP.
- **The hand:** a pen, very slow strokes, doubling back, flicks, shaking, and a stroke of two minutes.
- **The keys:** with the focus on the slider, or on a button that's disabled or gone, Caps Lock, a Russian layout, and reloading or closing the tab in mid-stroke.
- **The sound,** measured and not heard. In each animal's gallop every print started one crunch, and the output peaked at about a tenth of full scale.

Places below are pixels from the snow's top left corner, in a window of 1280 by 800, and speeds are pixels a second.

### Bugs, worst first

**1. After the browser's graphics are reset, the field goes blank, and new prints are invisible until a reload.**

- Input: lead a dog from (200, 200) to (1000, 200) at 400. Send Chromium the DevTools command `Browser.crashGpuProcess`, which stands for a graphics driver's reset, or a phone taking back the browser's memory. Wait 6 seconds, and lead the same dog along y = 400.
- Right: the snow, the firs and the first trail come back, and the second leaves its 24 prints. The browser has restored the canvases by then and told the page so, and both trails are stored. README.md has every print painted "as it's drawn, after a replay".
- Seen: the snow is one flat color, with no firs and no trail, and there's no notice. The second dog leaves its crumbs of powder and next to no prints (one of 24, in the run that I counted), while the strip counts 48. Neither Replay nor resizing the window brings the prints back. A reload does, at the cost of Undo's steps, and the saved picture is right. The field went blank in three runs of three, with and without `--enable-gpu`.

**2. In high contrast, a paused replay has no ring, and the strip lights no foot.**

- Input: emulate `forced-colors: active` in Chromium's tools, which is what Windows' contrast themes turn on. Lead a dog at 400, press Replay, move the slider to its start, and press Next five times.
- Right: README.md says "While it's paused, the newest footfall is ringed", and that the strip "lights up each foot as it lands". The ring is what shows where End here will cut.
- Seen: there's no ring, and the strip's two groups of feet look the same. Both show in normal colors.

**3. A slow hand that doubles back leaves a shuffle, though it never paused.**

- Input: with Clues on, lead a dog from (400, 300) to (550, 300) and straight back, at a steady 25.
- Right: a walk all the way. SPEC.md gives shuffles to pauses, and README.md says of the shuffle, "A hand that keeps going at 20 or more never does" get one.
- Seen: the signs read Walk, Shuffle, Walk, with 4 shuffle prints. So they do at 22 and 30, and for a person and a horse at 25. The hare at 25, the dog at 35, a right angle at 25 and a straight line at 21 were all fine.

### For the owner to decide

README.md gives the rules behind the first three, but a child could be surprised by each.

- **A wide shake switches the gait back and forth.** Move right at a steady 120 for 7 seconds, with y = 300 + 20 × (0.6 + 0.4 sin 2.1t) × sin 10πt, which is a shake that swells and fades. The signs read Walk, Trot, Walk, Trot, Walk, Trot. Each change is sustained, by README.md's measure, but SPEC.md says that a shaky hand never makes the gait flicker. With 15 in place of 20, it's one walk.
- **The fastest swipe is a walk.** A dog that's swept 1,000 pixels in 0.25 or 0.3 seconds leaves 36 prints at a walk. In 0.4 seconds it gallops.
- **One pixel of window can pull a drawing apart.** Lead a dog from (100, 200) to (1140, 200). Make the window 1280 by 799, and lead another from (520, 230) to (720, 230), just below it. At 390 by 800 the second is above the first, and its prints are about twice as large.
- **The notice that storage is full or blocked gets in the way until it's dismissed.** At 800 by 390 it covers the middle of End here and of the slider. On a desktop it brings a scroll bar, and the snow narrows by 15 pixels. Once dismissed, it doesn't come back for the next trail that isn't saved. And if storage has room again and another tab draws, an unsaved trail vanishes from the first tab.
