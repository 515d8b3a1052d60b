# Footprints at Your Pace

Pick a person, a dog, a hare or a horse, and draw a path across fresh snow. Your stroke becomes its tracks. Go slowly and it walks. Go faster and it trots, and then gallops in a spray of powder. Stop, and it shuffles on the spot. The animal is invisible, apart from its scarf.

- **Draw** with a mouse, a finger or a pen. The arrow keys work too: hold one to gather speed, and press Escape or wait a moment to finish.
- **The strip under the snow** names the gait, lights up each foot as it lands, and counts that animal's prints. While nothing is moving, press a gait to see its order.
- **Replay** and **Slow-mo** make the trails again, one after another, with a sign at each change of gait.
- **Save** downloads the finished field as a picture. The trails also stay in this browser for your next visit.
- **Undo** (Ctrl+Z) takes back a trail, or a fall of **Fresh snow**. **Sound** turns the crunch of the steps on and off.

It's written in Stet, whose pages are experimental. It has been tried only in Chromium, and needs Node 22.15 or later to build.

    stet run --watch    # serves it at http://127.0.0.1:8080
    stet prove          # proves the claims
    stet test           # runs the tests, which need Chromium
    stet release        # writes the site to site/dist

## The gaits

L and R are left and right, F and B are front and back, and feet that are joined by + land together. Speeds are in units a second, where a unit is about a pixel on a laptop, and smaller on a phone.

| | Shuffle | Walk | Trot | Gallop |
|-|-|-|-|-|
| Starts at | a stop | 20 | 240 | 580 |
| Lasts down to | | 10 | 190 | 460 |
| Stride, for a person or a dog | 70 to 120 | 90 to 120 | 130 to 175 | 195 to 300 |
| Person (walk, jog, sprint) | L, R | L, R | L, R | L, R |
| Dog | LB, LF, RB, RF | LB, LF, RB, RF | LB+RF, RB+LF | LB, RB, RF, LF |
| Horse | LB, LF, RB, RF | LB, LF, RB, RF | LB+RF, RB+LF | LB, RB, LF, RF |
| Hare (hop, lope, bound) | LF, RF, LB+RB | LF, RF, LB+RB | LF, RF, LB, RB | LF, RF, LB, RB |

A stride grows evenly with the speed, from where its gait starts to where the next one does. A shuffle's goes on growing to 580, and a gallop's to 1,400. A hare's is 5% longer, and a horse's 40%.

The animal runs about 0.4 seconds behind the hand, and ends where the hand did. So by the time that it reaches a stretch of ground, it's known whether the hand kept up its speed there, and the gait, the stride and the powder all belong to that ground. The meter's needle doesn't wait for it.

## The rules that it keeps

These are **proved**, for every animal and every series of speeds. The first four are in `site/src/rules/stepper.stet`, and a trail's prints are proved to be that file's steps, one for one.

- Within a gait, the feet land in that gait's order, and a stride uses each foot once.
- The gait changes only after a completed stride, and only if every one of the latest 0.3 seconds of readings of the hand's speed called for the change.
- The gait never flickers. Any two changes are at least 0.3 seconds of readings apart.
- The gait does follow the hand. If 0.3 seconds of readings since the last change are all clearly in another gait's range, the next stride is in that gait.
- A finished trail ends with a completed stride.
- The stride length that's chosen never shrinks as the speed rises. At galloping speed it's longer, in any gait, than a walk's at any walking speed. No powder is called for below trotting speed, and some always is at a gallop's.
- Adding a trail keeps all the others while there's room, and otherwise drops only the oldest ones.

These are **only tested**:

- Turning the pointer's events into readings of speed. Each is an average over 0.1 seconds, and a tremble of up to 5 units is ignored.
- That a dash is mostly galloped. A sweep of 1,000 units in 0.7 to 1.5 seconds is galloped for more than half of its length, by every animal, from a rest or in the middle of a trail. None of its shuffle prints is more than 250 units from where the hand rested.
- That a burst too brief to change the gait still leaves longer strides on the snow than a slow walk.
- That the animal keeps within half a second of the hand, even in a flick across the screen, and ends where the hand did.
- That changes of gait are also 0.3 seconds apart as the animal runs, to the nearest reading.
- That the orders are those in the table above, and when and where each foot lands, including the shuffle at a pause.
- That a trail always does finish, and that the prints seen while drawing are the ones that are kept and replayed.
- What the page paints and says, its buttons and keys, a second finger, an interrupted stroke, two tabs at once, full or damaged storage, and small screens.

The saved picture's size is tested, and so is that it changes with the trails and not with a replay. How it looks was checked by eye. Of the sound, only the switch is tested, and nobody has listened to it.

## What the brief left open

- A pause is a gait of its own, the shuffle, so it waits for a completed stride too. An animal that's stopped in the middle of one finishes it on the spot.
- A trail begins in the gait that the hand's first 0.3 seconds call for, or at a walk if they don't agree. Lifting the hand isn't a pause.
- A sudden dash or stop skips the gaits between. A change to a walk or a trot is put off while the hand is already going at 900 or more, or has been still for 0.2 seconds, since it would hold off the gallop or the shuffle. After 0.6 seconds it's put off no longer.
- A speed that lasts only just 0.3 seconds can be over before the stride is, and then the gait doesn't change.
- A stroke ends after two minutes, or when the window is left. Only three seconds of a pause are kept.
- The field holds about ten minutes of drawing. After that the oldest trails are snowed over, with a notice, and Undo brings them back.
- Tabs share one field. Undo starts over after a reload, or when another tab draws.
- If the window is turned or narrowed, the view backs off to keep the trails in it.

## The code

Everything is in `site/src`.

- `rules/` has no vars or views. `route` records the hand, `trail` leads an animal along that, `stepper` picks each foot and gait, and `stride` says where it lands.
- `paint/` draws on canvases. There are no image files for the prints: `soles` describes each foot, and `relief` presses it into the snow and lights it.
- `scene.stet` has the state, and the files beside it are the views, the keys and the sound.

It uses Stet's look, icons, toasts, shortcuts and extra/undo. It leaves out extra/gestures and extra/zoomable, since they turn a drag into panning, and here a drag is the drawing.
