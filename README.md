# Footprints at Your Pace

This web page shows a child how animals move. She picks a person, a dog, a hare or a horse, and draws a path across fresh snow, and her stroke becomes its tracks. If she goes slowly, it walks. If she goes faster, it trots, and then gallops in a spray of powder. If she stops, it shuffles on the spot. The animal is invisible, apart from its scarf. She can replay the trails a step at a time to see the order of the feet, and save them as a picture.

## Draw a first trail

The page is written in Stet, and needs Node 22.15 or later to build. Stet's pages are experimental, and this one has been tried only in Chromium. Start it from this folder:

    stet run --watch

Open http://127.0.0.1:8080, and drag across the snow with a mouse, a finger or a pen. Go slowly, then faster, and stop for a moment before you let go. The strip under the snow names each gait, lights up the feet as they land, and counts the prints. Then press Replay to see the trail made again.

The arrow keys draw too, and a held one gathers speed. This example holds the right arrow for a second, and saves a picture of the page as tmp/screenshots/first-trail.png. It needs Chromium, but no server.

```sh
stet eval site/src/app.stet <<'END'
tab = open_tab("/"); wait(100ms); tab.click("Dog")
  tab.key_down("right"); wait(1s); tab.key_up("right"); wait(4s)
    tab.screenshot("first-trail"); tab.texts(css(".meter button"))
END
```

Its last line ends with the strip's counts:

    ["Shuffle 8 prints", "Walk 4 prints", "Trot 8 prints", "Gallop 0 prints"]

## What is proved, and what is only tested

The page records the hand's path as a *route*, and works out every print from that. Stet proves these things for every animal and every route:

- The feet land in their gait's order, and every trail finishes with a completed stride.
- The gait changes only after a completed stride and a sustained change of speed, so a shaky hand never makes it flicker.
- No print that has appeared is moved when the hand is lifted, and a replay shows just the prints whose time has come.
- A stored field reads back as it was, and the saved picture's frame takes in every print.
- A window of another size keeps in the prints that were found to be whole as they landed.

The proofs are about what the code in site/src/rules works out. It's only tested that the page gives that code the right things, and paints its answers. So the pointer, the keys, the buttons, Undo, the layout and the speed of the page are only tested. The proofs say which foot lands, and bound when, but they don't say where, since that takes sines and cosines. Nor do they say how soon the next stride begins, or that a replay moves on at all. Of the sound, only the switch and which steps start one are tested, and nobody has listened to it.

Each subject below says exactly which of its rules are proved. These commands check them, and build the site:

    stet prove             # proves the claims
    stet test --scripts    # runs the tests, in about 20 minutes, with Chromium and Python
    stet release           # writes the site to site/dist

`stet prove` lists `followed` as assumed to return. That's one tick of a trail, and a whole trail is proved to return.

## The rules and limits

A route has the hand's position every 0.02 seconds, which is a *tick*. A *reading* is the hand's speed over the last 0.1 seconds of its route. Speeds are in units a second, where a *unit* is about a pixel on a laptop, and is smaller on a phone. The *field* is all the trails on the snow.

### The gaits

L and R are left and right, F and B are front and back, and feet that are joined by + land together. The proofs take this table as given, and the tests check it.

| | Shuffle | Walk | Trot | Gallop |
|-|-|-|-|-|
| Starts at | a stop | 20 | 240 | 580 |
| Lasts down to | | 10 | 190 | 460 |
| Stride, for a person or a dog | 70 to 120 | 90 to 120 | 130 to 175 | 195 to 300 |
| Person (walk, jog, sprint) | L, R | L, R | L, R | L, R |
| Dog | LB, LF, RB, RF | LB, LF, RB, RF | LB+RF, RB+LF | LB, RB, RF, LF |
| Horse | LB, LF, RB, RF | LB, LF, RB, RF | LB+RF, RB+LF | LB, RB, LF, RF |
| Hare (hop, lope, bound) | LF, RF, LB+RB | LF, RF, LB+RB | LF, RF, LB, RB | LF, RF, LB, RB |

A stride grows evenly with the speed, from where its gait starts to where the next one does. A shuffle's goes on growing to 580, and a gallop's to 1,400. A hare's is 5% longer, and a horse's 40%.

The animal runs about 0.4 seconds behind the hand. So when it reaches a stretch of ground, it's known whether the hand kept up its speed there, and the gait, the stride and the powder all belong to that ground. The strip's needle doesn't wait for it.

Proved:

- Within a gait, the feet land in that gait's order, and a stride uses each foot once. Every trail finishes, without a panic, and with a completed stride.
- The animal heads for every point of the route in turn, and ends within a unit of the last, unless its trail has been shortened.
- Within a gait, going faster never shortens the stride. A trot's or a gallop's stride is longer than any slower gait's. At galloping speed, any gait's is longer than a walk's at walking speed.
- A print's speed is the reading for the tick that it lands in, or is raised to 580. It gets no powder below trotting speed, and always gets some at galloping speed.
- The strip names the gait of the last print to land. Until one has, it names the first print's.

Only tested:

- At a steady speed in a straight line, each foot's prints are the table's stride apart, to within 6 units. As the speed varies they keep to the gait's range, give or take the shift in where that foot lands. On a curve, they're near the animal.
- Each foot lands on its own side, and each gait has its rhythm.
- A print's speed is raised only for an animal that's racing to catch up. The animal keeps within half a second of the hand.
- A route makes the prints that it always has. One route through every gait is compared, for each animal.

The animal cuts a fast curve. A circle that's drawn twice a second comes out about 10% smaller, and at four times 30%.

### Changing gait

These rules are for any trail but a flick, which is the next subject.

Proved:

- **The gait changes only after a completed stride, and when every reading of the latest 0.3 seconds calls for it.** The new gait is the one that they agree on. Its first print lands within those 0.3 seconds, or in the tick before.
- Any two changes are at least 0.3 seconds apart in the readings, and 0.28 on the snow.
- If the readings call for another gait as a stride begins, the stride is in that gait, unless the last change was less than 0.3 seconds ago or this one is put off.
- Only a change to a walk or a trot is put off, and only while the hand is going at 900 or more, or has read as still for 0.2 seconds. After 0.6 seconds, the next stride puts it off no longer.
- One burst or lull of up to 0.2 seconds never changes the gait, however violent it is, so long as the ticks around it are within the gait's limits. Rounding can push a tick over a limit, so this doesn't cover a hand that's near one, such as a walk at over 200 or under 50.

Only tested:

- A trail begins in the gait that the 0.3 seconds of readings at its first print call for, or at a walk if they don't agree.
- A sudden dash or stop skips the gaits between.
- A burst that's too brief to change the gait still leaves longer strides than a slow walk.
- A sweep of 1,000 units in 0.7 to 1.5 seconds is galloped for more than half of its length, from a rest or in the middle of a trail. None of its shuffle prints is more than 250 units from where the hand rested.
- A pause is a gait of its own, so an animal that's stopped in the middle of a stride first finishes it on the spot. A still hand gets a shuffle within 0.9 seconds. One that trembles by up to 5 units, and creeps by up to 5 a second, gets one within 1.5. A hand that keeps going straight at 20 or more never does, and lifting the hand isn't a pause.

Limits:

- The briefest burst or stop that can change the gait is 0.22 seconds of the route, unless the hand is all but at a limit already: 0.1 seconds can tip a walk at 239 into a trot. From a pointer that reports 60 times a second or more, a hard burst of 0.2 seconds can do it, and in the tests one of 0.16 never does. A slower pointer spreads a burst out further.
- A speed that lasts only just 0.3 seconds can be over before the stride is, and then the gait doesn't change. A pause of 0.4 seconds leaves no shuffle, and one of 0.5 does about one time in five.
- Jerks that come every 0.1 seconds count as a steady speed. A wide shake counts as speed too, so one that swells and fades may change the gait each time. A hand that shakes on the spot by 8 units or more may count as moving, and by 20 may trot.
- A hand that crawls at just over 10 may leave a shuffle, and so may a slow one as it doubles back.

### Flicks

A *flick* is a pointer's stroke that's lifted less than 0.3 seconds after the press, and whose route averages 580 or more over that time. The time counts even if the hand is still for some of it. A flick is too brief for any speed to be sustained, so its gait doesn't come from the readings.

- It's proved that a route that's marked as a flick is galloped from its first print to its last, even once it has been shortened.
- It's only tested that just the right strokes are marked, and that any other makes the prints that its points alone do. So a hand that rests for a second, goes 1,000 units in 0.25 and is lifted leaves no gallop.
- A route is stored with its mark, and one that was stored without it is no flick.

### Drawing

It's proved that the prints that appeared while drawing are exactly the first prints of the finished trail. How a pointer or the keys make a route is only tested:

- The route trails the pointer by 5 units, which hides a tremble, so the animal ends within 7 of where it was lifted. A hand that has gone less than 3 units in 0.3 seconds is at rest, and has to get 12 away to move the route again.
- The first touch takes the stroke, even if it's a palm. Only a mouse's main button draws.
- An arrow key takes effect at the nearest tick to when it was pressed or let go, and does nothing with Alt, Ctrl or Meta. The keys don't choose where a trail starts, or hold a steady pace.
- The keys' stroke lasts until 2.5 seconds after they're let go. Picking an animal or pressing the snow finishes it sooner.
- Any stroke ends at Escape or Save, when its touch is interrupted, or when the window is left.
- A stroke also ends after two minutes, and the hand starts no second one, which could open in another gait with no change of speed. The trail is kept whole, and a notice says once, for ten seconds, "That was a long way! Let go, and start a new trail." Only three seconds of a pause are kept, or count toward the two minutes.
- **A busy page records the same route as an idle one.** For a pointer, that takes a browser that hands over the reports that it merged, which Chromium does for a page that's served by HTTPS or locally. For the keys, it takes one that hands over a key's event before any frame that's more than 0.04 seconds later, as Chromium does.
- After a frame that takes over 0.1 seconds, a pointer's pause doesn't show until the page has run smoothly for 0.2 seconds, or the hand moves or is lifted. It leaves the same prints.

### Replays

**Replay** and **Slow-mo** make the trails again, one after another, with a sign at each change of gait. **Back** and **Next** go a *footfall* at a time, which is the prints of a trail that land together. So do the left and right arrow keys, which repeat when held. While a replay is paused, its newest footfall is ringed.

Proved:

- A replay shows just the prints whose time has come, however that moment was reached, and leaves a trail only when they all have. The finished field shows every print.
- Next adds one footfall and nothing else, and has nowhere to go only when every print shows. Back takes away just the newest footfall, and has nowhere to go only on empty snow.
- After a Next, Back gives the same prints as before. If the replay was at a footfall, it gives the very same moment.

Only tested:

- The footfalls are the strip's groups of feet. The slider's ends are every print and empty snow, which the proofs about Back rely on.
- A moment looks the same however it's reached, with its scarf, powder, firs, rings, numbers and signs. Chromium shades the prints' edges by how many it paints in one frame, so the comparison allows 10 levels in 255.
- Steering a replay never changes a trail, the stored field, or what Undo and Redo will do.
- Back and Next pause at the moment that a footfall lands, with the scarf where it was then. A ringed print shows through the scarf and the powder. Only Next sounds its footfall.
- **Pause**, or taking hold of the slider, pauses a replay. **Play** goes on at the same rate, and the other rate's tool plays on at that.
- A replay ends when it has played to the end. Paused or not, it also ends at Stop, Escape, End here, Undo, Redo, Fresh snow, a press on the snow and another tab's change. Save leaves it where it is. No arrow key draws during one, and up and down do nothing.
- On a full field with Clues on, a step shows within a quarter of a second, and a jump of the slider takes no longer than opening the page. That's tested for up to 14,000 prints, with no GPU.

### End here

**End here** shortens the ringed trail, so that it ends with the stride that the ringed footfall is in. Up to three prints after the ringed ones may stay. It has no shortcut.

Proved:

- **It keeps every print of the trail that shows, and the rest of the stride that's under way, exactly as they were.** The strides after that go. No other trail's route changes, and nor does their order.
- A trail can be ended just when one of its prints shows, and it has another stride after the one that's under way.
- The shorter trail has the same animal and cameras, and ends less than a tick after its last print lands.

Only tested:

- The button is disabled unless the replay is paused, and the ringed trail can be ended.
- The shorter trail is then the trail, and can be shortened again. It's the same on the screen, in the strip, in the saved picture, in another tab and after a reload, with its numbers, powder and signs. The scarf and the needle stop at its new end, and a replay moves on once the powder has settled.
- The part that went takes up no room on the screen, and none in the field, apart from the 0.3 seconds of readings that chose the last prints' gait.
- No drawing gets smaller. In a window that it wasn't drawn in, one may grow into the freed room. A trail whose window changed as it was drawn still backs off by itself, even if it now ends before the change, and stays as small as it was in the last of its windows.
- If another tab has moved the trail, and this tab hasn't heard of that yet, the press only ends the replay.

### Clues and signs

**Clues** gives each print its number, and every trail its signs, on the screen and in the saved picture. It's off at first, and is remembered.

It's proved that every number belongs to a print that shows, and has that print's gait and its footfall's place in the stride, which is the strip's number for that foot. The rest is only tested:

- A number is in its gait's color. It stands beside its print, at the first of twelve places around it that's free, and off every other print if it can. No two numbers overlap, and none hides a print that has a number.
- The later print chooses first, so an earlier one goes without only if later ones have left it no room, or have put a number on it. At a steady pace in a straight line, every print has its number. Numbers don't shrink with a trail, so they can crowd small prints.
- A sign stays whole on the snow. Its place is 60 units to one side of where its gait begins, moved in from the edge if need be.
- A sign moves up to 80 pixels from its place, in steps of 8, to keep off the prints that show, the numbers, the earlier signs and the demo's invitation. If there's no such room, it covers the invitation first, then prints, then numbers, and another sign last. So a sign or a number may shift as a new print lands.
- Switching Clues never changes a trail, the stored field, or what Undo and Redo will do.

### Undo and Redo

These rules are only tested.

- **Undo** (Ctrl+Z) takes back a trail, an End here or a fall of **Fresh snow**, one for each press, for up to 100 steps. **Redo** (Ctrl+Shift+Z or Ctrl+Y) reverses the latest Undo that hasn't been reversed yet. Each gives back the very same field, on the screen and in storage. A held key is one press.
- Undo's steps aren't stored, so it starts over after a reload, or when another tab changes the field.
- Those two leave nothing to redo, and nor does a new trail, End here or Fresh snow. Redo is disabled then, and while a stroke is being drawn, and its keys do nothing.

### The stored field

The trails stay in this browser for the next visit, and its tabs share one field. The field holds about ten minutes of drawing.

Proved:

- A stored field reads back as it was, and is never taken for a damaged one.
- Adding a trail keeps all the others while there's room. Otherwise it drops the oldest, and no more than it has to. The room that a trail takes up is taken as given.

Only tested:

- A full field says that snow has covered its oldest prints, and Undo brings them back.
- **Damage to one stored trail costs no other.** Every trail that can still be read shows, in its order, with the notice "Some of your old tracks couldn't be read." If none can, the snow is fresh, and no demo plays. The notice comes at each visit until the field is next changed. The latest damaged text is kept under `field.unread`, if the browser has room.

Each route is checked as it's read. It's unreadable if it's empty, is to end after no strides, is longer than two minutes, or is more than 20,000 units across or down from the middle, or if one of its cameras has a size or a zoom that isn't above 0 and at most a million.

Limits:

- Damage that leaves a readable trail, such as one changed digit, isn't noticed.
- The notice that storage has failed can cover a control, or bring a scroll bar, until it's dismissed. Then it doesn't return. Another tab's change drops a trail that wasn't stored.
- A browser that's killed may lose its last minute.

### Trails in other windows

Each trail is seen through a *camera*, which is the snow's size and a zoom, and is stored with the cameras that it was drawn with. A camera *backs off*, or zooms out, to fit a trail into another window. The trails that were drawn with one camera are a *drawing*.

Proved, for snow of at least 40 pixels each way, and for sizes, places and zooms of up to a million:

- A camera keeps in the route, as far as the animal runs it, and every print that was whole as it landed, with 17 pixels to spare. On snow that's at least as wide and as tall as when the trail was drawn, it may instead just show all that showed then.
- If its camera didn't change while a trail was drawn, snow of that size shows it at that very zoom, whatever else is there. The exception is a stored zoom that's closer than fresh snow's.
- The trails of a drawing get the same zoom on any snow, so it keeps its shape.
- A camera backs off only until a box around one of the drawing's trails fits, with less than 18 pixels to spare, or to a camera that the trail was drawn with. That trail may be one that a full field has just dropped.
- **Drawing a trail changes no other trail's zoom in that window,** even if the oldest are dropped. What's drawn in front of a camera never makes it back off.

Only tested:

- The proofs take a print to be two discs, for its heel and its toe. Those match the painted print, and 17 pixels take in its rim at a corner. Finding which camera a print landed in front of, and whether it was whole there, is only tested too.
- **Turning or resizing the window never cuts or hides a print that was drawn whole,** even at the snow's rounded corners. A print counts as whole if its sole was, and its crumbs of powder don't count. A drawing backs off only as far as its own routes and whole prints need, with 20 pixels to spare at most.
- **What's already on the snow never changes a new stroke's gaits or the size of its prints,** whether a pointer or the keys draw it.
- Where the trails show depends only on the window and the trails. So they hold still through a replay and a reload, and turning back puts every print where it was. Each trail's scarf, powder, rings, numbers and signs go with it. Undo can let a drawing grow, by taking away the trail that it had backed off for.
- The one exception is that dropped trails keep their room, until the window changes, the page is reloaded or another tab changes the field. Meanwhile their drawing may have more than 20 pixels to spare.
- A stroke during which the window changes goes on as it would on fresh snow. Its camera backs off to keep in what it has made so far, so from then on its prints may be smaller, and the same hand may make a faster gait. It always backs off by itself, and shrinks no other trail. Each print is judged by the camera that it lands in front of, or by the one that the hand was lifted in front of.
- A trail that was stored without cameras shows all of its prints whole, even those that the edge cut as it was drawn. Such trails back off together, and shrink no other.
- A trail that was stored with a camera that had backed off stays that small in its own window, and backs off only with others from that very camera. One that was stored at full size is part of its window's drawing, with any that are added there later.

Drawings from different sizes of window may shift against each other, even if those differ by one pixel. A later print can then come to lie on an earlier one, as wherever trails cross.

### The screen

These rules are only tested.

- Every print is painted as it's drawn, and again after a replay. One that's drawn along the snow's edge may be cut by it.
- A fir fades at once, and loses its shadow, while a print that shows is under it or within 24 units of its boughs' reach. It comes back when none is, and the other firs stay.
- **The screen shows the same field as a reload would,** apart from the room that dropped trails keep, and a trail that storage failed to take.
- If the browser's graphics are reset, the snow is blank until the browser recovers, and then everything is painted again within two seconds. A stroke, a replay, Undo and Redo carry on. The most crowded fields take as long as opening the page does: with no GPU, 8,000 prints took 1.5 seconds, and 14,000 took 2 to 2.6.
- **In any window from 320 by 320 up, every animal, tool, replay control and gait's count shows whole,** off the snow and off the others. Each button is at least 24 pixels each way, nothing scrolls, and the snow keeps at least a third of the height. In a small window the title is left to screen readers, and a long count shrinks to fit. Smaller windows may scroll, and so may ones whose text has been enlarged. About 2,000 windows are tried, in the fonts of the machine that runs the tests.
- A replay's controls never cover the snow or move it. The strip closes up to make room for them, and on a phone that's held sideways, the gait's name moves up beside the slider.
- In a contrast theme, the lit foot and whatever is pressed take the theme's highlight, and the snow and the rings keep their own colors. Those marks and the needle stand out by 3 to 1 in Chromium's emulated themes.
- The strip counts the prints of the animal that it names. While nothing is moving, pressing a gait there shows its order.
- **Sound** turns the crunch of the steps on and off.

### The saved picture

**Save** downloads the finished field as a picture.

- It's proved that its frame takes in every print, with 20 units all round. That holds for sizes, places and zooms of up to a million, and a zoom of at least a millionth.
- It's only tested that it has every print, number and sign whole, even those that the snow's edge cuts. It arranges the trails as the screen does, backs them all off alike and no further than it has to, and leaves out any fir that's in the way. How it looks was checked by eye.

## The code

A stroke goes from `pointer` or `arrow_keys` to `state/`, which has `rules/` work out its prints. Then `layers` has `paint/` put them on the canvases. All of those are in site/src.

| In site/src | What it does |
|-|-|
| **rules/** | These have no vars or views, and hold all the claims. The longer proofs' lemmas are in rules/proofs/. |
| `stroke`, `route`, `rein` | Record a pointer, or the rein that the keys steer, as a route. |
| `runner`, `hand`, `stepper`, `stride` | Run an animal along a route, read the hand's speed, pick each foot and gait, and say where it lands. `gaits` has the table, and `bursts` the proofs about brief bursts. |
| `trail`, `print`, `path`, `field` | Hold what a runner leaves, shorten it, and keep the routes. |
| `playback`, `steering`, `reading` | Say what shows at a moment, find the footfalls, and say what the strip and the signs read. |
| `sight`, `camera`, `arrangement`, `framing` | Find what has to stay in sight, fit it to the screen, group the drawings, and frame the picture. |
| `labels`, `board` | Find room for the numbers and signs. |
| **state/** | These have the page's vars. |
| `scene` | Says what's on the snow now, and what gives way to what. |
| `drawing`, `demo`, `replay`, `frames` | Hold the three things that can move, each with its own time, and the clock that moves them. |
| `kept_field`, `damage`, `notices` | Store the field with Undo, deal with damage, and tell the child. |
| `stepping`, `clues` | Steer a replay, and choose the signs. |
| `screen`, `cameras` | Measure the snow, and find each trail's camera. |
| **paint/** | These draw on canvases. There are no image files for the prints: `soles` describes each foot, and `relief` presses it into the snow and lights it. |
| **At the top** | `app` is the page, and the other views are beside it, with `sound`. `graphics` watches for a reset of the canvases. |

Each view has its own style sheet. Everything that depends on the window's size is in site/layout.css, which lists the layouts. Stored trails depend on the snow's size, so that must stay the same in every window. A route's cameras are stored under the name `views`.

A .tests file is named for its module or its subject, and shares helpers.tests. The controls' fit is in layout.tests, and the tests of changing the window are in resizing/. outlines.tests, the tests' plain models and the spec functions stand apart from the code that they check, so don't merge them with it. The scripts in test/ drive the built page in Chromium, for what a page test can't do, and share chromium.py.

The page uses Stet's look, icons, toasts, shortcuts and extra/undo. It leaves out extra/gestures and extra/zoomable, since they turn a drag into panning, and here a drag is the drawing. The replay's slider is the browser's own, since widgets/range_slider has two thumbs.
