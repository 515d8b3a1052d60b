# Footprints at Your Pace

Pick a person, a dog, a hare or a horse, and draw a path across fresh snow. Your stroke becomes its tracks. Go slowly and it walks. Go faster and it trots, and then gallops in a spray of powder. A quick flick gallops all the way. Stop, and it shuffles on the spot. The animal is invisible, apart from its scarf.

- **Draw** with a mouse, a finger or a pen. The arrow keys work too: hold one to gather speed, and press Escape or wait a moment to finish. Picking an animal, saving or pressing the snow finishes it too.
- **The strip under the snow** names the gait, lights up each foot as it lands, and counts that animal's prints. While nothing is moving, press a gait to see its order.
- **Replay** and **Slow-mo** make the trails again, one after another, with a sign at each change of gait.
- **Back**, **Pause** (or **Play**), **Next** and a slider steer a replay, from under the snow. Back and Next go a *footfall* at a time, which is one print, or the prints that land together. So do the left and right arrow keys, which repeat when held. While it's paused, the newest footfall is ringed.
- **End here**, in a paused replay, ends the ringed trail with the stride that the ringed footfall is in. A trail always finishes with a completed stride, so up to three prints after the ringed ones may stay. Its later prints go, and every other trail stays.
- **Clues** gives each print its number in the stride, as the strip does, and every trail its signs: on the screen and in the saved picture. It's off at first, and is remembered.
- **Save** downloads the finished field as a picture. The trails also stay in this browser for your next visit, and damage to one costs no other.
- **Undo** (Ctrl+Z) takes back a trail, an End here, or a fall of **Fresh snow**, one for each press, and goes back 100 steps. **Redo** (Ctrl+Shift+Z or Ctrl+Y) reverses the latest Undo that hasn't been reversed yet. A held key is one press, and either tool ends a replay.
- **Sound** turns the crunch of the steps on and off.

It's written in Stet, whose pages are experimental. It has been tried only in Chromium, and needs Node 22.15 or later to build.

    stet run --watch    # serves it at http://127.0.0.1:8080
    stet prove          # proves the claims
    stet test           # runs the tests, which need Chromium. --scripts needs Python too
    stet release        # writes the site to site/dist

## The gaits

L and R are left and right, F and B are front and back, and feet that are joined by + land together. Speeds are in units a second, where a unit is about a pixel on a laptop, and smaller on a phone.

| | Shuffle | Walk | Trot | Gallop |
|-|-|-|-|-|
| Starts at | a stop | 20 | 240 | 580 |
| Lasts down to | | 10 | 190 | 460 |
| Stride, for a person or a dog | 70 to 120 | 90 to 120 | 130 to 175 | 195 to 300 |
| Person (walk, jog, sprint) | L, R | L, R | L, R | L, R |
| Dog | LB, LF, RB, RF | LB, LF, RB, RF | LB+RF, RB+LF | LB, RB, RF, LF |
| Horse | LB, LF, RB, RF | LB, LF, RB, RF | LB+RF, RB+LF | LB, RB, LF, RF |
| Hare (hop, lope, bound) | LF, RF, LB+RB | LF, RF, LB+RB | LF, RF, LB, RB | LF, RF, LB, RB |

A stride grows evenly with the speed, from where its gait starts to where the next one does. A shuffle's goes on growing to 580, and a gallop's to 1,400. A hare's is 5% longer, and a horse's 40%.

The animal runs about 0.4 seconds behind the hand, and ends where the hand did. So by the time that it reaches a stretch of ground, it's known whether the hand kept up its speed there, and the gait, the stride and the powder all belong to that ground. The meter's needle doesn't wait for it.

## The rules that it keeps

The hand's position is recorded every 0.02 seconds, which is a *tick*, and those points are its *route*. A *reading* is its speed over the last 0.1 seconds of the route. A *flick* is a stroke that's lifted less than 0.3 seconds after the press, and whose route averages 580 or more over that time.

### Proved

These hold for every animal and every route. They're about what the code in `site/src/rules` works out. That the page gives that code the right things, and paints its answers, is only tested.

**The gaits** (`stepper`, `hand`, `trail`, `bursts` and `reading`)

- Within a gait, the feet land in that gait's order, and a stride uses each foot once.
- A route that's marked as a flick is galloped from its first print to its last, even if End here has shortened it. That the right strokes are marked is only tested. A flick needs no sustained speed to set out at a gallop, so the rules below don't count that as a change of gait.
- The gait changes only after a completed stride. Every reading of the latest 0.3 seconds has to call for the change, and the new gait is the one that they agree on. Its first print lands within those 0.3 seconds, or in the tick before.
- One burst or lull of up to 0.2 seconds never changes the gait, however violent it is, so long as all the ticks around it are within the gait's limits. Rounding can push a tick over a limit, so this doesn't cover a hand that's near one, such as a walk at over 200 or under 50.
- Any two changes of gait are at least 0.3 seconds apart in the readings, and 0.28 on the snow.
- The strip names the gait of the last print to land. Until one has, it names the first print's.
- In any trail but a flick, the gait does follow the hand. If the latest 0.3 seconds of readings call for another gait as a stride begins, the stride is in that gait, unless the last change was less than 0.3 seconds ago or this one is put off.
- Only a change to a walk or a trot is put off, and only while the hand is going at 900 or more, or has read as still for 0.2 seconds. After 0.6 seconds, the next stride puts it off no longer.

**The trail** (`trail`, `stroke` and `stride`)

- A trail always finishes, without a panic, and with a completed stride, even if End here has shortened it.
- Unless it has been shortened, the animal heads for every point of the route in turn, and ends within a unit of the last.
- Lifting the hand never moves or takes back a print. Those that appeared while drawing are exactly the first prints of the finished trail.
- A print's speed, which sets its powder, is the reading for the tick that it lands in, or is raised to 580. That it's raised only for an animal that's racing to catch up is only tested.
- A print gets no powder below trotting speed, and always gets some at galloping speed.
- Within a gait, going faster never shortens the stride. A trot's or a gallop's stride is longer than any slower gait's. At galloping speed, any gait's is longer than a walk's at walking speed. That the prints land a stride apart is only tested.

**Keeping, replaying and saving** (`field`, `playback` and `framing`)

- Adding a trail keeps all the others while there's room. Otherwise it drops the oldest, and no more than it has to.
- A stored field reads back as it was, and is never taken for a damaged one.
- A replay shows just the prints whose time has come, however that moment was reached, and leaves a trail only when they all have. The finished field shows every print.
- The saved picture's frame takes in every print, with 20 units all round. That it backs every trail off alike, and no further than it has to, is only tested.

**The views** (`camera`, `sight` and `arrangement`)

Each trail is seen through a *view*, which is the snow's size and a zoom. A view *backs off*, or zooms out, to fit a trail into a window that it wasn't drawn in.

- A view keeps in the route, as far as the animal runs it, and every print that was whole as it landed, with 17 pixels to spare. On snow that's at least as wide and as tall as when the trail was drawn, it may instead just show all that showed then. If a trail was stored without its views, all of its prints count as whole.
- If the view didn't change while a trail was drawn, snow of that size shows the trail at that very zoom, whatever else is there. The exception is a stored zoom that's closer than fresh snow's.
- Trails that were drawn in the same view get the same zoom, on any snow.
- A view backs off only until a box around the trail fits, with less than 18 pixels to spare, or to a view that the trail was drawn in. The box may be that of another trail from the same view, even one that has just been snowed over. That the boxes are no larger than they need be is only tested.
- Drawing a trail changes no other trail's zoom in that window, even if the oldest are snowed over. What's drawn in a view never makes that view back off.
- These proofs take a print to be two discs, for its heel and its toe. It's only tested that those match the painted print, and that 17 pixels take in its rim at a corner. So is finding which view a print landed in, and whether it was whole there.

**Stepping and Clues** (`steering`, `labels` and `reading`)

- Next adds one footfall and nothing else, and has nowhere to go only when every print shows. Back takes away just the newest footfall, and has nowhere to go only on empty snow.
- After a Next, Back gives the same prints as before. If the replay was at a footfall, it gives the very same moment.
- Here a footfall is the prints of a trail that land at the same time. It's only tested that those are the strip's groups, and that a replay starts on empty snow, which the proofs about Back rely on.
- Every number belongs to a print that shows. It has that print's gait, and its footfall's place in the stride, which is the strip's number for that foot. Which prints get one, and where it stands, are only tested.

**End here** (`steering`, `trail` and `field`)

- It keeps every print of the trail that shows, and the rest of the stride that's under way, exactly as they were. The strides after that go.
- A trail can be ended just when one of its prints shows, and it has another stride after the one that's under way.
- The shorter trail has the same animal and views, and ends less than a tick after its last print lands.
- No other trail's route changes, and nor does their order.
- It's only tested that Undo gives back the very same field, that the scarf and the needle stop at the new end, that the part that went frees its room, and that no drawing shrinks.

### Where the proofs stop

They begin at the route, so nothing is proved about how the pointer or the arrow keys make one. They say which foot lands, and bound when, but not where: that takes sines and cosines. Nor do they say how soon the next stride begins, or that a replay moves on at all. The table's speeds and orders are taken as given, and so is the room that a trail takes up in the field.

The views and the saved picture's frame are proved for sizes, places and zooms of up to a million. The views also need snow of at least 40 pixels each way, and the frame a zoom of at least a millionth.

`stet prove` lists `followed` as assumed to return. That's one tick of a trail, and a whole trail is proved to.

### Only tested

- That the speeds and orders are those in the table above.
- That a route makes the prints that it always has. One route through every gait is compared, for each animal.
- Turning the pointer's events into a route. The route trails the pointer by 5 units, which hides a tremble, so the animal ends within 7 of where the pointer was lifted. A hand that has gone less than 3 units in 0.3 seconds is at rest, and has to get 12 away to move the route again.
- That a busy page records the same route from a pointer as an idle one. That takes a browser that hands over the reports that it merged, which Chromium does for a page that's served by HTTPS or locally. A finger's flick, walk, trot and gallop are tried among 115 trails, with the processor slowed four times.
- That the same keys, held for the same time, make the same route however busy the page is. Random keys are tried at 1 to 20 frames a second, and a held one among 115 trails with the processor slowed four times. That takes a browser that hands over a key's event before any frame that's more than 0.04 seconds later, as Chromium does.
- The distance between the prints. At a steady speed in a straight line, each foot's are the table's stride apart, to within 6 units, for every animal and in any direction. As the speed varies they keep to the gait's range, give or take the shift in where that foot lands. On a curve, it's only tested that they're near the animal.
- Which side each foot lands on, and each gait's rhythm.
- The shuffle at a pause. A still hand gets one within 0.9 seconds. One that trembles by up to 5 units, and creeps by up to 5 a second, gets one within 1.5. A hand that keeps going in a straight line at 20 or more never does, and one that crawls at just over 10 may.
- That a dash is mostly galloped. A sweep of 1,000 units in 0.7 to 1.5 seconds is galloped for more than half of its length, by every animal, from a rest or in the middle of a trail. None of its shuffle prints is more than 250 units from where the hand rested.
- That just the strokes that are brief and fast enough count as flicks, and that any other makes the prints that its points alone do. Random strokes of up to 0.8 seconds are tried.
- That a burst too brief to change the gait still leaves longer strides on the snow than a slow walk.
- That the animal keeps within half a second of the hand, even in a flick across the screen.
- That every print is painted: as it's drawn, after a replay, and in the saved picture. The tests decode the PNG and look for each one, at the screen's edge, under a fir and on a phone too. How the picture looks was checked by eye.
- That a finger or the keys make the same gaits and prints as on fresh snow, after turns of a phone and beside trails that were stored small. That each trail's scarf, rings, numbers and signs go with it, and that the saved picture arranges the trails as the screen does.
- That no window cuts a print that was drawn whole, and that turning back puts it where it was. Random visits draw at the edges and in the corners, and change the window between strokes and during them. Each print's painted outline is held against the snow's rounded edge.
- That no fir hides a print on the screen: while it's drawn, in a replay and afterward, in each corner that has one, and on several sizes of screen.
- That damage to one stored trail costs no other, whatever is put in place of any part of its text, and wherever the field is cut off. Damage that leaves a readable trail, such as one changed digit, isn't noticed.
- That Undo and then Redo gives back the very same field, on the screen and in storage. Random runs of them, with drawing, reloads and another tab, are compared with a plain list.
- That a shortened trail is the same on the screen, in the strip, in the saved picture, in another tab and after a reload, with its numbers, powder and signs. Random visits shorten trails between changes of window, and on a full field every pixel of the prints is compared.
- That a moment of a replay looks the same however it's reached: prints, scarf, powder, firs, rings, numbers and signs. Chromium shades a few pixels at the prints' edges differently, by how many prints it paints in one frame, so the comparison allows 10 levels in 255.
- That the slider's ends are empty snow and every print, and that steering and Clues leave the stored field, Undo and Redo alone.
- That no two numbers overlap, that none is left out where there's room, and where the signs go. Wandering trails are compared with a plain search. At a steady pace in a straight line every print has its number, for each animal, on a laptop and a phone.
- That the saved picture has the numbers and signs, whole. With Clues off it was compared once, byte for byte, with the picture from before there were Clues.
- How quickly a full field is steered, with Clues on, for up to 14,000 prints. A step takes 0.05 to 0.1 seconds with no GPU. With 54,000 prints, tried by hand, it took up to 0.17.
- That every canvas is as a reload would have it after the browser's graphics are reset, whatever was going on. The tests crash Chromium's graphics process.
- That the controls fit. About 2,000 windows are tried, on each side of every size where the layout changes, with the longest names and a count of five digits. That's in the fonts of the machine that runs the tests.
- That the rings, the needle, the lit foot and each pressed button stand out by 3 to 1 in Chromium's emulated contrast themes, light and dark.
- What else the page paints and says, its buttons and keys, a second finger, an interrupted stroke, one that reaches two minutes, two tabs at once, and full or damaged storage.

Of the sound, only the switch and which steps start one are tested, and nobody has listened to it.

### Checked as it runs

A stored route counts as unreadable if it's empty, is to end after no strides, is longer than two minutes, or is more than 20,000 units across or down from the middle, or if one of its views has a size or a zoom that isn't above 0 and at most a million.

## Other rules and limits

- "Sustained" means 0.3 seconds of readings, and those are averages, so the hand itself can be briefer. **The briefest burst or stop that can change the gait is 0.22 seconds of the route,** unless the hand is all but at a limit already: 0.1 seconds can tip a walk at 239 into a trot. A hard burst needn't fill its first and last ticks: from a pointer that reports 60 times a second or more, one of 0.2 seconds can do it, and in the tests one of 0.16 never does. A slower pointer spreads a burst out further. Jerks that come every 0.1 seconds count as a steady speed. Two changes may be 0.28 seconds apart on the snow.
- A pause is a gait of its own, the shuffle, so it waits for a completed stride too. An animal that's stopped in the middle of one finishes it on the spot. So a pause needs up to 0.9 seconds to shuffle: one of 0.4 doesn't, and one of 0.5 does about one time in five.
- After a frame that takes over 0.1 seconds, a pointer's reports may be late. So a pause doesn't show until the page has run smoothly for 0.2 seconds, or the hand moves or is lifted. It leaves the same prints.
- A hand that shakes on the spot by 8 units or more may count as moving, and by 20 may trot. A resting hand has 12 units of slack.
- A wide shake counts as speed, so one that swells and fades may change the gait each time.
- A slow hand that doubles back may leave a shuffle at the turn.
- The first touch takes the stroke, even if it's a palm.
- The animal cuts a fast curve. A circle that's drawn twice a second comes out about 10% smaller, and at four times 30%.
- The keys don't choose where a trail starts, or hold a steady pace, since a held key always gathers speed. A key takes effect at the nearest tick to when it was pressed or let go.
- **A brief burst in a longer stroke changes no gait, even after a rest.** So a hand that rests for a second, goes 1,000 units in 0.25 and is lifted leaves no gallop. The 0.3 seconds of a flick run from the press to the lift, even if the hand is still for some of them. A route is stored with whether it was a flick, and one that was stored without that is no flick.
- A flick begins at a gallop. Any other trail begins in the gait that the 0.3 seconds of readings at its first print call for, or at a walk if they don't agree. Lifting the hand isn't a pause.
- A sudden dash or stop skips the gaits between. A change to a walk or a trot is put off while the hand is already going at 900 or more, or has been still for 0.2 seconds, since it would hold off the gallop or the shuffle. After 0.6 seconds it's put off no longer.
- A speed that lasts only just 0.3 seconds can be over before the stride is, and then the gait doesn't change.
- A stroke ends when the window is left, or after two minutes, since a second trail could open in another gait with no change of speed. At two minutes the trail is kept whole, and a notice says once, for ten seconds, "That was a long way! Let go, and start a new trail." Only three seconds of a pause are kept, or count toward the two minutes.
- The field holds about ten minutes of drawing. After that the oldest trails are snowed over, with a notice, and Undo brings them back.
- If the stored field is damaged, every trail that can still be read shows, in its order, with the notice "Some of your old tracks couldn't be read." If none can, the snow is fresh, and no demo plays. The notice comes at each visit until the field is next changed. The latest damaged text is kept under `field.unread`, if the browser has room.
- The notice that storage has failed may be in the way until it's dismissed: it can cover a control, or bring a scroll bar. Then it doesn't return. Another tab's change drops a trail that wasn't stored.
- Tabs share one field. Undo's steps aren't stored, so it starts over after a reload, or when another tab changes the field. A browser that's killed may lose its last minute.
- A new trail, End here, Fresh snow, a reload or another tab's change leaves nothing to redo. Redo is disabled then, and while a stroke is being drawn, and its keys do nothing. The arrow keys' stroke lasts until 2.5 seconds after they're let go.
- What a replay shows depends only on the moment, and never on how it was reached. Steering it, or switching Clues, never changes a trail, the stored field, or what Undo and Redo will do.
- Back and Next pause at the moment that a footfall lands. So from between two footfalls, Next and then Back gives the same prints, with the scarf where it was as the last of them landed. A ringed print shows through the scarf and the powder. Only Next sounds its footfall.
- Taking hold of the slider pauses a replay. Play goes on at the same rate, and the other rate's tool plays on at that. Playing to the end ends it, and so do Stop, Escape, End here, Undo, Redo, Fresh snow, a press on the snow and another tab's change, paused or not. Save leaves it where it is. No arrow key draws during one, and up and down do nothing.
- **End here never takes away or alters a print that shows, and takes nothing from another trail. Undo gives back the very same field.** The prints that stay keep their feet, gaits, places, powder and numbers, and the trails keep their order.
- End here is disabled while the replay plays, when nothing is ringed, and when it would take no print away, which is anywhere in a trail's last stride. It has no shortcut.
- If another tab's change has moved the trail, and End here is pressed before this tab hears of that, the press only ends the replay.
- After End here, the shorter trail is the trail, and it can be shortened again. Its animal stops as its last print lands, and its replay moves on once the powder has settled. The part that went takes up no room in a view, and none in the field, apart from the 0.3 seconds of readings that chose the last prints' gait.
- A shortened trail keeps the views that it was drawn in, so End here never makes a drawing smaller. In a window that it wasn't drawn in, its drawing may grow into the freed room. One whose window changed as it was drawn still backs off by itself, even if it now ends before the change, and stays as small as it was in the last of its windows.
- **In any window from 320 by 320 up, every animal, tool, replay control and gait's count shows whole,** off the snow and off the others. Each button is at least 24 pixels each way, nothing scrolls, and the snow keeps at least a third of the height. In a small window the title is left to screen readers, and a long count shrinks to fit. Smaller windows may scroll, and so may ones whose text has been enlarged.
- A replay's controls never cover the snow or move it. The strip closes up to make room for them, and on a phone that's held sideways, the gait's name moves up beside the slider.
- On a full field, a step either way shows within a quarter of a second, and a jump of the slider takes no longer than opening the page.
- A print's number is its footfall's place in the stride, in its gait's color. It stands beside the print, at the first of twelve places around it that's free, and off every other print if it can. No two numbers overlap, and none hides a print that has a number. The later print chooses first, so an earlier one goes without if later ones have left it no room, or have put a number on it.
- A sign stays whole on the snow. Its place is 60 units to one side of where its gait begins, moved in from the edge if need be. **It moves up to 80 pixels from there,** in steps of 8, to keep off the prints that show, the numbers and the earlier signs. In the demo it keeps off the invitation too. If there's no such room, it covers the invitation first, then prints, then numbers, and another sign last. So a sign or a number may shift as a new print lands.
- **What's already on the snow never changes a new stroke's gaits or the size of its prints.** They're what they would be on fresh snow in that window, and so are the arrow keys'.
- In the window that a trail was drawn in, it shows where it was drawn, and as large. In any other, the trails that were drawn at one size back off together, so a drawing keeps its shape. They back off only as far as their own routes and whole prints need, with 20 pixels to spare at most. So trails from different sizes may shift against each other, even if those differ by one pixel.
- Each trail's scarf, powder, rings, numbers and signs go with it.
- **Turning or resizing the window never cuts or hides a print that was drawn whole,** even at the snow's rounded corners. A print counts as whole if its sole was, and the crumbs of powder behind it don't count. Where trails shift against each other, a later print can come to lie on an earlier one, as wherever trails cross. Numbers don't shrink as a trail backs off, so with Clues on they can crowd small prints, by the rule above.
- Where the trails show depends only on the window and the trails, apart from the next rule's exception. So they hold still through a replay, and turning back puts every print where it was. Undo can let a drawing from another window grow, by taking away the trail that it had backed off for.
- **Drawing never moves another trail in that window:** during the stroke, after it, or after a reload. If the stroke snows over old trails, those keep their room, so the rest of their drawing may have more than 20 pixels to spare. It takes that up when the window changes, at a reload, or when another tab changes the field.
- **A stroke during which the window changes is a limit to those rules.** It goes on as it would on fresh snow: its view backs off to keep in what it has made so far, so from then on its prints may be smaller, and the same hand may make a faster gait. It has no one window of its own, so it always backs off by itself, and shrinks no other trail. Each print is judged by the view that it lands in, or by the one that the hand was lifted in.
- Each trail is stored with the views that it was drawn in. **One that was stored without them shows all of its prints whole,** even those that the edge cut as it was drawn. Such trails back off together, and shrink no other.
- A trail that was stored with a view that had backed off stays that small in its own window. It backs off only with others from that very view, so it never shrinks a new trail. One that was stored at full size is part of its window's drawing, with any that are added there later.
- **The screen shows the same field as a reload would,** apart from the room that snowed-over trails keep, and a trail that storage failed to take. If the browser's graphics are reset, the snow is blank until the browser recovers, and then everything is painted again within two seconds. The most crowded fields take as long as opening the page does: with no GPU, 8,000 prints took 1.5 seconds, and 14,000 took 2 to 2.6. A stroke, a replay, Undo and Redo carry on.
- In a contrast theme, the lit foot and whatever is pressed take the theme's highlight. The snow and the rings keep their own colors.
- A fir fades at once, and loses its shadow, while a print that shows is under it or within 24 units of its boughs' reach. It comes back when none is, and the other firs stay.
- A print that's drawn along the screen's edge may be cut by it. The saved picture shows it whole. It arranges the trails as the screen does, backs them all off alike as far as it has to, and leaves out any fir that's in the way.

## The code

Everything is in `site/src`, apart from the scripts in `test/`.

- `rules/` has no vars or views. `route` records the hand, `hand` reads its speed, `trail` leads an animal along the route, or the first strides of it, `stepper` picks each foot and gait, and `stride` says where it lands. `stroke` keeps a route and its trail together while they're drawn. `sight` finds what has to stay in view of a trail, `camera` fits that to the screen, and `arrangement` says which trails share a camera. `steering` finds a replay's footfalls, and `labels` finds room for the numbers and signs. The longer proofs' lemmas are in `rules/proofs/`.
- `paint/` draws on canvases. There are no image files for the prints: `soles` describes each foot, and `relief` presses it into the snow and lights it.
- `scene.stet` has the state, and the files beside it are the views, the keys and the sound.

It uses Stet's look, icons, toasts, shortcuts and extra/undo. It leaves out extra/gestures and extra/zoomable, since they turn a drag into panning, and here a drag is the drawing. The replay's slider is the browser's own, since widgets/range_slider has two thumbs.
