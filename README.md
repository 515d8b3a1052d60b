# Footprints at Your Pace

Pick a person, a dog, a hare or a horse, and draw a path across fresh snow. Your stroke becomes its tracks. Go slowly and it walks. Go faster and it trots, and then gallops in a spray of powder. Stop, and it shuffles on the spot. The animal is invisible, apart from its scarf.

- **Draw** with a mouse, a finger or a pen. The arrow keys work too: hold one to gather speed, and press Escape or wait a moment to finish. Picking an animal, saving or pressing the snow finishes it too.
- **The strip under the snow** names the gait, lights up each foot as it lands, and counts that animal's prints. While nothing is moving, press a gait to see its order.
- **Replay** and **Slow-mo** make the trails again, one after another, with a sign at each change of gait.
- **Back**, **Pause** (or **Play**), **Next** and a slider steer a replay, from under the snow. Back and Next go a *footfall* at a time, which is one print, or the prints that land together. So do the left and right arrow keys, which repeat when held. While it's paused, the newest footfall is ringed.
- **End here**, in a paused replay, ends the ringed trail with the stride that the ringed footfall is in. That trail's later prints go, and every other trail stays.
- **Clues** gives each print its number in the stride, as the strip does, and every trail its signs: on the screen and in the saved picture. It's off at first, and is remembered.
- **Save** downloads the finished field as a picture. The trails also stay in this browser for your next visit, and damage to one costs no other.
- **Undo** (Ctrl+Z) takes back a trail, an End here, or a fall of **Fresh snow**, one for each press. **Redo** (Ctrl+Shift+Z or Ctrl+Y) reverses the latest Undo that hasn't been reversed yet. A held key is one press, and either tool ends a replay.
- **Sound** turns the crunch of the steps on and off.

It's written in Stet, whose pages are experimental. It has been tried only in Chromium, and needs Node 22.15 or later to build.

    stet run --watch    # serves it at http://127.0.0.1:8080
    stet prove          # proves the claims
    stet test           # runs the tests, which need Chromium. --scripts needs Python too
    stet release        # writes the site to site/dist

**A question for the owner:** may End here leave a stride half done? It was asked to end a trail at the ringed footfall, but a trail always finishes with a completed stride, and that rule is kept. So in the middle of a stride, up to three more prints stay. To lose those too, step back to the stride before.

## The gaits

L and R are left and right, F and B are front and back, and feet that are joined by + land together. Speeds are in units a second, where a unit is about a pixel on a laptop, and smaller on a phone.

| | Shuffle | Walk | Trot | Gallop |
|-|-|-|-|-|
| Starts at | a stop | 20 | 240 | 580 |
| Lasts down to | | 10 | 190 | 460 |
| Stride, for a person or a dog | 70 to 120 | 90 to 120 | 130 to 175 | 195 to 300 |
| Person (walk, jog, sprint) | L, R | L, R | L, R | L, R |
| Dog | LB, LF, RB, RF | LB, LF, RB, RF | LB+RF, RB+LF | LB, RB, RF, LF |
| Horse | LB, LF, RB, RF | LB, LF, RB, RF | LB+RF, RB+LF | LB, RB, LF, RF |
| Hare (hop, lope, bound) | LF, RF, LB+RB | LF, RF, LB+RB | LF, RF, LB, RB | LF, RF, LB, RB |

A stride grows evenly with the speed, from where its gait starts to where the next one does. A shuffle's goes on growing to 580, and a gallop's to 1,400. A hare's is 5% longer, and a horse's 40%.

The animal runs about 0.4 seconds behind the hand, and ends where the hand did. So by the time that it reaches a stretch of ground, it's known whether the hand kept up its speed there, and the gait, the stride and the powder all belong to that ground. The meter's needle doesn't wait for it.

## The rules that it keeps

The hand's position is recorded every 0.02 seconds, which is a *tick*, and those points are its *route*. A *reading* is its speed over the last 0.1 seconds of the route.

### Proved

These hold for every animal and every route. The files are in `site/src/rules`.

**The gaits** (`stepper`, `hand`, `trail`, `bursts` and `reading`)

- Within a gait, the feet land in that gait's order, and a stride uses each foot once.
- The gait changes only after a completed stride, only if every one of the latest 0.3 seconds of readings called for a change, and only to the gait that they agree on. The readings are the route's own, and the new gait's first print is timed within those 0.3 seconds, or the tick before.
- If every other tick of the route is within the gait's limits, one burst or lull of up to 0.2 seconds of it never changes the gait, however violent it is. The route is in whole units, so this doesn't cover a hand that's near a limit, such as a walk at over 200 or under 50. A longer burst can change it, as "Other rules and limits" says.
- The gait never flickers. Any two changes are 0.3 seconds of readings apart. A foot may land anywhere within its tick, so on the snow they're at least 0.28 seconds apart.
- The gait that's worked out for the strip is that of the last print to land, or before that of the first.
- The gait does follow the hand. If a stride begins 0.3 seconds or more after the last change, and the latest 0.3 seconds of readings call for another gait, it's in that gait unless the change is put off.
- Only a walk or a trot is put off, and just while the hand is going at 900 or more, or has read as still for 0.2 seconds. If strides in a row put a change off, none does so 0.6 seconds or more after the first.

**The trail** (`trail`, `stroke` and `stride`)

- A trail always finishes, without a panic, and with a completed stride, even if it has been shortened. The animal heads for every point of the route in turn, and in a trail that hasn't been shortened, ends within a unit of the last.
- The prints that are made while drawing are, bit for bit, the first prints of the finished trail, however the pointer's events and the frames fall.
- A print's speed, which sets its powder, is the reading for the tick that it lands in, or is raised to 580. That it's raised only for an animal that's racing to catch up is only tested.
- Within a gait, the stride length that's chosen never shrinks as the speed rises, and a trot's or a gallop's is longer than any slower gait's. At galloping speed it's longer, in any gait, than a walk's at any walking speed. No powder is called for below trotting speed, and some always is at a gallop's.

**Keeping, replaying and saving** (`field`, `playback` and `framing`)

- Adding a trail keeps all the others while there's room, and otherwise drops the oldest, and no more than it has to. A field reads back from its JSON as it was, and is never taken for a damaged one.
- A replay calls for just the prints whose time has come, and leaves a trail only when they all have. The finished field calls for every print.
- The saved picture's frame takes in every print, with 20 units all round. That's for screens and places of up to a million units, and zooms from a millionth to a million. That it backs every trail off alike is only tested.

**The views** (`camera`, `sight` and `arrangement`)

Each trail is seen through a *view*, which is the snow's size and a zoom. These are for snow of at least 40 pixels each way, and measures of up to a million.

- A trail's view leaves 17 pixels between its edges and the route as far as the animal runs it, each sole that was whole in the view that it landed in, and every sole of a trail that has no views. If the snow is at least as wide and as tall as when they were drawn, it may instead show all that showed then.
- A trail that was drawn in one view gets that very zoom on snow of that size, whatever else is there, unless it's closer than fresh snow's. On any snow, trails that were drawn in the same view get the same zoom.
- A box is found around what has to stay in of each trail. A view that has backed off leaves less than 18 pixels to a box of that trail, or of one from the same view, or else is a view that they were drawn in. A trail that has just been snowed over counts too. That the boxes are no larger than they need be is only tested.
- Adding a trail that was drawn or finished on this size of snow changes no other trail's zoom there, even if the oldest are snowed over. What's drawn in a view never makes that view back off.
- It's only tested that the page begins each stroke in fresh snow's view, stores the views that it was drawn in, remembers what was snowed over, and paints each trail through the right view.
- Here a sole is two discs, for its heel and its toe. That they match the painted print, that 17 pixels take in its rim at a corner, and finding which view it landed in and whether that cut it, are only tested.

**Stepping and Clues** (`steering`, `labels` and `reading`)

- Which prints a replay calls for depends only on the moment. The moment that's worked out for Next adds one footfall and nothing else, and there's none only when every print shows. Back's takes away just the newest footfall, and there's none only on empty snow. After a Next, Back gives the same prints as before, and from a footfall the very same moment. What Back gives is proved for a replay that starts on empty snow, and that each does is only tested.
- Here a footfall is the prints of a trail that land at the same time. That those are the strip's groups is only tested.
- Every number that's laid out is for a print that shows, and has that print's gait and its footfall's place in its own stride, which is the strip's number for that foot. Which prints get one, and where it stands, are only tested.

**End here** (`steering`, `trail` and `field`)

- The route that's worked out for it makes the first of the trail's prints, bit for bit. Those take in every print that shows, and end with the stride that's under way. There's one to work out just when a print of the trail shows and a later stride would go.
- The shorter route has the same animal, seed and views, and its trail ends less than a tick after its last print lands.
- Putting it in the field changes no other route, or their order.
- It's only tested that the button passes on the ringed trail and footfall, that Undo gives back the very same field, that the scarf and the needle stop at the new end, that the part that went frees its room, and that no drawing shrinks.

### Where the proofs stop

They begin at the route, and not at the pointer. They end at the list of prints, and not at the canvas, so the page's handlers and its painting are outside them. They say which foot lands, and bound when, but not where: that takes sines and cosines. Nor do they say how soon the next stride begins. The table's speeds and orders are taken as given, and so is the room that a trail takes up in the field. That a replay moves on at all, and that the pointer moves the route, are only tested.

`stet prove` lists `followed` as assumed to return. That's one tick of a trail, and a whole trail is proved to.

### Only tested

- That the speeds and orders are those in the table above.
- That a route makes the prints that it always has. One route through every gait is compared, for each animal.
- Turning the pointer's events into a route. The route trails the pointer by 5 units, which hides a tremble, so the animal ends within 7 of where the pointer was lifted. A hand that has gone less than 3 units in 0.3 seconds is at rest, and has to get 12 away to move the route again.
- That a busy page records the same route as an idle one. That takes a browser that hands over the reports that it merged, which Chromium does for a page that's served by HTTPS or locally.
- The distance between the prints. At a steady speed in a straight line, each foot's are the table's stride apart, to within 6 units, for every animal and in any direction. As the speed varies they keep to the gait's range, give or take the shift in where that foot lands. On a curve, it's only tested that they're near the animal.
- Which side each foot lands on, and each gait's rhythm.
- The shuffle at a pause. A still hand gets one within 0.9 seconds. One that trembles by up to 5 units, and creeps by up to 5 a second, gets one within 1.5. A hand that keeps going at 20 or more never does, and one that crawls at just over 10 may.
- That a dash is mostly galloped. A sweep of 1,000 units in 0.7 to 1.5 seconds is galloped for more than half of its length, by every animal, from a rest or in the middle of a trail. None of its shuffle prints is more than 250 units from where the hand rested.
- That a burst too brief to change the gait still leaves longer strides on the snow than a slow walk.
- That the animal keeps within half a second of the hand, even in a flick across the screen.
- That every print is painted: as it's drawn, after a replay, and in the saved picture. The tests decode the PNG and look for each one, at the screen's edge, under a fir and on a phone too. How the picture looks was checked by eye.
- That a finger or the keys make the same gaits and prints as on fresh snow, after turns of a phone and beside trails that were stored small. That each trail's scarf, rings, numbers and signs go with it, and that the saved picture arranges the trails as the screen does.
- That no window cuts a print that was drawn whole, and that turning back puts it where it was. Random visits draw at the edges and in the corners, and change the window between strokes and during them. Each print's painted outline is held against the snow's rounded edge.
- That no fir hides a print on the screen: while it's drawn, in a replay and afterward, in each corner that has one, and on several sizes of screen.
- That damage to one stored trail costs no other, whatever is put in place of any part of its text, and wherever the field is cut off. Damage that leaves a readable trail, such as one changed digit, isn't noticed.
- That Undo and then Redo gives back the very same field, on the screen and in storage. Random runs of them, with drawing, reloads and another tab, are compared with a plain list.
- That a shortened trail is the same on the screen, in the strip, in the saved picture, in another tab and after a reload, with its numbers, powder and signs. Random visits shorten trails between changes of window, and on a full field every pixel of the prints is compared.
- That a moment of a replay looks the same however it's reached: prints, scarf, powder, firs, rings, numbers and signs. Chromium shades a few pixels at the prints' edges differently, by how many prints it paints in one frame, so the comparison allows 10 levels in 255.
- That the slider's ends are empty snow and every print, and that steering and Clues leave the stored field, Undo and Redo alone.
- That no two numbers overlap, that none is left out where there's room, and where the signs go. Wandering trails are compared with a plain search. At a steady pace in a straight line every print has its number, for each animal, on a laptop and a phone.
- That the saved picture has the numbers and signs, whole. With Clues off it was compared once, byte for byte, with the picture from before there were Clues.
- How quickly a full field is steered, with Clues on, for up to 14,000 prints. A step takes 0.05 to 0.1 seconds with no GPU. With 54,000 prints, tried by hand, it took up to 0.17.
- What else the page paints and says, its buttons and keys, a second finger, an interrupted stroke, one that reaches two minutes, two tabs at once, full or damaged storage, and small screens.

Of the sound, only the switch and which steps start one are tested, and nobody has listened to it.

### Checked as it runs

A stored route counts as unreadable if it's empty, is to end after no strides, is longer than two minutes, or is more than 20,000 units across or down from the middle, or if one of its views has a size or a zoom that isn't above 0 and at most a million.

## Other rules and limits

- "Sustained" means 0.3 seconds of readings, and those are averages, so the hand itself can be briefer. **The briefest burst or stop that can change the gait is 0.22 seconds of the route,** unless the hand is all but at a limit already: 0.1 seconds can tip a walk at 239 into a trot. A hard burst needn't fill its first and last ticks: from a pointer that reports 60 times a second or more, one of 0.2 seconds can do it, and in the tests one of 0.16 never does. A slower pointer spreads a burst out further. Jerks that come every 0.1 seconds count as a steady speed. Two changes may be 0.28 seconds apart on the snow.
- A pause is a gait of its own, the shuffle, so it waits for a completed stride too. An animal that's stopped in the middle of one finishes it on the spot. So a pause needs up to 0.9 seconds to shuffle: one of 0.4 doesn't, and one of 0.5 does about one time in five.
- A hand that shakes on the spot by 8 units or more may count as moving, and by 20 may trot. A resting hand has 12 units of slack.
- The animal cuts a fast curve. A circle that's drawn twice a second comes out about 10% smaller, and at four times 30%.
- The keys don't choose where a trail starts, or hold a steady pace, since a held key always gathers speed.
- A trail begins in the gait that the 0.3 seconds of readings at its first print call for, or at a walk if they don't agree. Lifting the hand isn't a pause.
- A sudden dash or stop skips the gaits between. A change to a walk or a trot is put off while the hand is already going at 900 or more, or has been still for 0.2 seconds, since it would hold off the gallop or the shuffle. After 0.6 seconds it's put off no longer.
- A speed that lasts only just 0.3 seconds can be over before the stride is, and then the gait doesn't change.
- A stroke ends when the window is left, or after two minutes, since a second trail could open in another gait with no change of speed. At two minutes the trail is kept whole, and a notice says once, for ten seconds, "That was a long way! Let go, and start a new trail." Only three seconds of a pause are kept, or count toward the two minutes.
- The field holds about ten minutes of drawing. After that the oldest trails are snowed over, with a notice, and Undo brings them back.
- If the stored field is damaged, every trail that can still be read shows, in its order, with the notice "Some of your old tracks couldn't be read." If none can, the snow is fresh, and no demo plays. The notice comes at each visit until the field is next changed. The latest damaged text is kept under `field.unread`, if the browser has room.
- Tabs share one field. Undo's steps aren't stored, so it starts over after a reload, or when another tab changes the field. A browser that's killed may lose its last minute.
- A new trail, End here, Fresh snow, a reload or another tab's change leaves nothing to redo. Redo is disabled then, and while a stroke is being drawn, and its keys do nothing. The arrow keys' stroke lasts until 2.5 seconds after they're let go.
- What a replay shows depends only on the moment, and never on how it was reached. Steering it, or switching Clues, never changes a trail, the stored field, or what Undo and Redo will do.
- Back and Next pause at the moment that a footfall lands. So from between two footfalls, Next and then Back gives the same prints, with the scarf where it was as the last of them landed. A ringed print shows through the scarf and the powder. Only Next sounds its footfall.
- Taking hold of the slider pauses a replay. Play goes on at the same rate, and the other rate's tool plays on at that. Playing to the end ends it, and so do Stop, Escape, End here, Undo, Redo, Fresh snow, a press on the snow and another tab's change, paused or not. Save leaves it where it is. No arrow key draws during one, and up and down do nothing.
- **End here never takes away or alters a print that shows, and takes nothing from another trail. Undo gives back the very same field.** The prints that stay keep their feet, gaits, places, powder and numbers, and the trails keep their order.
- End here is disabled while the replay plays, when nothing is ringed, and when it would take no print away, which is anywhere in a trail's last stride. It has no shortcut.
- If another tab's change has moved the trail, and End here is pressed before this tab hears of that, the press only ends the replay.
- After End here, the shorter trail is the trail, and it can be shortened again. Its animal stops as its last print lands, and its replay moves on once the powder has settled. The part that went takes up no room in a view, and none in the field, apart from the 0.3 seconds of readings that chose the last prints' gait.
- A shortened trail keeps the views that it was drawn in, so End here never makes a drawing smaller. In a window that it wasn't drawn in, its drawing may grow into the freed room. One whose window changed as it was drawn still backs off by itself, even if it now ends before the change, and stays as small as it was in the last of its windows.
- A replay's controls never cover the snow or move it. The strip closes up to make room for them, and on a phone that's held sideways, the gait's name moves up beside the slider.
- On a full field, a step either way shows within a quarter of a second, and a jump of the slider takes no longer than opening the page.
- A print's number is its footfall's place in the stride, in its gait's color. It stands beside the print, at the first of twelve places around it that's free, and off every other print if it can. No two numbers overlap, and none hides a print that has a number. The later print chooses first, so an earlier one goes without if later ones have left it no room, or have put a number on it.
- A sign stays whole on the snow. Its place is 60 units to one side of where its gait begins, moved in from the edge if need be. **It moves up to 80 pixels from there,** in steps of 8, to keep off the prints that show, the numbers and the earlier signs. In the demo it keeps off the invitation too. If there's no such room, it covers the invitation first, then prints, then numbers, and another sign last. So a sign or a number may shift as a new print lands.
- **What's already on the snow never changes a new stroke's gaits or the size of its prints.** They're what they would be on fresh snow in that window, and so are the arrow keys'.
- In the window that a trail was drawn in, it shows where it was drawn, and as large. In any other, the trails that were drawn at one size back off together, so a drawing keeps its shape. They back off only as far as their own routes and whole prints need, with 20 pixels to spare at most. So trails from different sizes may shift against each other, even if those differ by one pixel.
- Each trail's scarf, powder, rings, numbers and signs go with it.
- **Turning or resizing the window never cuts or hides a print that was drawn whole,** even at the snow's rounded corners. A print counts as whole if its sole was, and the crumbs of powder behind it don't count. Where trails shift against each other, a later print can come to lie on an earlier one, as wherever trails cross. Numbers don't shrink as a trail backs off, so with Clues on they can crowd small prints, by the rule above.
- Where the trails show depends only on the window and the trails, apart from the next rule's exception. So they hold still through a replay, and turning back puts every print where it was. Undo can let a drawing from another window grow, by taking away the trail that it had backed off for.
- **Drawing never moves another trail in that window:** during the stroke, after it, or after a reload. If the stroke snows over old trails, those keep their room, so the rest of their drawing may have more than 20 pixels to spare. It takes that up when the window changes, at a reload, or when another tab changes the field.
- **A stroke during which the window changes is a limit to those rules.** It goes on as it would on fresh snow: its view backs off to keep in what it has made so far, so from then on its prints may be smaller, and the same hand may make a faster gait. It has no one window of its own, so it always backs off by itself, and shrinks no other trail. Each print is judged by the view that it lands in, or by the one that the hand was lifted in.
- Each trail is stored with the views that it was drawn in. **One that was stored without them shows all of its prints whole,** even those that the edge cut as it was drawn. Such trails back off together, and shrink no other.
- A trail that was stored with a view that had backed off stays that small in its own window. It backs off only with others from that very view, so it never shrinks a new trail. One that was stored at full size is part of its window's drawing, with any that are added there later.
- A fir fades at once, and loses its shadow, while a print that shows is under it or within 24 units of its boughs' reach. It comes back when none is, and the other firs stay.
- A print that's drawn along the screen's edge may be cut by it. The saved picture shows it whole. It arranges the trails as the screen does, backs them all off alike as far as it has to, and leaves out any fir that's in the way.

## The code

Everything is in `site/src`, apart from the scripts in `test/`.

- `rules/` has no vars or views. `route` records the hand, `hand` reads its speed, `trail` leads an animal along the route, or the first strides of it, `stepper` picks each foot and gait, and `stride` says where it lands. `stroke` keeps a route and its trail together while they're drawn. `sight` finds what has to stay in view of a trail, `camera` fits that to the screen, and `arrangement` says which trails share a camera. `steering` finds a replay's footfalls, and `labels` finds room for the numbers and signs. The longer proofs' lemmas are in `rules/proofs/`.
- `paint/` draws on canvases. There are no image files for the prints: `soles` describes each foot, and `relief` presses it into the snow and lights it.
- `scene.stet` has the state, and the files beside it are the views, the keys and the sound.

It uses Stet's look, icons, toasts, shortcuts and extra/undo. It leaves out extra/gestures and extra/zoomable, since they turn a drag into panning, and here a drag is the drawing. The replay's slider is the browser's own, since widgets/range_slider has two thumbs.
