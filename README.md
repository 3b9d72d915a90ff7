# The Schoolhouse Takes Off

This is a toy for a web browser, about lift and balance. The schoolhouse is one rubbery neon tube, 177.4 m long. You pull pieces out of it and fling them into the wind as kites, until what's left is light and level enough to fly through the clouds to the sunrise.

## Running it

The toy is written in Stet, whose pages are experimental, and it draws on a 2D canvas. You need `stet` and Node 22.15 or later, and the tests also need Chromium.

    stet run --watch      # serves the toy at http://127.0.0.1:8080
    stet prove            # proves the claims
    stet test --scripts   # runs the tests

## A first flight

Open a fresh page, and press the keys in each row in turn. ← and → pinch a part of the school, ↓ stretches it and ↑ flings it. Shift with ← or → chooses a kite, and Backspace reels it in. After each row, give the school a few seconds to move, and wait until Height stops changing. The gauges then read as shown.

| Press | What happens | Lift | Tilt | Height |
|-|-|-|-|-|
| ← 4 times, ↓ 5 times, ↑ | The left fence becomes a kite, and lifts its side. | 21% | 18° right | 0 m |
| ← 3 times, ↓ 5 times, ↑ | The right fence levels the school. | 47% | 3° right | 0 m |
| ← 7 times, ↓ 5 times, ↑ | The clock flies. | 81% | 3° right | 0 m |
| →, ↓ 5 times, ↑ | The door flies. The school takes off, and climbs until a breeze tips it. | 142% | 11° right | 80 m |
| → 5 times, ↓ twice, ↑ | The tree levels it, and it climbs to just under a downpour. | 165% | 1° right | 159 m |
| → 5 times, ↓ 5 times, ↑ | The word SCHOOL lifts it into the rain. | 103% | 10° left | 160 m |
| ← twice, ↓ 5 times, ↑ | The left window levels it, as far as the next breeze. | 386% | 17° left | 240 m |
| Shift+←, Backspace | The tree comes home, and the school climbs into the calm. | 276% | 10° right | 320 m |
| Shift+→ twice, Backspace | The left window comes home, and the school reaches the sunrise. | 187% | 1° right | 400 m |
| R | Every kite comes home, and the school floats down to morning 2. | 0% | 0° | 0 m |

A test in site/src/app.tests presses these keys and expects these readings.

## How the rules are checked

This page is the only place where the rules are written. Each section below says which of its rules are proved, for every way of playing, and which are only tested.

The proofs cover the numbers behind the picture: the tube, the forces, the tilt, the height, the time and each child's place on the floor. Even where a rule is proved, the controls and all that's shown are only tested. That includes which link or kite a press picks, what each button does, the picture, the gauges and the advice, and that the page passes on each frame's time.

Time passes in steps of up to 20 ms. The rules for sliding, climbing and new mornings are proved of each step, and only tested over a whole frame. The proved times hold for frames of any length.

The proofs don't rule out a panic, such as an overflow while the school is being weighed. Whatever isn't proved safe is checked as the page runs.

The page tests drive the mouse, fingers and keys, and read back the gauges and the canvas's pixels. Only Chromium has been tried, with emulated touch and without a phone's own fonts. The tests run the code for sound, but nobody has listened to it.

## The rules

### The controls

These are only tested.

- You can drag any part of the tube with a mouse or a finger, and let go to fling it. A longer stretch unravels more tube and makes a larger kite, and too short a pull makes none.
- A pointer can choose any link, and any size up to the largest kite's 22 m. The keys pinch a part near its middle, and stretch it by 4.4 m at a time.
- A click or a tap on a kite reels it in. Where kites overlap, it gets the one whose middle is nearest. Where a kite covers the building, a direct hit gets the tube.
- One press reels in one kite. A click or a tap within half a second and 20 px of one that reeled in a kite reels in nothing. A held Backspace counts as one press, though the arrows repeat.
- R does the same as "Reel all in", and F the same as "Fly it again". Pressing `?` lists all the keys.

### The tube and its kites

The tube is counted in links of 10 cm. A kite's *piece* is the links that it's made of, and its *knot* is the link that it's tied to.

These are proved.

- The amount of tube never changes. Each link is in the building or in exactly one kite, and they always add up to the whole schoolhouse.
- A part can be pinched for as long as any of it is standing.
- Letting go of a stretch makes one kite, knotted at the pinched link, and leaves the others alone. Nothing else makes a kite, except flying it again.
- During a stretch, the gauges forecast the lift and tilt, and those are exactly what letting go then gives. So is the lift that's forecast for the layer above.
- When a kite is reeled in, it and no other is home after 700 ms. Its links are put back, and no others change.
- Left alone, every kite and every twang stops wobbling within three seconds. A kite on its way home may add 700 ms.

These are only tested.

- A kite keeps its shape while it flies, and its outline and tail are as long as its piece.
- A kite ends up in the same place however hard it was thrown, and goes on bobbing in the wind.
- A kite at rest is in view, though one that's still wobbling may leave the window. Every shape is tried from tip to tail in four windows. The push back from the window's edge is proved, but the measuring isn't.
- In a tall window, larger kites fly further apart, and they take new places when it's turned or resized. At 390 by 800, the first flight's first four kites keep clear of each other and of the flag.

### Flying it again

"Fly it again" sends back up whatever the last reeling took. That's one kite, or all that were flying when "Reel all in" was pressed.

These are proved.

- A reeling that takes no kite doesn't count, and a kite that's already on its way home is no part of a later reeling.
- The last reeling is remembered until it's used or another starts. It outlasts other flings and a new morning, and works at any height.
- Each of its kites is on offer just when it's home and none of its tube is in another kite. One whose tube has been flung since stays home, because a smaller kite wouldn't be the same one.
- Flying again puts back any stretch, and sends up just the kites on offer, with the piece, knot and shape that they had when they were reeled. It disturbs no other kite, and with nothing on offer it does nothing.
- Reeling in one kite or all, and then flying again, gives the same lift and tilt in the same weather. This holds if no kite was already on its way home and no other move comes between.
- During a stretch, the advice warns of how many kites on offer would lose tube, and letting go takes just that many off offer.
- When flying again leaves kites home, the advice counts just those that were reeled and didn't go back up.

These are only tested.

- With nothing on offer, the button is disabled. So if every kite of the reeling has lost tube, only the warning is given.
- The advice says that kites stayed home for four seconds, or until the next pinch or reeling. Pointing at a kite or choosing one doesn't end that.
- A kite that flies again is aimed as it first was, and takes the nearest free place in the sky. It counts as the newest, which is the one that Backspace takes if none is chosen.

### Lift and tilt

These are proved.

- Lift and tilt depend only on the kites that are out and the weather that the school is in.
- In the calm, a flying link lifts twice its own weight, and the class weighs as much as 50 m of tube.
- Each kite tips the school by its pull times its knot's distance from the middle, so one more kite never lowers its own side. The weight that a piece takes away tips nothing.
- The school never tips or rocks past 18°.
- The rocking is over within three seconds of the last time that a kite flew or got home, or the school entered another layer, whether or not the school is moving. Nothing else starts it. The tilt is then just the one that the kites give.

These are only tested.

- Each link's distance from the middle matches where it's drawn.
- The rocking never jumps, and at its steepest it bounces back.
- The gauges show the tilt that the school will rest at, and not the one that's drawn as it rocks.

### The flight

These are proved.

- The school tears loose and climbs just when it has at least 100% lift and a resting tilt of no more than 3°, until it reaches the top at 400 m or has to wait. In the air, a light school that's crooked hangs where it is.
- It sinks just when it's too heavy, at no more than 64 m a second, and then sticks to the street again.
- It never climbs into air where it would be too heavy. It waits in the last meter below, with a forecast of the lift that it would have above, and goes on by itself once it can.
- Once no kite is on its way home, a light school never sinks and a heavy one never climbs, so it can't shuttle between layers. Left alone, it has stopped at one height and one tilt within 104 seconds, and it keeps them.
- The next morning begins just when a school that has reached the top is back on the street.

These are only tested.

- Every morning can be flown to the top. The tests fly one way up on each of the three, by the keys alone, and check heights at which the school stops.
- A school that's crooked as it waits below an edge is told to get level, and still shows the lift that it would have above.
- The line under the title gives the day's number.

### The weather

There are three layers on the way up. Which weather each one has is only tested.

| Morning | 80 to 160 m | 160 to 240 m | 240 to 320 m |
|-|-|-|-|
| 1 | left breeze | downpour | right breeze |
| 2 | right gale | downpour with left breeze | left gale |
| 3 | downpour with right breeze | left gale | downpour with right gale |

These are proved.

- Each layer includes its lower edge and not its upper, and everywhere else is calm.
- Morning 4 has the weather of morning 1, and so on.
- The school's height decides the weather for all its kites, and for the gauges and their forecast.
- A breeze makes each kite that's knotted on its side pull half as hard again, and a gale twice as hard, for both lift and tilt. A knot exactly in the middle is on neither side.
- A downpour adds the weight of 120 m of tube, and tips nothing.
- No weather changes a kite's piece or knot.

### The children and their desks

These are proved.

- There are always seven children and four desks, and each one's place is between the walls.
- They go by the tilt that's drawn, as it rocks. While that's past 3°, each gathers speed downhill until it reaches the pile at the wall.
- One goes uphill only by coasting or bouncing, and a bounce keeps at most a third of its speed.
- On a floor that's at rest within 3°, each moves toward its seat.

These are only tested.

- All of each figure stays inside as it leans and waves, while the walls bulge. The push back from a wall is proved, but the measuring isn't.
- They don't set off for their seats while the floor is only rocking through level, and they come to rest within six seconds.

### The window

These are only tested. A page test can't set the browser's default text size, so the scripts in test/ drive Chromium themselves. They measure the page on each morning in three dozen windows, by mouse and by touch, with text of 16, 20 and 24 px, and in some hundred more with a mouse and 16 px text. They drag the fences and the door in three windows.

- In any window from 320 by 320 up, with a mouse or a touch screen, the panel is wholly in view and clear of a level school, so every part can be seen and grabbed.
- The advice, the lift above and "School's out!" are in view and clear of it too, once the window's longer side is 568 px or more.
- With the browser's default text at up to 24 px, all this holds from 390 by 650 up. The dashboard's text may grow less than was asked.
- Where room is short, the school is drawn smaller or higher. A crooked school's low end may still dip behind the dashboard.
- Room is always kept for the longest advice, so the school holds still as the words change. It may shift a little on a new morning, if the layers' names take another line.

## Limits

- Nothing is saved, so a reload brings back the whole schoolhouse, on morning 1.
- A second finger can't press a button during a stretch.
- R and F need a Latin keyboard layout.

## How it looks

The brief left these choices open. None of them is proved.

- As in a real sign, the tube is blacked out where it crosses from one part to the next. Those stretches show only as faint shadows, but they count, and light up in a kite.
- The tube is mounted on dark glass, which holds the children in even when a wall has been flung or is being pulled across them. However many twangs there are at once, it bulges no more than it would for two.
- Children can pass in front of each other.
- The school is drawn 40 m tall, but is all in one weather. So the next layer is drawn coming down as far as the roof, and sweeps past when the school crosses its edge.
- A light wind blows at every height. It moves the kites and the drizzle, and never the balance.
- If the device asks for less motion, the weather and the signs hold still.
- Where the dashboard is short of room, "Fly it again" is a paper plane with a tooltip. In the smallest windows, the layers are listed in order without their heights.

## The code

| Place | What it holds |
|-|-|
| site/src/rules/ | It has the tube, the weather, the balance, the wobble, the rocking, the classroom, the flight and the push between edges, with their claims. course.stet says why a flight always stops. |
| site/src/world/ | It has the shapes and the motion, which know nothing of the browser. Start at scene.stet, which is the whole toy as one value. scene/moves.stet has what a person does to it, and scene/time.stet what time does. The page runs nothing in scene/proofs.stet or fleet/proofs.stet. |
| site/src/paint/ | It draws on the canvas. picture.stet paints a frame from back to front. |
| site/src/play.stet | It keeps the page's state, and turns presses into moves. |
| site/src/app.stet, dashboard.stet and keys.stet | They are the views, and words.stet words their advice. |
| site/style.css | It styles the page, and lists the dashboard's five layouts. |
| site/src/*.tests | They test the page, a subject to a file. They share helpers.tests, as the tests of the scene share world/helpers.tests. |
| test/ | fit.mjs checks that the dashboard fits, and grab.mjs that the school's lowest parts can be grabbed. |

Spec functions, the numbers that claims spell out and the tests' own models repeat some of the code on purpose. They're there to check it, so keep them apart from it.

The page uses Stet's look, icons, dialog, tooltips and shortcuts. It leaves out extra/gestures, which pans and zooms a whole picture, where this needs one pointer's hold on one link. It leaves out toasts too, since the advice has to stay for as long as it's true.
