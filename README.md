# The Schoolhouse Takes Off

A toy on a 2D canvas. The schoolhouse is one rubbery neon tube, 177.4 m long. Fling pieces of it into the wind as kites, until what's left is light enough to fly through the clouds to the sunrise.

It's written in Stet, whose pages are experimental. This one has only been tried in Chromium.

    stet run --watch    # serves it at http://127.0.0.1:8080
    stet prove          # proves the claims
    stet test --scripts # needs Node 22.15 or later, and Chromium

## How to play

- **Drag** any part of the tube, and **let go**. A longer stretch unravels more tube, and makes a larger kite. While you hold it, the gauges show what letting go would do.
- **Click a kite** to reel it back in. A click or tap within half a second and 20 px of one that reeled in a kite reels in nothing.
- **Fly it again**, or F, sends back up whatever the last reeling took.
- Reach **100% lift** with **no more than 3° of tilt**, and the school tears loose. In the air, a crooked school hangs where it is, and a heavy one floats back down.
- On a keyboard, ← and → pinch a part, ↓ stretches it and ↑ flings it. Shift with ← or → chooses a kite, and Backspace reels it in. The arrows repeat when they're held, and a held Backspace counts as one press. `?` lists the other keys.

## Flying it again

- The last reeling is one kite, or all that were flying when "Reel all in" was pressed. A reeling that takes no kite doesn't count.
- It's on offer from when those kites are home until it's used or another reeling starts. It outlasts other flings and a new morning, and works at any height. With nothing on offer, the button is disabled and F does nothing.
- Each kite has the piece, the knot and the shape that it had before. A piece that's being stretched is put back first.
- **A kite stays home if any of its tube has been flung in another kite since.** A link can't be in two kites, and a smaller kite wouldn't be the same one. The rest of that reeling still fly, and if there are none, nothing is on offer.
- While letting go would take tube from kites that are on offer, the advice says how many.
- When flying again leaves kites home, the advice says how many, for four seconds or until the next pinch or reeling. Pointing at a kite or choosing one doesn't end that. If every kite of the reeling has lost tube, F does nothing, so only the warning is given.

## The weather

There are three layers on the way up. Each includes its lower edge and not its upper, and everywhere else is calm.

| Morning | 80 to 160 m | 160 to 240 m | 240 to 320 m |
|-|-|-|-|
| 1 | left breeze | downpour | right breeze |
| 2 | right gale | downpour with left breeze | left gale |
| 3 | downpour with right breeze | left gale | downpour with right gale |

- The school's height decides the weather for all its kites. The gauges and their forecast count the weather that it's in now.
- A **breeze** makes each kite that's knotted on its side pull half as hard again, and a **gale** twice as hard, for both lift and tilt. A knot exactly in the middle is on neither side.
- A **downpour** adds the weight of 120 m of tube, and tips nothing.
- The school never climbs into air where it would be too heavy. It waits in the last meter below, shows the lift that it would have above, and goes on by itself once it can.
- When a school that has reached the top is back on the street, the next morning begins. Morning 4 has the weather of morning 1, and so on. The line under the title gives the day's number.

## Limits

- In any window from 320 by 320 up, with a mouse or a touch screen, the panel is wholly in view and clear of a level school.
- So are the advice, the lift above and "School's out!", once the window's longer side is 568 px or more.
- With the browser's default text at up to 24 px, all this holds from 390 by 650 up. The dashboard's text may grow less than was asked.
- Where room is short, the school is drawn smaller or higher. A crooked school's low end may still dip behind the dashboard.
- A second finger can't press a button during a stretch.
- R and F need a Latin keyboard layout.

## The rules that it keeps

The proofs cover the numbers behind the picture: the tube, the forces, the tilt, the height, the time and each child's place on the floor. The tube is counted in links of 10 cm, and a kite's *piece* is the links that it's made of.

Three things are only tested, for every rule:

- **The controls:** which link or kite a pointer or a key picks, how much tube a stretch asks for, and what each button does and when it's disabled.
- **All that's shown:** the picture, the gauges and the advice, and that the page passes on each frame's time.
- **A kite's shape:** that it stays the same while the kite flies.

| Rule | Proved | Also only tested |
|-|-|-|
| The amount of tube never changes. | Each link is in the building or in exactly one kite, and they always add up to the whole schoolhouse. | A kite's outline and tail are as long as its piece. |
| A kite is tethered where it was pinched. | Letting go of a stretch makes one kite, knotted at the pinched link, and leaves the others alone. Nothing else makes one, except flying it again. A part can be pinched for as long as any of it is standing. | How far a pull must go to count as a stretch. |
| The forecast comes true. | The lift and tilt that are forecast during a stretch are exactly those just after letting go. So is the lift that's forecast for the layer above. | |
| Reeling in a kite restores exactly its piece. | That kite and no other is home after 700 ms. Its links are put back, and no others change. | |
| A kite that flies again has the piece and the knot that it had before. | The last reeling that took any kite is remembered until it's used. Each of its kites is on offer just when it's home and none of its tube is in another kite. Flying again puts back any stretch, and sends up just those kites, with the piece, knot and shape that they had when reeled. It disturbs no other kite, and with nothing on offer it does nothing. | |
| The warning comes true. | Letting go takes just as many kites off offer as are counted for the warning. Flying again counts just the kites that were reeled and don't go back up. | How long the advice says that they stayed home. |
| Reeling in and flying again gives the same lift and tilt. | This holds for one kite or all, in the same weather, if no kite was already on its way home and no other move comes between. | |
| Each kite pulls at its own knot. | Lift and tilt depend only on the kites that are out and the weather that the school is in. Each kite tips it by its pull times its knot's distance from the middle, so one more kite never lowers its own side. The school never tips or rocks past 18°. | Each link's distance from the middle. The rocking never jumps. |
| Even the wildest fling wobbles to rest. | Left alone, every kite and every twang stops wobbling within three seconds. A kite on its way home may add 700 ms. | A kite ends up in the same place however hard it was thrown, and goes on bobbing in the wind. |
| The rocking dies down, wherever the school is going. | It's over within three seconds of the last time that a kite flew or got home, or the school entered another layer, whether or not the school is moving. Nothing else starts it. The tilt is then just the one that the kites give. | |
| No child ever falls out. | There are always seven children and four desks, and each one's place is between the walls. | All of each figure stays inside as it leans and waves, while the walls bulge. Only the push back from a wall is proved, and not the measuring. |
| The children and desks slide downhill. | While the floor tilts past 3°, each gathers speed downhill until it reaches the pile at the wall. It goes uphill only by coasting or bouncing, and a bounce keeps at most a third of its speed. On a floor that's at rest within 3°, each moves toward its seat. | They don't set off for their seats while the floor is only rocking through level. They come to rest within six seconds. |
| It takes the right balance to fly. | In the calm, a flying link lifts twice its own weight, and the class weighs as much as 50 m of tube. The school tears loose and climbs just when it's light and level, until it reaches the top or has to wait. It sinks just when it's too heavy, at no more than 64 m a second, and then sticks to the street again. | |
| Weather changes the pull and the weight, and never a kite. | A breeze adds half to the pull of the kites that are knotted on its side, and a gale doubles it. A downpour weighs as much as 120 m of tube. No weather changes a kite's piece or knot. The layers are 80 m deep, it's calm below 80 m and from 320 m, and the mornings repeat after three. | Which weather each layer has. |
| The school never climbs into air where it would be too heavy. | It's still light after any climb. It waits only in the last meter below a layer, and then has a forecast for that layer. | |
| Left alone, the school comes to rest. | Once no kite is on its way home, a light school never sinks and a heavy one never climbs, so it can't shuttle between layers. Within 104 seconds it has stopped at one height and one tilt, and it keeps them. | The heights at which it stops. |
| A flight to the top and back brings a new morning. | The next morning begins just when a school that has reached 400 m is back on the street. | |
| Every morning can be flown to the top. | Not proved. | One way up on each of the three mornings, by the keys alone. |
| Every part of a level school can be seen and grabbed, within the limits above. | Not proved. | Where everything lies on each morning, in three dozen windows, by mouse and by touch, with text of 16, 20 and 24 px. The fences and the door are dragged in three windows. |
| One press reels in one kite. | Not proved. | Held keys, and bursts of clicks and taps. |
| A kite at rest is in view. One that's still wobbling may leave the window. | Only the push back from the window's edge, and not the measuring. | Every shape is in view from tip to tail, in four windows. At 390 by 800, the four kites of a takeoff keep clear of each other and of the flag. |

Time passes in steps of up to 20 ms. The rules for sliding, climbing and new mornings are proved of each step, and only tested over a whole frame. The times above hold for frames of any length.

The proofs don't rule out a panic, such as an overflow while the school is being weighed. Whatever isn't proved safe is checked as the page runs.

Page tests drive the mouse, fingers and keys in Chromium, and read back the gauges and the canvas's pixels. They check that the dashboard fits some hundred windows, from 320 by 320 up. They run the code for sound, but nobody has listened to it. A page test can't set the browser's default text size, so the scripts in test/ drive Chromium themselves. Touch is emulated, and a phone's own fonts haven't been tried.

## Choices that the brief left open

- As in a real sign, the tube is blacked out where it crosses from one part to the next. Those stretches show only as faint shadows, but they count, and light up in a kite.
- Only the kites' pull tips the school. The weight that a piece takes away doesn't, so the knots alone explain the tilt.
- The gauges and the flight go by the tilt that the school will rest at. The children go by the tilt that's drawn, as it rocks. At 18° it bounces back. A child who has bounced, or was already sliding, may coast a little way uphill, and children can pass in front of each other.
- The tube is mounted on dark glass, which holds the children in even when a wall has been flung or is being pulled across them. However many twangs there are at once, it bulges no more than it would for two.
- Where kites overlap, a press gets the one whose middle is nearest. Where a kite covers the building, a direct hit gets the tube.
- The keys pinch a part near its middle, and stretch it by 4.4 m at a time. A pointer can choose any link and any size.
- A school that's crooked as it waits below an edge is told to get level, and still shows the lift that it would have above.
- The school is drawn 40 m tall, but is all in one weather. So the next layer is drawn coming down as far as the roof, and sweeps past when the school crosses its edge.
- In a tall window, larger kites fly further apart. They take new places when such a window is turned or resized.
- A kite that's already on its way home is no part of a later reeling.
- A kite that flies again is aimed as it first was, and takes the nearest free place in the sky. It counts as the newest for Backspace.
- Where the dashboard is short of room, "Fly it again" is a paper plane with a tooltip.
- Room is always kept for the longest advice, so the school holds still as the words change. It may shift a little on a new morning, if the layers' names take another line.
- In the smallest windows, the dashboard lists the layers in order without their heights.
- Nothing is saved, so a reload brings back the whole schoolhouse, on morning 1.
- The light wind that blows at every height moves the kites and the drizzle, and never the balance. If the device asks for less motion, the weather and the signs hold still.

## The code

| In site/src | |
|-|-|
| rules/ | The tube, the weather, the balance, the wobble, the rocking, the classroom, the flight and the push between edges, with their claims. course.stet says why a flight always stops |
| world/ | The shapes and the motion, which know nothing of the browser. scene.stet joins them to the rules, and it and fleet.stet have the claims about the whole toy |
| paint/ | The canvas. picture.stet paints a frame from back to front |
| play.stet | The page's state, and what a person can do to it |
| app.stet, dashboard.stet, keys.stet | The views |

It uses Stet's look, icons, dialog, tooltips and shortcuts. It leaves out extra/gestures, which pans and zooms a whole picture, where this needs one pointer's hold on one link. It leaves out toasts too, since the advice has to stay for as long as it's true.
