# The Schoolhouse Takes Off

A toy on a 2D canvas. The schoolhouse is one rubbery neon tube, 177.4 m long. Fling pieces of it into the wind as kites, until what's left is light enough to fly through the clouds to the sunrise.

It's written in Stet, whose pages are experimental. This one has only been tried in Chromium.

    stet run --watch    # serves it at http://127.0.0.1:8080
    stet prove          # proves the claims
    stet test           # needs Node 22.15 or later, and Chromium

## How to play

- **Drag** any part of the tube, and **let go**. A longer stretch unravels more tube, and makes a larger kite. While you hold it, the gauges show what letting go would do.
- **Click a kite** to reel it back in.
- **Fly it again**, or F, sends back up whatever the last reeling took.
- Reach **100% lift** with **no more than 3° of tilt**, and the school tears loose. In the air, a crooked school hangs where it is, and a heavy one floats back down.
- On a keyboard, ← and → pinch a part, ↓ stretches it and ↑ flings it. Shift with ← or → chooses a kite, and Backspace reels it in. `?` lists the other keys.

## Flying it again

- The last reeling is one kite, or all that were flying when "Reel all in" was pressed. A reeling that takes no kite doesn't count.
- It's on offer from when those kites are home until it's used or another reeling starts. It outlasts other flings and a new morning, and works at any height. With nothing on offer, the button is disabled and F does nothing.
- Each kite has the piece, the knot and the shape that it had before. A piece that's being stretched is put back first.
- **A kite stays home if any of its tube has been flung in another kite since.** The ticket doesn't cover this. A link can't be in two kites, and a smaller kite wouldn't be the same one. The rest of that reeling still fly, and if there are none, nothing is on offer.

## The weather

There are three layers on the way up. Each includes its lower edge and not its upper, and everywhere else is calm.

| Morning | 80 to 160 m | 160 to 240 m | 240 to 320 m |
|-|-|-|-|
| 1 | left breeze | downpour | right breeze |
| 2 | right gale | downpour with left breeze | left gale |
| 3 | downpour with right breeze | left gale | downpour with right gale |

- The school's height decides the weather for all its kites. The gauges and their forecast count the weather that it's in now.
- A **breeze** makes each kite that's knotted on its side pull half as hard again, and a **gale** twice as hard, for both lift and tilt. A knot exactly in the middle is on neither side.
- A **downpour** adds the weight of 120 m of tube, and tips nothing.
- The school never climbs into air where it would be too heavy. It waits in the last meter below, shows the lift that it would have above, and goes on by itself once it can.
- When a school that has reached the top is back on the street, the next morning begins. Morning 4 has the weather of morning 1, and so on.

## The rules that it keeps

The proofs are about whole numbers: links of tube, forces, angles, times and places on the floor. They cover the scene, whatever a handler asks of it. They stop where a pointer or a key becomes a link or a knot, and where those numbers become a picture. Both of those use floating point, and are only tested. Sliding and flying are proved of each step of up to 20 ms. Over a whole frame, it's proved that the flight goes one way and stops, and the rest is only tested.

| Rule | Proved | Only tested |
|-|-|-|
| The amount of tube never changes. | Each link is in the building or in exactly one kite, and they always add up to the whole schoolhouse. | A folded kite's outline and tail are drawn as long as its piece. The street hides none of the tube that's pulled over it. |
| A kite is tethered where it was pinched. | Letting go of a taut grip always makes one kite, whose knot is the pinched link, and leaves the others alone. Nothing else makes one, except flying it again. The forecast is exactly the balance just after letting go. A part can be pinched, as the keys do it, for as long as any of it is standing. | Which link is under the pointer, when a grip is taut, how much tube a stretch asks for, and where the knot is drawn. The keys' ring keeps to its link as the school moves. |
| Reeling in a kite restores exactly its piece. | Reeling a knot brings home that kite and no other, after 700 ms. That puts back its piece's links and changes no others. A fling and then a reel leave the tube as it was. | The kite whose sail, edge or tail is pressed, or that the keys choose, is the one that's reeled. Every joint is drawn back in its place. |
| A kite that flies again has the piece and the knot that it had before. | A reeling is remembered as just the flying kites that it took, if it took any, and only another reeling or flying it again changes that. One of them is on offer just when none of its tube is in a kite, counting itself on its way home. Flying again sends up every kite on offer with its old piece, knot and shape, makes no other, and disturbs none. It leaves no stretch and no offer. With nothing on offer, it changes nothing. | The button and F, and when the button is disabled. The kite is drawn leaving its place in the building, which twangs, and it keeps clear of one that has perched by its old place. |
| Reeling in and flying again gives the same lift and tilt. | Start with no kite on its way home, reel in one or all, wait for 700 ms or more in frames of any length, and fly again. The same pieces are then out, and give the same lift, weight and tilt as they did in any one weather. | What the gauges read, and the heights at which the school stops. |
| Each kite pulls at its own knot. | The balance is always that of the kites that are out now, in the weather at the school's height, and depends on nothing else. Its tilt is in proportion to the sum of each kite's pull times its knot's distance from the middle, up to 18°. One more kite never lowers the side that it's tied to. The school rocks about that tilt, and never past 18°. | Each link's distance from the middle. The school is drawn at the rocking's angle, which never jumps. |
| Even the wildest fling wobbles to rest. | A wobble weakens at every step. Left alone for three seconds, in frames of any length, every kite's wobble and every twang is over. The school is then at its balance's tilt, unless it has crossed an edge or begun a new morning meanwhile. A kite on its way home may add 700 ms. | The page passes on each frame's time. After that, the walls are drawn straight, and a kite lies in the same place however hard it was thrown. It goes on bobbing in the wind. |
| No child ever falls out. | There are always seven children and four desks, and each one's place is between the walls. Given the edges of a figure and of the bulging walls, it's pushed inside by the least that will do, if it fits at all. | Measuring those edges. Every figure is painted, and lies inside the drawn room as it leans and waves, while the walls bulge and twang. |
| They slide downhill. | Until the rocking floor is within 3° for good, nobody who's still or going downhill moves uphill, and nobody gains speed uphill except by bouncing at the bottom. A bounce keeps at most a third of the speed. Past 3°, everybody gathers speed and moves by it, until they reach their place in the pile at the wall. On a level floor, each step takes them nearer to their seats. | They come to rest in the pile, or back at their seats, within six seconds. |
| It takes the right balance to fly. | In the calm, the lift is two for each link that's flying, and the weight is the standing links plus 500 for the class. The school tears loose and climbs exactly when that balance is light and level, until it reaches the top or has to wait below an edge. It loses height just when it's too heavy, at no more than 64 m a second, and then the street takes hold of it again. | What the gauges and the advice show, and the height that's drawn. |
| Weather changes the pull and the weight, and never a kite. | A breeze makes a link pull three, and a gale four, just if its kite's knot is on that side. A downpour adds 1,200 to the weight. The edges are 80 m apart, it's calm below 80 m and from 320 m, and the mornings repeat after three. Unless a kite is being reeled in, time leaves every piece as it was. | Which weather each layer has, and how it's named and painted. Which kites strain, and that their lines are bright and straight. |
| The school never climbs into air where it would be too heavy. | After any step upward, it's still light. It waits only in the last meter below an edge. While it does, it has a forecast for the layer above, which is exactly its balance there just after letting go. | What the page says while it waits. |
| Left alone, the school comes to rest. | With any kites, once none is on its way home, a light school never sinks and a heavy one never climbs, so neither shuttles across an edge. Within 104 seconds, in frames of any length, it has stopped at one height and one tilt, and it keeps them. | The heights and readings at which it stops. |
| Every morning can be flown to the top. | The next morning begins just when a school that has reached 400 m is back at 0. | One way to the top on each of the three mornings, by the keys alone. |
| A kite at rest is in view. | The same push, given the edges of a kite and of the window. | Measuring those edges. Every shape is in view from tip to tail, in four windows, as the wind turns. At 390 by 800, the four kites of a takeoff keep clear of each other and of the flag. A kite may leave the window while it's still wobbling. |

The claims are about calls that return. So they assume that weighing the school and making the forecasts don't panic, and indexes, overflow and each `require` are checked at run time wherever they aren't proved.

Page tests drive the mouse, fingers and keys in Chromium, and read back the gauges and the canvas's pixels. They check that the dashboard fits some hundred windows, from 320 by 320 up. They run the code for sound, but nobody has listened to it.

## Choices that the brief left open

- As in a real sign, the tube is blacked out where it crosses from one part to the next. Those stretches show only as faint shadows, but they count, and light up in a kite.
- Only the kites' pull tips the school. The weight that a piece takes away doesn't, so the knots alone explain the tilt.
- The gauges and the flight go by the tilt that the school will rest at. The children go by the tilt that's drawn, as it rocks. At 18° it bounces back. A child who has bounced, or was already sliding, may coast a little way uphill, and children can pass in front of each other.
- The tube is mounted on dark glass, which holds the children in even when a wall has been flung or is being pulled across them. However many twangs there are at once, it bulges no more than it would for two.
- Where kites overlap, a press gets the one whose middle is nearest. Where a kite covers the building, a direct hit gets the tube.
- The keys pinch a part near its middle, and stretch it by 4.4 m at a time. A pointer can choose any link and any size.
- A school that's crooked as it waits below an edge is told to get level, and still shows the lift that it would have above.
- The school is drawn 40 m tall, but is all in one weather. So the next layer is drawn coming down as far as the roof, and sweeps past when the school crosses its edge.
- In a tall window, larger kites fly further apart. They take new places when such a window is turned or resized.
- A kite that's already on its way home is no part of a later reeling.
- A kite that flies again is aimed as it first was, and takes the nearest free place in the sky. It counts as the newest for Backspace.
- Where the dashboard is short of room, "Fly it again" is a paper plane with a tooltip.
- In the smallest windows, the dashboard lists the layers in order without their heights.
- Nothing is saved, so a reload brings back the whole schoolhouse, on morning 1.
- The light wind that blows at every height moves the kites and the drizzle, and never the balance. If the device asks for less motion, the weather and the signs hold still.

## The code

| In site/src | |
|-|-|
| rules/ | The tube, the weather, the balance, the wobble, the rocking, the classroom, the flight and the push between edges, with their claims. course.stet says why a flight always stops |
| world/ | The shapes and the motion, which know nothing of the browser. scene.stet joins them to the rules, and it and fleet.stet have the claims about the whole toy |
| paint/ | The canvas. picture.stet paints a frame from back to front |
| play.stet | The page's state, and what a person can do to it |
| app.stet, dashboard.stet, keys.stet | The views |

It uses Stet's look, icons, dialog, tooltips and shortcuts. It leaves out extra/gestures, which pans and zooms a whole picture, where this needs one pointer's hold on one link. It leaves out toasts too, since the advice has to stay for as long as it's true.
