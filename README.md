# The Schoolhouse Takes Off

A toy on a 2D canvas. The schoolhouse is one rubbery neon tube, 177.4 m long. Fling pieces of it into the wind as kites, until what's left is light enough to fly through the clouds to the sunrise.

It's written in Stet, whose pages are experimental. This one has only been tried in Chromium.

    stet run --watch    # serves it at http://127.0.0.1:8080
    stet prove          # proves the claims
    stet test           # needs Node 22.15 or later, and Chromium

## How to play

- **Drag** any part of the tube, and **let go**. A longer stretch unravels more tube, and makes a larger kite. While you hold it, the gauges show what letting go would do.
- **Click a kite** to reel it back in.
- Reach **100% lift** with **no more than 3° of tilt**, and the school tears loose. In the air, a crooked school hangs where it is, and a heavy one floats back down.
- On a keyboard, ← and → pinch a part, ↓ stretches it and ↑ flings it. `?` lists the other keys.

## The rules that it keeps

The proofs are about whole numbers: links of tube, forces, angles and places on the floor. Turning those into a picture uses floating point, and is only tested.

| Rule | Proved | Only tested |
|-|-|-|
| The amount of tube never changes. | Each link is in the building or in exactly one kite, and they always add up to the whole. | A folded kite's outline and tail are drawn as long as its piece. |
| Reeling in a kite restores exactly its piece. | It puts back that piece's links and changes no others. A fling and then a reel leave the tube as it was. | The kite that's clicked is the one that's reeled, and every joint is drawn back in its place. |
| Each kite pulls at its own knot. | The tilt is in proportion to the sum of each kite's size times its knot's distance from the middle, up to 18°. One more kite never lowers the side that it's tied to. | The school is weighed again after each change, and is drawn at that tilt. |
| Even the wildest fling wobbles to rest. | A wobble weakens at every step, is exactly still after three seconds, and stays still. | After that, a kite lies in the same place however hard it was thrown. It goes on bobbing in the wind. |
| No child ever falls out. | Every child and desk is always between the walls, and on a crooked floor none starts to slide uphill. | They do slide, pile up and go back to their seats, and the walls that are drawn are those walls. |
| It takes the right balance to fly. | The school tears loose and climbs exactly when it's light and level, until it reaches the top. It loses height only when it's too heavy. | How lift and weight are added up, and what the gauges and the advice show. |

Page tests drive the mouse, fingers and keys in Chromium, and read back the gauges and the canvas's pixels. They run the code for sound, but nobody has listened to it.

## Choices that the brief left open

- As in a real sign, the tube is blacked out where it crosses from one part to the next. Those stretches count, and light up in a kite.
- Only the kites' pull tips the school. The weight that a piece takes away doesn't, so the knots alone explain the tilt.
- The tube is mounted on dark glass, which holds the children in even when a wall has been flung.
- The wind moves the kites and the rain, and never the balance. If the device asks for less motion, the wind, the rain and the signs hold still.

## The code

| In site/src | |
|-|-|
| rules/ | The tube, the balance, the wobble, the classroom and the flight, with their claims |
| world/ | The shapes and the motion, which know nothing of the browser. scene.stet joins them to the rules |
| paint/ | The canvas. picture.stet paints a frame from back to front |
| play.stet | The page's state, and what a person can do to it |
| app.stet, dashboard.stet, keys.stet | The views |

It uses Stet's look, icons, dialog, tooltips and shortcuts. It leaves out extra/gestures, which pans and zooms a whole picture, where this needs one pointer's hold on one link. It leaves out toasts too, since the advice has to stay for as long as it's true.
