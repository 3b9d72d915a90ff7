# Reviews

## 2027-01-08, after "Fly it again"

**No bug found.**

### What I tried

- In headless Chromium, in real time: the mouse, touch and keys, and the ticket's cases 6 to 8. Letting go over the dashboard and outside the window. Keys after the focused button is disabled, Caps Lock, held keys, two mouse buttons, the help in mid-stretch, and less motion.
- The extremes: 300 presses of ↓, and the whole tube as 51 kites, reeled in, flown again and turned to a phone's shape. Windows from 1 by 1 to 3440 by 1440 gave no error. With a forecast showing on morning 2, the dashboard fitted all of 273 windows from 320 by 320 up.
- About 2,200 random keys, drags, clicks and resizes on the page. There was no error, and the tube always added up.
- The proved rules, in 60 random games of 150 turns on the scene, some of which reached the top and morning 2. Lift, weight and tilt matched a separate sum, forecasts came true, and the class was always drawn indoors.

I didn't try another browser or a real phone, or listen to the sound.

### For the owner to decide

Flings are by the keys, with five presses of ↓ unless a size is given. "The takeoff" is the left fence, the right fence, the clock and the door.

1. **A fling from another part can lose a remembered kite for good, with no warning.** Make the takeoff, press R and let it land. Fling 8.8 m of the tree, and press F. The right fence's kite stays home, since it had some of the tree's tube, and the school stays on the street with 98% and 9° right. Reeling in the tree's kite doesn't bring it back, since that's a new reeling. README and the help give this rule, but the ticket says that flinging other kites "doesn't forget it", and nothing shows that a stretch is about to take such tube. It's easy to meet: after a full kite from one part is reeled home, 8.8 m from another takes it off offer in 24 of the 210 pairs. Should the page warn, or keep that tube for the remembered kite?
2. **Holding Backspace throws away a fleet, and F brings back only one kite.** Make the takeoff, and hold Backspace until it has repeated three times. All four come home as separate reelings, and F flies just the left fence. Likewise, Backspace and then R within 700 ms leaves the door's kite out of what F flies. Should a held key count as one press?
3. **On a touch screen, "Fly it again" can't be pressed in mid-stretch.** With a reeling on offer, stretch the tree with one finger and tap the button with another. Nothing happens, and lifting the first finger makes a kite. Chromium sends no click for a second finger, so the ticket's case 5 works only by a key, or by a click during a stretch by the keys. This was with emulated touch.
4. **A reload loses the fleet, the last reeling and the morning,** as README says. Getting back to morning 3 takes two whole flights.

### What's called proved

All 161 claims still proved with these three slips planted in a scratch copy, so README now says less about each. The committed code has none of them.

| Slip | Caught by the tests in rules/ and world/? |
|-|-|
| Every kite turns into a diamond as time passes. | Yes |
| The children walk back to their seats, even uphill, whenever the rocking floor passes within 3°. | Yes |
| The rocking starts over at every step of a climb or a fall, so the drawn tilt never gets to the gauge's until the school stops. | No. I didn't run the page tests on it. |

## 2027-01-08, a second look

**One bug, on touch screens of some sizes.** I found none in the rules of the toy.

### Bug: on a touch screen, the dashboard can cover the school, so its lower parts can't be grabbed

- **Input.** Open a fresh page on a touch screen that's 712 by 360, like a phone on its side. Put a finger on the left fence, at (247, 251), drag it 80 px up and let go. I used Chromium's `Emulation.setTouchEmulationEnabled`, and `Emulation.setDeviceMetricsOverride` with `mobile: true`.
- **The right answer.** A kite flies. SPEC.md says "Grab any part", the ticket says "The dashboard still fits small windows", and README says that it fits from 320 by 320 up. The same drag makes a kite with a mouse in that window, and with a finger before "Fly it again" was added (af024ff).
- **What it did.** Nothing. The panel's top is at 238 px and the school's floor is at 263 px. The panel covers both fences, the floor, the lower half of the door and the children, and the advice covers most of the windows. Drags on the right fence, the floor and the door's lower half made no kite either, while one on the clock did.
- **Where else.** At every width from 701 to 715, for each height that I tried from 320 to 450. At 712 by 320 the panel covers 36 px of a school that's 138 px tall. At 320 by 320 it covers 7 px, and 18 px on morning 3. Of 434 windows, it was over the floor in 17 on morning 1 and 27 on morning 3, though by 4 px or less in those not named here. With a mouse it was in none. The widths may differ with a phone's own fonts.

### What I tried

All of it was on the built page in headless Chromium, mostly with a clock that I stepped by hand.

- Those 434 windows on all three mornings, by touch and by mouse. Larger default text, forced colors and the light theme.
- Pictures of every stop on morning 1, in three windows, and of the sunrise at 2560 by 720 and 360 by 1400. The gauges matched the weather ticket's cases 1 to 4, apart from case 3's reeling, which I didn't try.
- Frames of 1, 4, 7, 17 and 250 ms, which gave the same height at the same time. Reeling all in and flying again 140 times, over 70 minutes of the toy's time, gave the same readings, and the heap stayed under 4 MB.
- Sound, measured at the output. It never clipped, Mute silenced it, and it came back after 42 presses of that button. On a touch screen, the first stretch is silent until the finger lifts.
- The buttons by Tab, Enter and Space, R with modifier keys, Escape under a tooltip, keys after the help closes, F and R in quick turns, and flinging or stretching while a kite is on its way home.

I didn't try another browser or a real phone, or listen to the sound.

### For the owner to decide

1. **With larger text set in the browser, the dashboard covers the school with a mouse too.** With a default of 24 px, it covers the lowest 41 px at 1366 by 650, and the lowest 111 px at 390 by 700. With 20 px, it covers 29 px at 390 by 700. Should the dashboard have to fit then?
2. **A double click can reel in two kites, and F brings back only one.** At 1280 by 800, with less motion so that the kites hold still, make the takeoff and at once fling 8.8 m of the tree, the word SCHOOL and the left window. Four seconds later, double-click at (190, 110), where two kites overlap. Five kites are left, and F makes six. This happened at 1 of 35 spots on a kite. Should a double click count as one?
3. **On a phone that's on its side, the words lie over the children.** At 667 by 320, the advice hides their lower halves on the street, and "School's out!" is written across them at the top.
4. **R and F do nothing on a Russian keyboard layout.** The buttons still work.
