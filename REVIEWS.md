# Reviews

## 2027-01-08, after "Fly it again"

**No bug found.**

### What I tried

- In headless Chromium, in real time: the mouse, touch and keys, and the ticket's cases 6 to 8. Letting go over the dashboard and outside the window. Keys after the focused button is disabled, Caps Lock, held keys, two mouse buttons, the help in mid-stretch, and less motion.
- The extremes: 300 presses of ↓, and the whole tube as 51 kites, reeled in, flown again and turned to a phone's shape. Windows from 1 by 1 to 3440 by 1440 gave no error. With a forecast showing on morning 2, the dashboard fitted all of 273 windows from 320 by 320 up.
- About 2,200 random keys, drags, clicks and resizes on the page. There was no error, and the tube always added up.
- The proved rules, in 60 random games of 150 turns on the scene, some of which reached the top and morning 2. Lift, weight and tilt matched a separate sum, forecasts came true, and the class was always drawn indoors.

I didn't try another browser or a real phone, or listen to the sound.

### For the owner to decide

Flings are by the keys, with five presses of ↓ unless a size is given. "The takeoff" is the left fence, the right fence, the clock and the door.

1. **A fling from another part can lose a remembered kite for good, with no warning.** Make the takeoff, press R and let it land. Fling 8.8 m of the tree, and press F. The right fence's kite stays home, since it had some of the tree's tube, and the school stays on the street with 98% and 9° right. Reeling in the tree's kite doesn't bring it back, since that's a new reeling. README and the help give this rule, but the ticket says that flinging other kites "doesn't forget it", and nothing shows that a stretch is about to take such tube. It's easy to meet: after a full kite from one part is reeled home, 8.8 m from another takes it off offer in 24 of the 210 pairs. Should the page warn, or keep that tube for the remembered kite?
2. **Holding Backspace throws away a fleet, and F brings back only one kite.** Make the takeoff, and hold Backspace until it has repeated three times. All four come home as separate reelings, and F flies just the left fence. Likewise, Backspace and then R within 700 ms leaves the door's kite out of what F flies. Should a held key count as one press?
3. **On a touch screen, "Fly it again" can't be pressed in mid-stretch.** With a reeling on offer, stretch the tree with one finger and tap the button with another. Nothing happens, and lifting the first finger makes a kite. Chromium sends no click for a second finger, so the ticket's case 5 works only by a key, or by a click during a stretch by the keys. This was with emulated touch.
4. **A reload loses the fleet, the last reeling and the morning,** as README says. Getting back to morning 3 takes two whole flights.

### What's called proved

All 161 claims still proved with these three slips planted in a scratch copy, so README now says less about each. The committed code has none of them.

| Slip | Caught by the tests in rules/ and world/? |
|-|-|
| Every kite turns into a diamond as time passes. | Yes |
| The children walk back to their seats, even uphill, whenever the rocking floor passes within 3°. | Yes |
| The rocking starts over at every step of a climb or a fall, so the drawn tilt never gets to the gauge's until the school stops. | No. I didn't run the page tests on it. |
