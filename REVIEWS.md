# Reviews

## 2027-01-07, at 79c9ecb
**No bug found.**

### What I tried
- The built program, with a player that reads the screen and presses each key at NOW: 106 throws at
  40 by 12 without color, 80 by 24 and 160 by 48. None was dropped or cost more than its forecast.
- 400 generated runs with 5,368 safe throws, made after holding the egg for up to five seconds, with
  hasty throws and leftover taps among them. Then seed 7's first throw with the bird just near
  enough to change its price. Every catch kept its price, and no cue read NOW for a leftover.
- Resizing down to 1 by 1 and back, Ctrl-Z in mid-flight, 4,500 random keys with pastes and restarts
  among them, 16 and 256 colors, TERM=dumb, seeds that are too large or aren't numbers, and no
  terminal. A flight takes the same time from 80 by 24 to 250 by 72, even while a key repeats.

### For the owner to decide
Both follow the rules in NOTES.md, but a player could feel misled.

1. **After a catch, the forecast can change faster than anyone can react.** README.md says that a
   throw may be one tick newer than the picture, but not how much that tick can cost. On seed 7,
   press Space, → at tick 38 and ↓ at tick 57, and leave the aim alone.
   - 15 ticks after the catch, it says `Costs up to 11.` If Space arrives with the next tick, I
     become a different monkey and get no cues, since no catch is safe.
   - 32 ticks after the catch, it has said `Free catch.` for three ticks. If Space arrives with the
     next, I'm told `Stand still`, and the catch costs 14.

   In the built program, the forecast changed 16 times in the 2.3 s after such a catch. Of the 5,368
   safe throws above, waiting one more tick changed the receiver of 4%, left 2% with no safe catch,
   and added 10 or more to the price of 4%. Is it enough that the player learns to wait for the
   branch to settle?
2. **A hasty throw's forecast can be better too, and then gets worse by itself.** README.md and the
   open question in NOTES.md mention only a worse one. On seed 7, press ↓ ten times and then → seven
   times. It says `Costs up to 2.`, and a third of a second later, with nothing moving,
   `Costs up to 20.` Both prices hold: the cheap way is safe only while an early → is ignored. So a
   player who stops tapping at a good price can lose it before pressing Space. For 22 of seed 7's
   first aims, a hasty → or ↓ gives the better forecast. This bears on that open question.
