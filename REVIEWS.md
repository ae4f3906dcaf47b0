# Reviews

## 2027-01-07, at 79c9ecb
**No bug found.**

### What I tried
- The built program, with a player that reads the screen and presses each key at NOW: 106 throws at
  40 by 12 without color, 80 by 24 and 160 by 48. None was dropped or cost more than its forecast.
- 400 generated runs with 5,368 safe throws, made after holding the egg for up to five seconds, with
  hasty throws and leftover taps among them. Then seed 7's first throw with the bird just near
  enough to change its price. Every catch kept its price, and no cue read NOW for a leftover.
- Resizing down to 1 by 1 and back, Ctrl-Z in mid-flight, 4,500 random keys with pastes and restarts
  among them, 16 and 256 colors, TERM=dumb, seeds that are too large or aren't numbers, and no
  terminal. A flight takes the same time from 80 by 24 to 250 by 72, even while a key repeats.

### For the owner to decide
Both follow the rules in NOTES.md, but a player could feel misled.

1. **After a catch, the forecast can change faster than anyone can react.** README.md says that a
   throw may be one tick newer than the picture, but not how much that tick can cost. On seed 7,
   press Space, → at tick 38 and ↓ at tick 57, and leave the aim alone.
   - 15 ticks after the catch, it says `Costs up to 11.` If Space arrives with the next tick, I
     become a different monkey and get no cues, since no catch is safe.
   - 32 ticks after the catch, it has said `Free catch.` for three ticks. If Space arrives with the
     next, I'm told `Stand still`, and the catch costs 14.

   In the built program, the forecast changed 16 times in the 2.3 s after such a catch. Of the 5,368
   safe throws above, waiting one more tick changed the receiver of 4%, left 2% with no safe catch,
   and added 10 or more to the price of 4%. Is it enough that the player learns to wait for the
   branch to settle?
2. **A hasty throw's forecast can be better too, and then gets worse by itself.** README.md and the
   open question in NOTES.md mention only a worse one. On seed 7, press ↓ ten times and then → seven
   times. It says `Costs up to 2.`, and a third of a second later, with nothing moving,
   `Costs up to 20.` Both prices hold: the cheap way is safe only while an early → is ignored. So a
   player who stops tapping at a good price can lose it before pressing Space. For 22 of seed 7's
   first aims, a hasty → or ↓ gives the better forecast. This bears on that open question.

## 2027-01-07, at 6953462
**No bug found.** I looked where the review above didn't: at the picture, long runs, how a run and
the program end, and the other gaps that README.md and NOTES.md name.

### What I tried
- Every picture of 585 throws, at 40 by 12, 60 by 20, 70 by 22 and 80 by 24. In 265 of them I tried
  random leaps, dips and runs. The catcher was always in sight for the last 20 ticks.
- Eight whole runs by a good player, of about 100 throws and 690 to 835 m. The bird ended each one,
  and the best score was right. After 1,500 catches, the branch always came to rest within 5 s.
- The built program: closing its terminal, four signals, SIGSTOP in mid-flight, a terminal that
  stops reading or gives no size, arrows in application mode, LANG=C, and the least and greatest
  seeds. P over the summary, and then R. Memory stays level while it idles, and a flight takes the
  same time at 80 by 24, 400 by 120, 40 by 100 and 400 by 12.

### For the owner to decide
All three follow the rules in NOTES.md, and I saw each in the built program. The two above are still
open.

1. **One tick late can turn a free catch into a bad crack.** README.md says only that it "may cost
   more". On seed 4, press → seven times and wait a second. It says `Free catch.` Throw, and press →
   just as NOW ends. The catch costs 13, which would break an egg at 87 damage with no `May break`
   beforehand. I tried every safe first throw of 20 seeds with one key a tick late. Of those 15,206,
   none was dropped, but 52% cost more than the price, 2% by 10 or more, and the worst by 20. Should
   the price allow for that tick?
2. **After I run out of branch, the advice blames the key that I got right.** On seed 7, press Space,
   → half a second later, and ↓ as soon as it reads NOW. The cues say `→ early` and `↓ good`. The
   monkey stops at the tip, and the line says `Crack! +46. It fell hard: dip ↓ just as it lands.`
   With the same ↓, and → at NOW, the catch costs 2. The fall is the larger part of the mismatch, but
   what I have to change is when I run. Should it say that the branch ran out?
3. **A bad crack can be drawn as one dot on the egg's rim.** On seed 22, press ↓ six times and Space.
   The catch costs 21, and the close-up gains one pixel on its bottom edge, as for a crack of 1. It's
   easy to miss, with color or without. The same keys on seed 7 cost 18, and draw a line across the
   egg. About one first crack in 50 that costs 10 or more is a single dot. Rule 11 asks only that it
   shows, but src/portrait.stet says that a worse catch leaves a longer crack. Should that be a rule?
