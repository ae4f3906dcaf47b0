# Notes

## Rules that must always hold
1. The egg never has two holders, and it changes hands only by a throw and a catch.
2. When I throw, I at once become the highlighted monkey, who's the nearest to the egg's predicted
   path, and the egg flies along that path. Both go by the game as it stands when the key is
   handled, which may be one tick after the last picture.
3. The egg's damage is a whole number that never falls, and only a catch adds to it. Every clumsy
   catch leaves one crack, and the cracks add up to the damage.
4. Matching the egg's speed better never costs me more, and a catch is free just when the egg moves
   at no more than 2 m/s as the catcher sees it.
5. My score is how far the egg has been carried. It never falls, and a throw scores only once it's
   caught.
6. A run ends at 100 damage, on a drop, or when the bird reaches the egg: she's level with it, and
   within half a meter of its height.
7. Before every throw, the screen marks the monkey that I'll become, and never any other. It marks
   where the egg is just while it flies above the picture. Both hold with color or without, on any
   terminal from 40 by 12 up.
8. The close-up shows every crack, and nothing that looks like a crack and isn't one, with color or
   without. It has one dot of crack for every 3 points of each catch, rounded up, until no shell is
   left.
9. The reason for a crack is true, and never tells me to dip after `↓ good`.
10. A leftover changes nothing, and any other arrow works at once. A leftover is a press of my last
    aiming arrow at ticks 0 to 14 of a hasty throw's flight, and a throw is hasty if my last aiming
    press came at most 10 ticks before it.
11. If I press each cued key once while it reads NOW, and no other arrow, I catch the egg, and it
    costs no more than the coach's price at the throw. An arrow counts at the tick when it's
    handled. A throw's forecast is never better for being hasty.
12. The coach only advises. The same arrows and throws at the same ticks give the same run, with it
    on or off.

## Other rules
These are the ones that neither SPEC.md nor README.md gives.

**Throwing and catching**
- The nearest monkey is the receiver even if it's behind the holder or can't make the catch.
- The egg passes through branches, and through every monkey but the catcher.
- An arrow at the aim's limit still counts as an aiming press. A catch ends a hasty throw's 15
  ticks, but the other three arrows don't.
- A leap from a rising branch goes higher.
- Time runs at half speed while the egg is within 2.5 m of the catcher's hands.
- The difference in speed is rounded down to a whole millimeter per second.
- The catch that breaks the egg still scores, and its damage counts in full, even past 100.
- The bird keeps getting faster, and hurries when she's more than 12 m behind. Once she's level with
  the egg, she moves back if it does, as when a catch pulls it in to the hands.

**The coach**
- No window opens before tick 10 of the flight. The two may overlap, or come in either order.
- A catch that breaks the egg can be a safe one, and so can a catch on the very tick when the bird
  arrives. That scores, and then the run ends.
- A tie in price goes to standing still, then → alone, then ↓ alone, then both, and after that to
  the latest → window, and then the latest ↓ window.
- The way is fixed, and the keys are judged, even while the coach is hidden.
- A cue has a dot for every four ticks until its window opens, rounded up, and six at most. Only the
  first press of its own key counts, and not a press in a pause or after the catch.
- Each key's cue has the same column in every flight, so ↓ alone leaves the place for → blank.

**The words**
- The bottom line shows the difference in speed to 0.1 m/s, in green just when a catch would be
  free.
- After a crack, it gives the first of these reasons that applies. A free catch has none.
  - `You ran out of branch.`, if the tip stopped the catcher's run in this flight, and it has stayed
    there since. One who steps away and comes back has to be stopped again.
  - `It fell hard, even with a good dip.`, if the next reason would be `It fell hard` and this
    flight's ↓ cue was `good`. Under 76 columns, that's `It fell hard.`
  - The larger part of the mismatch, along or up and down, put down to the egg or the catcher,
    whichever was the faster that way.
- Beside a forecast, the keys are the first words left out, and then the reason for a crack. The
  last catch's cost always shows, and so does `P is for help` before the first throw.
- Under 76 columns, the top line drops the damage bar, and both lines use fewer words. What still
  doesn't fit is left out whole, starting with the best score. Under 60, the help is shorter too.
- The summary always has the score, the best score and the keys. Its list of cracks ends in an
  ellipsis if the screen is too short for it.
- The pause's help may cover the pointer, either mark or part of the close-up, but from 40 by 12 up
  it leaves the bottom line clear. Nothing can be thrown until it's closed. A long summary may also
  cover part of the close-up.

**The picture**
- The bird is drawn nearer than she is, and the top line has the true gap. Her face is never off the
  left edge.
- A receiver is in view if the screen's left and right edges leave its whole head. Its whole pointer
  then shows, with a blank border, in front of everything else. A short screen scrolls up or down
  just enough to fit them both, even if that cuts off the holder.
- A receiver who's out of view has no pointer. Its mark is on the picture's bottom row, or on its
  top row if another monkey is near that corner, and measures along the forest.
- A flying egg is above the picture once none of it shows. Its mark is in front of everything else,
  has the ▲ in one of the egg's columns, isn't gold, and never says less than 0 m.
- Both marks give whole meters, rounded down.
- The close-up steps to the left of a receiver who's in view and near its corner. Without color, it
  has a blank border.
- A crack's dots are joined at sides or corners, and a dot is on the rim if one of its four sides is
  off the shell. The first crack always has room off the rim. If a later one has room only on the
  rim, it's joined up there, and if it has none, it comes in pieces.
