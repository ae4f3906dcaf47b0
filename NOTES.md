# Notes

## Rules that must always hold
1. The egg never has two holders, and it changes hands only by a throw and a catch.
2. When I throw, I at once become the monkey that was highlighted, and that's the one nearest the
   egg's predicted path. A throw goes by the game as it stands when the key is handled, which may be
   one tick after the last picture, and that tick can change who's nearest.
3. The egg flies along the path that I was shown, with the same limit: a holder who's moving isn't
   held still, so its path can be one tick newer than the last picture's.
4. The egg's damage is a whole number that never falls, and only a catch adds to it.
5. Matching the egg's speed better never costs me more, and a catch is free just when it's within
   2 m/s. The difference in speed counts direction: it's how fast the egg moves as the catcher sees
   it.
6. Every clumsy catch leaves one crack, and the cracks add up to the damage.
7. My score is how far the egg has been carried. It never falls, and a throw scores only once it's
   caught.
8. A run ends at 100 damage, on a drop, or when the bird reaches the egg: she's level with it, and
   within half a meter of its height.
9. Before every throw, the screen marks the monkey that I'll become, with color or without, on any
   terminal from 40 by 12 up. It never marks any other monkey.
10. Whenever a flying egg is above the picture, I'm shown where it is, with color or without, on any
    terminal from 40 by 12 up. That mark shows at no other time.
11. The close-up shows every crack, and nothing that looks like a crack and isn't one, with color or
    without. It has one dot of crack for every 3 points of each catch, rounded up, until no shell is
    left.
12. If I press each cued key once while it reads NOW, and no other arrow, I catch the egg, and it
    costs no more than the coach's price at the throw. An arrow counts at the tick when it's
    handled, so one that arrives just as NOW ends is late.
13. The coach only advises. The same arrows and throws at the same ticks give the same run, with it
    on or off.
14. A leftover changes nothing, and the run goes just as if I hadn't pressed it. It's a press of my
    last aiming arrow at ticks 0 to 14 of a hasty throw's flight. A throw is hasty if my last aiming
    press came at most 10 ticks before it.
15. Any other arrow works at once.
16. The reason for a crack is true, and never tells me to dip after `↓ good`.
17. A hasty throw's forecast is never better than the same throw's would be if it weren't hasty.

## Other rules
- The receiver is the monkey nearest the path, even one who's behind the holder or can't make the
  catch. Its mark is the warning to aim again.
- The screen doesn't follow a high lob up, so that the catcher stays in sight.
- The thrower is never the receiver. Of two monkeys equally near the path, the one further from the
  bird is picked.
- Only the monkey that the player controls can catch, and it does so by itself once the egg is in
  reach. The egg passes through branches and other monkeys.
- A monkey keeps running until it's stopped, catches the egg or comes to the end of its branch. It
  never falls off, and a holder can't be moved.
- A throw takes on the thrower's velocity, so a bouncing branch bends it. The path shows that.
- The aim carries over from one throw to the next.
- An aiming press is any arrow pressed while the egg is held and the game isn't paused, even one at
  the aim's limit. Each catch and each new run starts with none, and no ticks pass in a pause.
- Every leftover is ignored, and the screen says nothing about it. The other three arrows don't end
  the 15 ticks, but a catch does, and then the arrow aims again at once.
- A leap from a rising branch goes higher.
- Time runs at half speed while the egg is within 2.5 m of the catcher's hands.
- The difference in speed is rounded down to a whole millimeter per second. The bottom line shows it
  to 0.1 m/s, and is green just when a catch would be free.
- After a crack, the bottom line gives the first of these reasons that applies, with the coach shown
  or hidden. A free catch has none.
  - `You ran out of branch.`, if the tip stopped the catcher's run in this flight, and it has stayed
    there since. One who steps away and comes back has to be stopped again.
  - `It fell hard, even with a good dip.`, if the next reason would be `It fell hard` and this
    flight's ↓ cue was `good`. Under 76 columns, that's `It fell hard.`
  - The larger part of the mismatch, along or up and down, put down to the egg or the catcher,
    whichever was the faster that way.
- The catch that breaks the egg still scores, and its damage counts in full, even past 100.
- The bird waits for the first throw, then keeps getting faster, and hurries when she's more than
  12 m behind. She's drawn nearer than she is, to stay in sight, and the top line has the true gap.
  Her face is never off the left edge.
- She reaches the egg, held or in the air, once she has caught up with it along the forest and is
  within half a meter of its height. She never gets ahead of it, so she moves back with an egg that
  does, as when a catch pulls it in to the hands.
- Under 76 columns, the top line drops the damage bar, and both lines use fewer words. What still
  doesn't fit is left out whole, starting with the best score. Under 60, the help is shorter too.
- The summary always has the score, the best score and the keys. Its list of cracks ends in an
  ellipsis if the screen is too short for it.
- R starts in a new forest. The best score lasts until the program ends, and nothing is saved.
- A receiver is in view if the screen's left and right edges leave its whole head. It then has the
  whole pointer above it, with a blank border, in front of everything else in the picture.
- While the egg is held, a short screen scrolls up or down just enough to fit that receiver and its
  pointer, even if that cuts off the holder.
- For a receiver who's out of view, nothing points downward. A mark at that edge points sideways,
  and gives its distance from the holder along the forest, in whole meters, rounded down.
- That mark is on the picture's bottom row, or on its top row if another monkey is near that corner.
- A flying egg is above the picture once none of it shows. Its mark is on the picture's top row,
  whole and in front of everything else, with the ▲ in one of the egg's columns. It isn't gold.
- The egg's mark gives its height above the catcher's hands, in whole meters, rounded down, and
  never below 0.
- The pause's help may cover the pointer or either mark. Nothing can be thrown until it's closed.
- The close-up of the egg is left out on a terminal under 60 by 20. It steps to the left of a
  receiver who's in view and near its corner.
- A crack's dots are all on the shell, none is shared with an earlier crack, and none ever moves.
- A crack is joined up, at sides or corners, and isn't wholly on the rim, if there's room, as there
  always is for the first. A dot is on the rim if one of its four sides is off the shell. If there's
  room only on the rim, the crack is joined up there, and if there's none, it comes in pieces.
- Without color, the close-up is solid and has no shading, with gaps just where the colored one has
  cracks. It has a blank border, so that nothing behind it runs into its shape.
- The pause's help, and a summary with a long list of cracks, may cover part of the close-up.
- A way is to stand still, or to press →, ↓ or both, each once in its own window of five ticks. No
  window opens before tick 10 of the flight. They may overlap, or come in either order.
- A way is safe if, at any ticks of its windows, each key comes while the egg flies and the egg is
  caught, and it's still caught with either key or both up to five ticks outside. Its price is the
  most that the catch costs with the keys inside, even if that breaks the egg.
- A catch on the very tick when the bird arrives is a safe one. It scores, and then the run ends.
- If a throw made now would be hasty, a way counts only if it's safe both with its leftovers ignored
  and with every arrow working. The coach never cues a leftover, so a hasty forecast may be worse.
- The coach picks the cheapest safe way. A tie goes to standing still, then → alone, then ↓ alone,
  then both, and after that to the latest → window, and then the latest ↓ window.
- The way is fixed at the throw, so it may be one tick newer than the last forecast. It's fixed, and
  the keys are judged, even while the coach is hidden.
- Beside a forecast, the keys are the first words left out, and then the reason for a crack. The
  last catch's cost always shows, and so does `P is for help` before the first throw.
- A cue has a dot for every four ticks until its window opens, rounded up, and six at most. Only the
  first press of its own key changes it. A leftover doesn't count, and nor does a press in a pause
  or after the catch.
- Each key's cue has the same column in every flight, so ↓ alone leaves the place for → blank.
- From 40 by 12 up, the pause's help leaves the bottom line clear.
