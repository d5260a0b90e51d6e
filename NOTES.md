# Notes

## Open questions about the spec
- **What does it take to score a window?** The spec doesn't say. Here the performer has to come to
  rest in it. Flying past isn't enough.
- **Does arriving early count?** Here it doesn't. A performer who is already sitting in a window
  when it's called has to leave it and come back.
- **Does a wall step add height?** The spec says that acrobats run up the wall, and also that height
  comes only from pushes and the partner. Here a step only delays the landing.

## Rules that must always hold
1. There's no free height. It comes only from a push or from my partner, who loses exactly what I gain.
2. Neither acrobat can reach the top alone. What I've borrowed wears off with each landing, and once
   I'm down below the fifth floor, I can't get back to it without borrowing again.
3. I get at most one push for each landing, and only while I'm on the bed.
4. Landing just after my partner takes over their bounce.
5. A window scores only for the named performer, in the called order.
6. The height chart shows every transfer.
7. I'm never stuck: whatever I've pressed, the routine can still be finished.

## Other rules
- Both acrobats start in the first floor's window, and the clock starts at the first drop.
- A landing costs a third of the bounce above half a floor. A push gives from 25% to 100% of its full
  strength, by its timing.
- The bed alone decides a transfer. So when the two land almost together, bounce can pass to
  whichever has less, even if they were first.
- A transfer is counted when the first of the two leaves the bed. If several share a column of the
  chart, its mark is their count.
- Resting gives up any bounce above the sill. Both acrobats may rest on one floor.
- Pressing rest again in the air calls the reach off, and so does landing.
- Resting in a window that isn't called costs nothing but time. A routine can't be failed.
- If both come to rest at the same instant, the one who's called counts as first.
- Par earns three stars, up to half as long again earns two, and finishing earns one. The clock
  slows at half speed, so those times count too. Best times last until the program ends.
- The game waits while the terminal is smaller than 80 by 24.
