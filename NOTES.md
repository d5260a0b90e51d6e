# Notes

## Open questions about the spec
- **What does it take to score a window?** The spec doesn't say. Here the performer has to come to
  rest in it. Flying past isn't enough.
- **Does arriving early count?** Here it doesn't. A performer who is already sitting in a window
  when it's called has to leave it and come back.
- **Does a wall step add height?** The spec says that acrobats run up the wall, and also that height
  comes only from pushes and the partner. Here a step only delays the landing.

## Rules that must always hold
1. There's no free height. It comes only from a push or from my partner, who loses exactly what I gain.
2. Neither acrobat can reach the top alone.
3. I get at most one push for each landing, and only while I'm on the bed.
4. Landing just after my partner takes over their bounce.
5. A window scores only for the named performer, in the called order.
6. The height chart shows every transfer.
7. I'm never stuck: whatever I've pressed, the routine can still be finished.
