# Notes

## Open questions about the spec
None.

## Rules that must always hold
1. There's no free height. It comes only from a push or from my partner, who loses exactly what I gain.
2. Neither acrobat can reach the top alone. What I've borrowed wears off with each landing, and once
   I'm down below the fifth floor, I can't get back to it without borrowing again.
3. I get at most one push for each landing, and only while I'm on the bed.
4. Landing just after my partner takes over their bounce. Whatever heights we fall from, between one
   floor and seven, I gain if I land:
   - 0.2 to 0.75 seconds later, and neither of us pushes. Up to 0.6, I gain at least a tenth of a
     floor. If I fell no further than they did, I gain from 0.01 on.
   - 0.2 to 0.5 seconds later, and any push comes within 0.1 seconds of that acrobat's ●. With such
     pushes or none, so does any ▼ or ▽ that's in line with their ▓, even once they're on the bed.
   - 0.35 to 0.45 seconds later, and any push comes 0.25 to 0.55 seconds after that acrobat's landing.
5. A window scores only for the named performer, in the called order.
6. The height chart shows every transfer.
7. I'm never stuck: whatever I've pressed, the routine can still be finished.
8. A saved record is never lost or replaced by a worse one. A run with any time at half speed is never
   shown as a full-speed result, and never replaces one.
9. In a show, time comes only from a window that scores, once, and by exactly its amount. Nothing
   scores after the end.
10. A show's calls are the same however and whenever I play it.
11. Nobody catches a window late on the way up, or from more than a quarter of a floor below it.
    Nobody catches a sill that their flight's peak doesn't get to, or is drawn on one.
12. When a hint says to press now for a window, a press at that instant gets that window.
13. If I push at each ● when the hint announces a steal, the called performer gains.

## Other rules

### Moves
- Both acrobats start in the first floor's window, and the clock starts at the first drop.
- An early push that counts as one at the ● shows at once, and its ● goes, but it acts at the bottom of
  the bed. How early it is goes by the ● as it stood at the press. If the partner's key then moves the
  bottom, the push still waits for it.
- A transfer is counted when the first of the two leaves the bed. With no pushes, nothing passes from a
  lag of 0.8 seconds on.
- A wall step that comes late in a flight holds the acrobat just above the bed until it has run out.
- Resting gives up any bounce above the sill. Both acrobats may rest on one floor.
- Pressing rest again in the air calls the reach off, and so does landing.
- Feet that are exactly level with a sill on the way down catch it at once, like those just below it.

### Scoring
- A performer who is already sitting in a window when it's called has to leave it and come back.
- In a routine, resting in a window that isn't called costs nothing but time. A routine can't be failed.
- Two rests with no tick of the clock between them are one instant, even if one is a late catch, so the
  order of two keys within a frame makes no difference. The one who's called counts as first, though
  the call never changes how they move. That instant spoils the window only if neither scores.
- Par earns three stars, up to half as long again earns two, and finishing earns one, at either speed.
- The clock rounds up to a tenth of a second. So a routine's time that reads the same as its record is
  a tie, and a countdown reads 0:00.0 only once the show is over.
- A window that scores at a show's last instant counts, and any time that it adds keeps the show going.
- In a show, each pair of calls (1 and 2, 3 and 4 and so on) names both performers.
- Enter after Top of the Bill starts the chosen show, and Enter after show 99 starts show 1.

### Lanes and hints
- The ▓ runs from 0.2 seconds after a landing up to the ●, and the rest of a time on the bed is ░. The
  cell in which it starts is ░, unless the partner's ▼ or ▽ is in that cell and late enough.
- The ▓ is two cells wide or more until it slides over the line, and a landing 0.3 seconds after the
  partner's is in line with it. After a hop of under a twentieth of a floor, the ● can come too soon
  to leave room for that.
- Every hint that times a landing aims at the ▓. A partner in a window has none yet, so that hint says
  to drop them when their ▽ is 5 cells left of the ▼. Wall steps are suggested only if they'd end on
  the ▓. A steal that's coming from elsewhere is still announced, if steps can't move it there.
- A steal is announced only if it's half a floor or more with no keys, and still goes to the called
  performer, by the end of those same landings, with a push at each ●. That has to hold wherever in its
  frame each ● falls, and whether or not I push for one that's on the line already. "Coming up" is
  what happens with no keys, so it can show a steal that the hint doesn't announce.
- A hint says to press now for as long as a late catch would still get the window. It asks for a rest
  in any window only while a press would get one, and otherwise for a push.
- While the called performer is reaching for a window above the called one, the hint names that window
  and says to call the reach off.

### The screen
- If several transfers share a column of the chart, its mark is their count, or # from ten on.
- A bar that would rise above the chart stops at its top row. A label is left out if a bar or a
  later label is in its way, and the pause screen still gives that transfer's size.
- Feet are drawn in the nearest row, or in the next one down if that has a sill above the flight's peak.
- In a show, what a window added shows beside it for a second and a half, even if that's "+0 s".
- The game waits while the terminal is smaller than 80 by 24.

### The records file
- It's read at the start, and again whenever a record is saved. A finish that another copy of the game
  has already matched or beaten there isn't a new record.
- An empty file counts as damaged. With no home folder and no `--records`, nothing is saved.
- While records aren't being saved, each finish tries again. If that works, it saves all that were
  kept, and the warning goes. A save waits up to two seconds for another copy's, and then fails.
