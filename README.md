# Borrowed Bounce

A terminal game for two hands. Fay and Jun share a trampoline at the foot of a wall with seven floors
of windows. Alone, neither gets past the fourth. But land while your partner is still sinking into
the bed, and you can leave with their bounce, though landing too soon can give bounce away. Each of
the five routines calls for windows in order, and you score one by resting in it with the performer
that it names. After those comes the Encore, with 99 shows against the clock.

    stet build
    tmp/main

It needs a terminal of at least 80 by 24 with Unicode. It works with 16 colors, where the wall is plain
red, and looks best with 256 and 33 rows or more.

## Playing

| Fay | Jun | Move |
|-|-|-|
| F | J | **Push**, once for each landing. It's strongest at the bottom of the bed. |
| D | K | **Step** on the wall, to land 0.2 seconds later. A flight has three steps. |
| S | L | **Rest** in the next window on the way down. Press again to drop out of it. |

Space pauses and Q quits. During a pause, ← and → go through the transfers, H plays at half speed,
R restarts and Esc opens the menu. A line near the bottom always suggests a next move.

A rest that's just late still counts. Press it while an acrobat is falling, with their feet no more than
a quarter of a floor below a sill, and they catch that window at once, even during a wall step. It
scores, is flying or spoils like any other rest. You can't catch a window that the flight's peak never
got to, or the one that you dropped out of on that same fall. There the press reaches for the window
below. So to pass a window by, wait until you've fallen clear of it.

Half speed is for practice. Once a run's clock has advanced at half speed, it has a ½ before the clock
and after its stars. The menu shows each routine's fastest full-speed finish, and the fastest
half-speed one only where there's none.

The two lanes beside the bed show each next landing, sliding toward the line that marks the present:

    Fay ┃····▼░░░▓▓▓●░░░░░░░░░░░░░·····
    Jun ┃·········▼░░░▓▓▓●░░░░░░·······

Push as ● meets the line. A push on the bed that's up to 0.1 seconds early, by the game's clock, counts
as one at the ●. To steal, get one acrobat's landing (▼) in line with the other's ▓, as Jun's is here.
The ░ before it is too soon, and can give bounce away. For an acrobat in a window, ▽ is where they'd
land if they dropped now.

You can trust the ▓ when both fall from between one floor and seven, and each of them either doesn't
push or pushes within 0.1 seconds of their ●, before it or after. After a lower or a higher fall, or with
a push at another time, a landing on it can still lose.

Above the lanes, the chart traces both heights. Each transfer has a ▲ in the color of whoever gained,
and one of a tenth of a floor or more has a bar for the height that was borrowed.

## The Encore

On the menu's last row, ← and → choose a show from 1 to 99. Its calls never run out, and they're the
same every time. Each set of six has floors 2 to 7 once each.

The clock counts down from 1:00.0, starting at the first drop. Each window adds 3 seconds, or 8 if
it's *flying*: your partner isn't resting when it scores, and nobody has come to rest without scoring
since the window before. The header says "spoiled by a rest" once somebody has. If both come to rest at
one instant, neither window is flying. After every twelve windows, both amounts shrink by a second,
down to nothing.

The show ends at 0:00.0. Enter then starts the next one, and R repeats it. The suggestions are the same
as in a routine, and they park one acrobat at a time, so you'll do better by keeping both going.

## Records

Each routine keeps its best time, and each show its best result: most windows, then most flying. A
show counts only if it reaches 0:00.0 with at least one window. A result at half speed has a ½, and
ranks below any at full speed. A finish that sets a record says "New record", and is saved at once. A
tie sets none.

The records are in .borrowed-bounce in your home folder, or wherever `tmp/main --records FILE` says.
Several copies of the game can share a file, and the better record wins.

If the file is unreadable, damaged or something else's, it's left untouched. Then, or if saving fails,
the menu and the finish screen say "Records aren't being saved", and new records last only until you
quit. To start afresh, move the file away.

## What's proved

An acrobat's *bounce* is their share of the energy, which in the air is the height of their peak.
Pressing rest in the air starts a *reach*, unless it catches a window late.

- **There's no free height.** Only a push adds to the energy of the acrobats and the bed, by 25% to
  100% of 1.45 floors. Otherwise an acrobat's bounce grows only by a transfer, which needs both of
  them on the bed and costs the partner exactly the same.
- **Nobody climbs to the fifth floor alone.** Once an acrobat's bounce is under five floors, counting
  a push that's still to come, it stays there until they borrow again, whatever they borrowed before.
- **Borrowed height wears off.** Each landing costs a third of the bounce above half a floor. So even
  with a full push, it takes away a third of what's above 4.85 floors.
- **A push works exactly when that acrobat is on the bed and hasn't pushed since landing.** One that's
  held for the ● is never lost, and comes as they turn, with the strength that it was given. Which
  pushes are held, and that they match a push at the ●, is only tested.
- **A flight allows exactly three wall steps,** and none adds any bounce.
- **A reach catches the next window on the way down,** even one that the peak only just gets to.
  Nobody comes to rest without a reach or a late catch.
- **A press catches a window late exactly when the acrobat is falling, isn't reaching, and is a quarter
  of a floor or less below its sill,** unless they dropped out of it on that fall or peaked below it.
  No rest is ever above the flight's peak.
- **Pressing rest once gets the window that's within reach,** and the hints suggest "any window" only
  while there is one. That a hint names the right window, at the right moment, is only tested. Nothing
  is proved about a steal that a hint announces.
- **Nothing is taken away unasked.** Only an acrobat's own key uses up their push or a wall step, or
  drops them from a window. A reach lasts until they call it off or come down. Bounce is lost only to
  a landing, a rest or the partner.
- **A window scores exactly when it's the next one called and its named performer comes to rest in
  it.** One arrival never scores twice.
- **Nobody stalls in the air or alone on the bed, and two on the bed never both stall.** One can be
  held up only while the other is more than one and a half times as deep in the bed.
- **The row that's chosen for an acrobat's feet is below every sill above their flight's peak,** at any
  size of screen. That the feet and the sills are drawn in those rows is only tested.
- **The chart's history is true.** Each sample has each acrobat's own height, and none is missed. Each
  transfer is there once, with who gained, when and how much. Nothing is changed later, and the search
  for the transfers in a stretch of time finds them all.
- **A run counts as half speed exactly when its clock has advanced at half speed,** and only a new run
  clears that.
- **A show's calls depend on its number alone.** Each set of six has floors 2 to 7, the first call is
  floor 4 or lower, no floor comes twice running, and no performer three times.
- **In a show, time comes only from a window that scores,** once, and by exactly its amount. The show
  ends exactly when that time has run out, and nothing scores afterward.
- **A window is flying exactly when the partner isn't resting and no rest has spoiled it.** A rest
  spoils it unless a window scores at that instant, and it stays spoiled until it scores. But if both
  come to rest at one instant, neither window is flying. One that has just scored as flying then adds
  only the smaller amount.
- **A finish sets the record exactly when it has scored a window, and the game knows of none as good.**
  Times are compared as the clock reads them. The running game never forgets a record or replaces it
  with a worse one. A half-speed run never sets a full-speed record, or replaces one.
- **A save merges the file's records with the game's, and loses none** except to one that's as good or
  better. Reading and writing the file, and saving as soon as a run ends, are only tested.

The proofs take the bed's formula as given. They stop short of the keys and the timer that drive the
game, and of the drawing on the screen. Overflow and indexes are checked at run
time.

## What's only tested

- Who gains from a shared landing, and how much. The lags that NOTES.md gives for a steal are tried
  from every pair of floors, and from a sample of the heights between them. Loose pushes are sampled.
- That two who share the bed are off it within three seconds. The proof doesn't rule out that they
  hold each other up by turns.
- How long a fall takes, how a push's timing sets its strength, and that a wall step is worth 0.2
  seconds wherever it comes.
- That a push up to 0.1 seconds early does just what one at the ● does, and that any other acts at
  once. The key is tried at every tick of a sample of landings, alone and shared.
- That a ▼ or ▽ in line with the ▓ gains. The lanes are read back at every lag up to half a second
  from every pair of floors, and at a sample of other lags and heights. So is the width of the ▓.
  Pushes up to 0.1 seconds either side of the ● are sampled.
- That the lanes' forecast is what happens if no key is pressed.
- That the called performer gains a steal that a hint announces, with a push at each ●. The game
  rehearses those pushes before it shows the hint, and the tests take the hint up throughout random play.
- That the suggestions finish every routine, whatever was pressed before and even with sloppy
  timing, and that every par can be made. A drop that they time, or the wall steps that they ask
  for, end on the ▓.
- That a press gets the window that a hint says to press now for. The hints' words are tried throughout
  those routines, and at every tick of a sample of falls. From a sample of flights that can get the
  called window, obeying them does get it, even after a reach for a higher one.
- That the order of two rests at one instant makes no difference, and that a late catch which finishes
  a routine brings the finish screen and saves its record.
- That the chart draws its history truly. Its lines, bars, labels and marks are read back against its
  scale, with their colors and at several sizes.
- That a finish is credited to the routine or the show that was played, and the stars that it earns.
- That no two shows share their first twelve calls, which is tried for all 99, and that their sets are
  freshly shuffled. The suggestions answer the first eight calls of a sample of shows.
- That the records outlast a kill, a full disk and a power cut at each step of a save, and that copies
  which save at the same time keep each other's.
- That a foreign or damaged file is left untouched. A sample file is cut at every length, and changed in
  every bit.
- That the screen shows the countdown, each window's added time, a spoiled window, "New record" and the
  warning. These tests mostly place the acrobats at their windows, to get exact times.
- That the header, the finish screen and the menu show ½ for just the half-speed runs.
- That with 16 colors or 256, nothing but the wall's mortar is in the color of its own background. This
  is tried on a sample of screens.
- The keys, the pause screen's totals and the rest of the drawing.
