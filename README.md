# Borrowed Bounce

Borrowed Bounce is a game of timing for one player, in a terminal. You control two acrobats, Fay and
Jun, with one hand each. They share a trampoline at the foot of a wall with seven floors of windows.
Alone, neither gets past the fourth. But if one lands while the other is still sinking into the bed,
they can leave with the other's bounce.

Each of the five routines calls for windows in order, and you score one by resting in it with the
performer that it names. After those comes the Encore, with 99 shows against the clock.

## Your first window

You need a terminal of at least 80 by 24 with Unicode. The game looks best with 256 colors and 33 rows
or more. It works with 16 colors, where the wall is plain red. Build it and start it from this folder:

    stet build
    tmp/main

1. The menu opens with `▸ Warm-up` chosen. Press **Enter**. The top row calls for `[Fay 2]`, and the
   hint near the bottom says `Press S to drop Fay onto the bed.`
2. Press **S**. The hint says `Build up Fay's bounce: press F as ● meets the line.`
3. Watch the ● slide left along Fay's lane, and press **F** as it meets the ┃, when the clock reads
   `0:01.1`. The screen says `Fay push 100%`. If you miss, push again at her next landing.
4. As she leaves the bed, the hint says `Press S now to rest Fay in window 2.` Press **S**.
5. She comes to rest, and the screen says `Fay at window 2`. The top row now has `✓Fay 2  [Jun 3]`, so
   you've scored the first window, and Jun is next. Play on, or press **Q** to quit.

## Playing

| Fay | Jun | Move |
|-|-|-|
| F | J | **Push**, once for each landing. It's strongest at the bottom of the bed. |
| D | K | **Step** on the wall, to land 0.2 seconds later. A flight has three steps. |
| S | L | **Rest** in the next window on the way down. Press again to drop out of it. |

Space pauses and Q quits. During a pause, ← and → go through the transfers, H plays at half speed,
R restarts and Esc opens the menu. During play, a hint near the bottom suggests a next move.

An acrobat's *bounce* is their share of the energy, which in the air is the height of their peak. Each
landing costs a third of the bounce above half a floor. A push adds from 25% to 100% of 1.45 floors,
by its timing. Pressing rest in the air starts a *reach* for the next window on the way down.

A rest that's just late still counts. Press it while an acrobat is falling and isn't reaching, with their
feet no more than a quarter of a floor below a sill, and they catch that window at once, even during a
wall step. It counts like any other rest. You can't catch a window that the flight's peak never got to,
or the one that you dropped out of on that same fall. There the press reaches for the window below. So
to pass a window by, wait until you've fallen clear of it.

Half speed is for practice. Once a run's clock has advanced at half speed, it has a ½ before the clock
and after its stars, and only a new run clears that.

The two lanes beside the bed show each next landing, sliding toward the line that marks the present:

    Fay ┃····▼░░░▓▓▓●░░░░░░░░░░░░░·····
    Jun ┃·········▼░░░▓▓▓●░░░░░░·······

Push as ● meets the line. A push on the bed that's up to 0.1 seconds early, by the game's clock, counts
as one at the ●. To steal, get one acrobat's landing (▼) in line with the other's ▓, as Jun's is here.
The ░ before it is too soon, and can give bounce away. For an acrobat in a window, ▽ is where they'd
land if they dropped now.

You can trust the ▓ when both fall from between one floor and seven, and each of them either doesn't
push or pushes within 0.1 seconds of their ●, before it or after. After a lower or a higher fall, or with
a push at another time, a landing on it can still lose.

Above the lanes, the chart traces both heights. Each transfer has a ▲ in the color of whoever gained,
and one of a tenth of a floor or more has a bar for the height that was borrowed.

## The Encore

On the menu's last row, ← and → choose a show from 1 to 99. Its calls never run out, and they're the
same every time. Each set of six has floors 2 to 7 once each, and the first call is floor 4 or lower.
No floor is called twice running, and no two shows share their first twelve calls.

The clock counts down from 1:00.0, starting at the first drop. Each window adds 3 seconds, or 8 if
it's *flying*: your partner isn't resting when it scores, and nobody has come to rest without scoring
since the window before. The header says "spoiled by a rest" once somebody has. If both come to rest at
one instant, neither window is flying. After every twelve windows, both amounts shrink by a second,
down to nothing.

The show ends at 0:00.0. Enter then starts the next one, and R repeats it. The hints are the same
as in a routine, and they park one acrobat at a time, so you'll do better by keeping both going.

## Records

Each routine keeps its best time, and each show its best result: most windows, then most flying. A
show counts only if it reaches 0:00.0 with at least one window. A result at half speed has a ½, and
ranks below any at full speed. A finish that sets a record says "New record", and is saved at once. A
tie sets none. The menu shows each record.

The records are in .borrowed-bounce in your home folder, or wherever `tmp/main --records FILE` says.
Several copies of the game can share a file, and the better record wins.

If the file is unreadable, damaged or something else's, it's left untouched. Then, or if saving fails,
the menu and the finish screen say "Records aren't being saved", and new records last only until you
quit. To start afresh, move the file away.

## What's proved, and what's only tested

`stet prove --thorough` proves the claims in the code for every input, and `stet test --thorough
--scripts` runs the tests, which try samples. The proofs take the bed's formula as given. They stop
short of the keys, the timer and the drawing, which are only tested. Overflow and indexes are checked
at run time.

**There's no free height.** It's proved that bounce grows only by a push or by a transfer, which needs
both on the bed and costs the partner exactly as much. It's lost only to a landing, a rest or the
partner, and a landing costs just what's said above. Whoever is under five floors, counting a push
that's still to come, stays under until they borrow again.

**Landing on the ▓ steals.** This is only tested, from every pair of floors and from a sample of other
heights, lags and pushes. So are the lanes' forecast and the size of a steal.

**Each landing has one push, and each flight three wall steps.** This is proved, and so is that only a
key uses one up, and that a push which is held for the ● is never lost. How timing sets a push's
strength, which early pushes count as on time, and a step's 0.2 seconds are only tested.

**A rest gets the window that's within reach.** It's proved that a reach catches the next window on the
way down, that a late catch works exactly as said above, and that no rest is above the flight's peak.
Nobody rests or drops without their key.

**Only the called window scores.** It's proved that a window scores exactly when it's next and its
performer comes to rest in it, and when it's flying or spoiled. That the order of two rests at one
instant makes no difference is only tested, and so are the stars.

**A show is fair.** It's proved that its calls depend on its number alone, and keep the rules above
for their floors. Time comes only from a window that scores, by exactly its amount, and nothing scores
after the end. That the shows differ from each other is only tested.

**You're never stuck.** It's proved that nobody stalls in the air or alone on the bed, and that two on
the bed never both stall. That those two are off it in three seconds is only tested. So is that the
hints finish every routine whatever was pressed before, and that every par can be made.

**The hints can be trusted.** It's proved that they suggest a rest in "any window" only while there is
one. That "press now" gets its window, and that an announced steal gains, are only tested.

**The screen tells the truth.** It's proved that the chart's history has every transfer once and misses
no sample of the heights, and that the row chosen for an acrobat's feet is below any sill that their
flight doesn't get to. What's then drawn is only tested, at several sizes and with 16 colors and 256.

**Your records are safe.** It's proved that a finish sets a record exactly when it has scored a window
and the game knows of none as good. No record is lost or made worse, in the game or when a save merges
it with the file's, and a half-speed run never sets or replaces a full-speed one. Reading and writing
the file are only tested, with damaged files, a full disk, power cuts and copies that save at once.
