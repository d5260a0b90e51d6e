# Reviews

## 2027-01-09, at 394dedd

### Bugs
1. **Doing what "Here comes the steal" says can turn the steal round.**
   - Input, in the built program at 80 by 24: start Seesaw, where Fay 5 is called, and press S. Press F
     as Fay's ● meets the line, at about 1.1 seconds. Press L at 3.3, and F at Fay's next ●, at about
     3.8. From 4.0 the hint is "Here comes the steal: push J, then F.", under "Coming up: Fay steals
     about 0.7". Press J as Jun's ● meets the line, at 4.4, and then F at Fay's, at 6.9.
   - Right answer: Fay gains, or else the hint doesn't ask for those pushes. The hint promises her a
     steal for two named pushes, and the first of them is what makes her lose.
   - What it did: as soon as J is pressed, the lanes say "Coming up: Jun steals about 1.5". The pause
     screen then has "at 0:07.2: Jun took 1.50 floors from Fay." Ignoring the hint, and pressing
     neither key, gives "at 0:07.1: Fay took 0.71 floors from Jun."
   - The timing isn't delicate. With L at any of seven times from 3.15 to 3.45 seconds, Fay lost from
     0.93 to 1.53 floors. In random play, pushing at each ● cost the called performer bounce from about
     2% of the frames that showed this hint.

### For the owner to decide
1. **A late press misses a window that the peak didn't get to** (open question 1 in NOTES.md). In Seesaw,
   push Fay alone to a peak of 4.8. At 80 by 24 she's drawn in the lit window 5, level with its sill,
   and S as she falls rests her in window 4. That's the surprise that the ticket complains of, and its
   words allow no such exception. But catching it would be free height, which SPEC.md rules out.
2. **The waiting hint stays after a press that came too early.** In show 1, push Fay twice, and press S
   on her way up to 3.1. The hint goes on saying "Press S when Fay has fallen clear of window 3.", but
   she's reaching for window 3, so she never does. She rests there, and the header says "spoiled by a
   rest". A second press would have called the reach off, and no hint says so.

### What was tried, with nothing else found
- **Late catches and hints:** 400 shows of random keys, in tests that weren't committed. None of 693 late
  catches came on the way up, from too far below or above the peak. Every "press now" got its window,
  and nobody was on the bed for more than 1.7 seconds. The hints answered the first twelve calls of all
  99 shows. In the built program, a late catch scored, and a drop with a second press got the window
  below.
- **The ▓:** from every pair of floors, with pushes up to 0.3 seconds after the ●, and at 8,613 moments
  of random play. Within the heights and pushes that README.md gives, a landing on it always gained.
- **Records, in the built program:** links, dangling links, odd and long names, a missing folder, no home
  folder, a folder or a device as the file, an empty file and one cut short. Also a file replaced and
  then removed during play, and three copies that shared a file and were then killed. No saved record
  was lost, and each failed save brought the warning.
- **The terminal:** the clock kept real time up to 480 by 135, and with a key repeating 100 times a
  second. It waited while the terminal was too small. A hang-up ended the game, and 4,000 random keys
  with resizes didn't.
- **Not tried:** a file that the player has no permission to read or write.

## 2027-01-09, at 1f2f920

This one looked where the review above didn't. It found no new bug. The code hasn't changed, so that
review's bug and questions still stand.

### For the owner to decide
1. **A push that's a frame or two early can turn a steal round, and still reads "push 100%".** In the built
   program, start Warm-up, press S, and press L as soon as Jun's ▽ is in line with Fay's ▓. The lanes say
   "Coming up: Jun steals about 0.5". Push J at Jun's ●. If F comes as Fay's ● meets the line, Jun takes
   0.58 floors. If it comes about 0.04 seconds sooner, with the ● in the cell beside the line, Fay takes
   0.20 from Jun. The screen says "Fay push 100%" both times, so nothing tells the player what went wrong.
   README.md names this gap, but someone who aims at the ● will often be that early. A push that's late by
   0.1 seconds does no harm. It's different from the bug above, where both pushes are on time.
2. **With 16 colors, the sills and the chart's floor lines can't be seen.** Run `TERM=xterm tmp/main`, with
   no COLORTERM, and start Warm-up. Every sill is red on red, and the chart's lines for all but the called
   floor are black on black. It's the same with TERM set to screen, tmux, linux or vt100. The game can
   still be played, but a late catch is judged by the sill, and README.md doesn't ask for 256 colors.

### What was tried, with nothing else found
- **Rule 4 of NOTES.md,** on a copy of the bed's formulas in C: 1.5 million random landings for each of its
  promises, and none broke one. Outside its heights, a landing 0.2 seconds after a partner's idle hop loses
  0.04 floors from a peak of 4.8, and 0.25 from 7, as README.md warns. A search for the longest time on the
  bed found 2.3 seconds. It got to just under 3 only with less bounce between the two than play can leave.
- **The other hints that time a steal,** in a test that wasn't committed, over 450,000 frames of random play.
  All 15,390 hints to step ended on the ▓ and gained, with pushes at the bottom. So did all 313 timed drops
  and 8,233 landings in line with the ▓. No steal of over half a floor came without a caption.
- **Whole runs in the built program,** by a script that read the hints and the lanes, at 80 by 24, 81 by 33
  and 200 by 50: all five routines, and shows 1 and 99. Enter led on rightly from Top of the Bill and from
  show 99. After a restart, the menu had the result of each routine and of show 1. A later half-speed finish
  left a full-speed record alone.
- **Where the records go:** a home folder that's a link, relative or empty, and a .borrowed-bounce that links
  out of it. `--records` with `..` after a link, a name that isn't UTF-8, `-`, nothing, or given twice. A
  folder removed during play, and a limit on file size. Each was saved, warned of or refused, and a file of
  mode 600 kept its mode.
- **The terminal:** Ctrl-Z and `fg`, and a stop signal, cost no time on the clock. Function keys, control keys,
  a paste and an arrow key that came in two parts did no harm. Nor did sizes from 0 by 0 to 1000 by 24 and
  80 by 400. Warm-up was finished with NO_COLOR, and with TERM=dumb. A pipe as input or output is refused.
- **Not tried:** a file that the player has no permission for, since this review ran as root, and a save that
  has to wait two seconds for another copy's, which it didn't manage to set up.
