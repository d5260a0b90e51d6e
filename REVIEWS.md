# Reviews

## 2027-01-09, at 394dedd

### Bugs
1. **Doing what "Here comes the steal" says can turn the steal round.**
   - Input, in the built program at 80 by 24: start Seesaw, where Fay 5 is called, and press S. Press F
     as Fay's ● meets the line, at about 1.1 seconds. Press L at 3.3, and F at Fay's next ●, at about
     3.8. From 4.0 the hint is "Here comes the steal: push J, then F.", under "Coming up: Fay steals
     about 0.7". Press J as Jun's ● meets the line, at 4.4, and then F at Fay's, at 6.9.
   - Right answer: Fay gains, or else the hint doesn't ask for those pushes. The hint promises her a
     steal for two named pushes, and the first of them is what makes her lose.
   - What it did: as soon as J is pressed, the lanes say "Coming up: Jun steals about 1.5". The pause
     screen then has "at 0:07.2: Jun took 1.50 floors from Fay." Ignoring the hint, and pressing
     neither key, gives "at 0:07.1: Fay took 0.71 floors from Jun."
   - The timing isn't delicate. With L at any of seven times from 3.15 to 3.45 seconds, Fay lost from
     0.93 to 1.53 floors. In random play, pushing at each ● cost the called performer bounce from about
     2% of the frames that showed this hint.

### For the owner to decide
1. **A late press misses a window that the peak didn't get to** (open question 1 in NOTES.md). In Seesaw,
   push Fay alone to a peak of 4.8. At 80 by 24 she's drawn in the lit window 5, level with its sill,
   and S as she falls rests her in window 4. That's the surprise that the ticket complains of, and its
   words allow no such exception. But catching it would be free height, which SPEC.md rules out.
2. **The waiting hint stays after a press that came too early.** In show 1, push Fay twice, and press S
   on her way up to 3.1. The hint goes on saying "Press S when Fay has fallen clear of window 3.", but
   she's reaching for window 3, so she never does. She rests there, and the header says "spoiled by a
   rest". A second press would have called the reach off, and no hint says so.

### What was tried, with nothing else found
- **Late catches and hints:** 400 shows of random keys, in tests that weren't committed. None of 693 late
  catches came on the way up, from too far below or above the peak. Every "press now" got its window,
  and nobody was on the bed for more than 1.7 seconds. The hints answered the first twelve calls of all
  99 shows. In the built program, a late catch scored, and a drop with a second press got the window
  below.
- **The ▓:** from every pair of floors, with pushes up to 0.3 seconds after the ●, and at 8,613 moments
  of random play. Within the heights and pushes that README.md gives, a landing on it always gained.
- **Records, in the built program:** links, dangling links, odd and long names, a missing folder, no home
  folder, a folder or a device as the file, an empty file and one cut short. Also a file replaced and
  then removed during play, and three copies that shared a file and were then killed. No saved record
  was lost, and each failed save brought the warning.
- **The terminal:** the clock kept real time up to 480 by 135, and with a key repeating 100 times a
  second. It waited while the terminal was too small. A hang-up ended the game, and 4,000 random keys
  with resizes didn't.
- **Not tried:** a file that the player has no permission to read or write.
