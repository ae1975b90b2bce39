# Reviews

## 2027-01-07, after Ctrl-N
**No bug found.** All of this was tried on the built program, in a terminal:
- Ctrl-N, Enter, Tab and Ctrl-X, singly, twice and in bursts. Pastes, other control keys, a long
  queue, and screens from 80 by 24 down to nothing.
- Replays on both sides of the 0.35 seconds, and an output that takes 90 or 400 ms to write.
- 1,600 random keys, subs and replays. None of the 174 captions that went up broke a rule.
- Names in several scripts, 20 odd or broken rosters, odd feed lines, and very short and long holds.
- Files that were links, cut short, locked, replaced, moved or swapped for a pipe. Signals, a frozen
  terminal, a restart after a kill, and two desks at once.
- A feed of 400,000 lines that was corrected during a hold. With 5,000 players, a typed name reached
  the output in 70 ms.

Setting the computer's clock wasn't tried.

### For the owner to decide
These follow the rules as written, but could hurt. They use the demo roster and the feed
`lineup HAW 0 3 11 23 34`. README.md doesn't spell out the first two.

1. **Should a second desk be refused an output that's in use?** With Okafor half a second into his 4,
   start another desk with the same `--out`. It empties the output, even if it then exits for lack of
   a terminal. The first desk still shows Okafor on air, and logs 4 seconds as `aired`. Two desks that
   both run overwrite each other's captions, and log them all as `aired`. Neither warns.
2. **Should the desk warn when a save of the feed drops the scorer's lines?** Open the feed in an
   editor, let the scorer add `sub HAW 23 33`, and save. The sub is gone, which counts as a
   correction, so Okafor's caption airs while he's on the bench. Editing is how README.md says to
   mend a line.
3. **Is a quarter of a second enough when something stalls?** A terminal that froze half a second
   before a known replay left the caption in the output for 0.1 s of it. With writes of 400 ms, a
   caption ran 0.15 s into a known replay. A desk that was suspended for 3 seconds kept its caption
   up through a sub and a whole replay, and logged it as `aired`. None of these brought a warning.
4. **Should the desk warn of a log that ends inside a quoted name?** If a crash leaves it ending in
   `HAW,8,"Gary Trent, J`, new rows begin on a new line, as they should. But a CSV reader takes them
   as part of that name, so two captions that aired had no rows of their own.

README.md gives these as limits, and each happens as it says:
- Okafor airs from the bench, with no warning, if his sub runs on from a comment that has no newline,
  if the scorer writes it to a feed that an editor has replaced, or if he's taken out by an edit
  that keeps the file's size and time.
- He does so with only a red line if the sub is bad, as `sub HAW 23 33 #23 fouled out` is.
- He stays up through his sub if the scorer writes every 0.4 s after a correction.
- A save that stalls for 0.7 s cuts and pulls every caption. A scorer who stalls after
  `sub HAW 23 5` on the way to `50` lets #5's caption air.
- A replay that's stamped an hour ahead, or ended a few seconds ago, holds no caption.
- A killed desk leaves its caption in the output, and its captions get no rows.
- An output that can't be written keeps its caption up through a sub, with a warning.

Smaller things:
- The red "#23 Jordan Okafor is already on air." stays after he has come down, until the next search
  or Tab.
- Once Tab has scrolled a long queue, it stays scrolled, so the caption that Ctrl-N puts first can be
  out of sight. Tab brings it back, but Page Up doesn't.
- Esc and then a capital O within 30 ms, as a slow link might deliver them, are read as another key.
  After `zz`, Esc and `Okafor` left the search as `zzafor`.
