# Reviews

## 2027-01-07, after Ctrl-N
**No bug found.** All of this was tried on the built program, in a terminal:
- Ctrl-N, Enter, Tab and Ctrl-X, singly, twice and in bursts. Pastes, other control keys, a long
  queue, and screens from 80 by 24 down to nothing.
- Replays on both sides of the 0.35 seconds, and an output that takes 90 or 400 ms to write.
- 1,600 random keys, subs and replays. None of the 174 captions that went up broke a rule.
- Names in several scripts, 20 odd or broken rosters, odd feed lines, and very short and long holds.
- Files that were links, cut short, locked, replaced, moved or swapped for a pipe. Signals, a frozen
  terminal, a restart after a kill, and two desks at once.
- A feed of 400,000 lines that was corrected during a hold. With 5,000 players, a typed name reached
  the output in 70 ms.

Setting the computer's clock wasn't tried.

### For the owner to decide
These follow the rules as written, but could hurt. They use the demo roster and the feed
`lineup HAW 0 3 11 23 34`. README.md doesn't spell out the first two.

1. **Should a second desk be refused an output that's in use?** With Okafor half a second into his 4,
   start another desk with the same `--out`. It empties the output, even if it then exits for lack of
   a terminal. The first desk still shows Okafor on air, and logs 4 seconds as `aired`. Two desks that
   both run overwrite each other's captions, and log them all as `aired`. Neither warns.
2. **Should the desk warn when a save of the feed drops the scorer's lines?** Open the feed in an
   editor, let the scorer add `sub HAW 23 33`, and save. The sub is gone, which counts as a
   correction, so Okafor's caption airs while he's on the bench. Editing is how README.md says to
   mend a line.
3. **Is a quarter of a second enough when something stalls?** A terminal that froze half a second
   before a known replay left the caption in the output for 0.1 s of it. With writes of 400 ms, a
   caption ran 0.15 s into a known replay. A desk that was suspended for 3 seconds kept its caption
   up through a sub and a whole replay, and logged it as `aired`. None of these brought a warning.
4. **Should the desk warn of a log that ends inside a quoted name?** If a crash leaves it ending in
   `HAW,8,"Gary Trent, J`, new rows begin on a new line, as they should. But a CSV reader takes them
   as part of that name, so two captions that aired had no rows of their own.

README.md gives these as limits, and each happens as it says:
- Okafor airs from the bench, with no warning, if his sub runs on from a comment that has no newline,
  if the scorer writes it to a feed that an editor has replaced, or if he's taken out by an edit
  that keeps the file's size and time.
- He does so with only a red line if the sub is bad, as `sub HAW 23 33 #23 fouled out` is.
- He stays up through his sub if the scorer writes every 0.4 s after a correction.
- A save that stalls for 0.7 s cuts and pulls every caption. A scorer who stalls after
  `sub HAW 23 5` on the way to `50` lets #5's caption air.
- A replay that's stamped an hour ahead, or ended a few seconds ago, holds no caption.
- A killed desk leaves its caption in the output, and its captions get no rows.
- An output that can't be written keeps its caption up through a sub, with a warning.

Smaller things:
- The red "#23 Jordan Okafor is already on air." stays after he has come down, until the next search
  or Tab.
- Once Tab has scrolled a long queue, it stays scrolled, so the caption that Ctrl-N puts first can be
  out of sight. Tab brings it back, but Page Up doesn't.
- Esc and then a capital O within 30 ms, as a slow link might deliver them, are read as another key.
  After `zz`, Esc and `Okafor` left the search as `zzafor`.

## 2027-01-07, a second look
**One bug found.** The inputs use the demo roster, the feed `lineup HAW 0 3 11 23 34`, `--out` and
`--log`, unless they say otherwise.

### Bug: Ctrl-C doesn't stop the captions while the screen is frozen
- **Input:** Queue Okafor, Bell and Marić. With Okafor on air, stop the terminal's output, as
  test/studio.py does with `tcflow(TCOOFF)`. Wait a tenth of a second or more, and press Ctrl-C.
- **Right answer:** The output is emptied at once, with Okafor `cut: quit` and the others `removed`.
  README.md says that Ctrl-C quits at once and records just that, and gives no exception. The desk
  does so for SIGTERM on a frozen terminal, and for a Ctrl-C at the moment it freezes.
- **What it did:** Okafor stayed up, and then Bell and Marić went up for 4 seconds each. The output
  held captions for nearly 12 seconds after Ctrl-C, and all three rows say `aired`. The desk ended
  only when the terminal took output again.

It's the same if the terminal just stops reading until its buffer is full, as behind a link that has
stalled one way. Ctrl-Q, and Tab with Ctrl-X, wait too, so no key keeps a queued caption off the air.

### What else was tried
All on the built program, in a terminal:
- Moving the time of day that the desk reads, by seconds, an hour and decades, either way, during a
  hold and into a replay. Each hold kept its length, and each replay won.
- 60 loose searches, 20 awkward names, and 114 real players by surname and by full name.
- Editing keys, undo, keypad keys, split escape sequences, and Esc followed at once by other keys.
- 22 odd feeds, 10 odd replay times, 17 odd rosters, and 20 odd command lines or old logs.
- Writes that fail in the middle of a row, no file handles left, and two desks with one log.
- A slow terminal, constant resizing, a hangup under nohup, rarer signals and redirected streams.
- 15,000 rows in one run. Memory stayed under 7 MB, and no file was left open.

### For the owner to decide
1. **Should a whole name rank above a longer one that begins with it?** With `HAW,55,Isaiah
   Hartenstein` listed before `HAW,3,Josh Hart`, and both on court, `hart` and Enter airs
   Hartenstein. Even `Jalen Williams`, typed in full, airs a Jalen Williamson who is listed first.
   The desk takes these as ties, though NOTES.md's "the closest match" could be read otherwise.
2. **Should the desk wait a moment for a locked log when it ends?** Two desks with their own outputs
   and one log were sent SIGTERM together, each with a caption up. The log missed a row 20 times out
   of 20. That row is printed, as README.md says. But when a terminal was closed while another
   program had the log locked, two captions that had aired left no trace.
3. **Should a row's end follow the clock if it's set during the hold?** With `--hold 2s` and the
   clock set back 10 seconds, Okafor's row ends 8 seconds before it starts. Set ahead an hour, it
   shows an hour on air. Neither brings a warning.
4. **Should a bad lineup put anyone on court?** After `lineup HAW 0 3 11 33 34 #2nd half without 23`,
   Okafor airs from the bench. `#2nd` doesn't start a comment, so the last word counts as a player.
   There's only a red line, "the roster has no ##2nd for HAW".
5. **Should a sub that brings on a player who is already on court be reported?** `sub HAW 0 23`, a
   slip for 33, leaves four on court with no red line, and Johnson's caption would wait. Taking off
   a player who isn't on court is reported.

Smaller things:
- A paste whose closing sequence is lost swallows every key, even Ctrl-C, until one arrives. It was
  still doing so after 30 seconds.
- A space after Down moves the selection back to the top, though the list is the same. So `23`,
  Down, Space and Enter queues Okafor, and not Jones.
- With one replay from 0 to 2 seconds and another from 1 to 10, the desk first counts down to 2.
- An editor that saves an older copy of the log drops the rows added since, with no warning.
