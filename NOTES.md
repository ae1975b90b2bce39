# Notes

## Open questions
None.

## Rules that must always hold
1. A caption is on air only while its player is on court.
2. When a player is substituted off, their caption leaves the queue.
3. A caption stays up for its minimum hold. While the desk runs, there are only two exceptions:
   - It comes down at once when its player goes off.
   - It gives way to a replay that's announced too late for it to finish, or as rule 15 allows. It
     comes down a quarter of a second before the replay, or at once if that time has passed.
4. No caption is on air during a replay that has been announced.
5. Two captions are never on air at once.
6. A caption is never queued twice.
7. A caption never waits without a true reason that the operator can see.
8. A save of the feed that never pauses for half a second pulls or cuts only the captions that its
   finished text calls for.
9. No caption goes up while the desk waits for a save to finish, or for a line to be finished.
10. A comment never changes what its line means.
11. Once the feed has stayed unchanged for half a second, the court and the replays are the same
    with or without its last newline.
12. Unless the desk is warning about it, the output holds just the caption on air, and nothing after
    the desk ends.
13. A caption that never reached the output is never recorded as aired.
14. Each caption that leaves the desk gets exactly one true row, and no earlier row is ever changed.
15. A replay that the desk knew of when a caption went up never cuts it short, unless the write took
    over a tenth of a second. Rule 4 comes first if the computer's clock is set during the hold.
16. After Ctrl-N for a player on court, no other waiting caption airs before theirs, unless the
    operator or the scorer changes something.
17. Ctrl-N never drops another caption, or changes the order of the others.
18. A name typed in full, alone, never ranks below a name that wasn't.
19. A terminal that takes no output never keeps a caption on air, or lets one go up that the
    operator has stopped.
20. One desk never changes the output of another that's running.

## Other rules
- A caption comes down as soon as it has had its hold. The operator can't take it down sooner.
- A replay that's already over when the desk reads it cuts no caption.
- A caption for a player on the bench can be queued. It waits, however long, and others pass it.
- A caption that was pulled or cut isn't queued again when its player returns or the replay ends.
- An exact jersey number ranks first, then a team that was typed, then a name typed in full, and
  then the closest match. A tie goes to a player on court, and then to the name that has more of the
  typed words whole. Rule 18 comes first if a word of a name is also a team or a number. The order
  changes only when the search does.
- A name is typed in full if every word of it is, in any order, and twice if it has a word twice.
  Commas and periods don't matter there. Only spaces part words, so Álvarez-Reyes is one.
- A search ignores case and accents, in a team too, and takes ss for ß, ae for æ and ' for ’. A team
  counts only as a whole word beside another word.
- A search holds 100 bytes. More typing, or the rest of a paste, is dropped.
- With nothing typed, the desk lists who is on court, and Enter queues nobody.
- Ctrl-N for a player who is already queued moves their caption to the front. It's still the same
  caption, so the move adds no row to the log.
- Ctrl-N for the player on air is refused, as Enter is, and still clears the search and the mark.
  With nothing typed, with no match or after Ctrl-Q, it leaves even those alone.
- 0 and 00 are different jerseys. A team's case doesn't matter, and a lineup may have any size.
- A roster with a mistake, or with no players, stops the program from starting.
- The feed is read from its top at the start.
- A last line with no newline counts as an added line once the feed has stayed unchanged for half a
  second, also at the start. Finished lines before it count at once. In a correction it counts with
  the rest, after the one wait.
- If that line later gains just its ending, LF or CR LF, it doesn't count again, and lines after it
  are added lines. Any other change to it is a correction, and so is losing a newline that it had.
- A line has to be UTF-8, but its comment needn't be. A team such as #A would start a comment, so
  the feed can't name one.
- The latest bad feed line is shown until it's corrected, with a count of earlier ones, and captions
  carry on. If it names an unknown player, it still counts for the others.
- A sub that brings on a player who was already on court, and a lineup that names one twice, are bad
  lines, but still count. An unknown player, or one who wasn't on court, is reported in their place.
- When the feed no longer begins with the lines already read, the desk waits until it has stayed
  unchanged for half a second, and takes it as one correction, even if it's empty. The court and the
  replays become what it now says. Only the captions of players who are then no longer on court are
  pulled.
- Any change to the file's text or time starts that half second again. If the feed again begins
  with the lines already read, the wait ends at once, and further lines count as added.
- During the wait for a save, the court and the replays stay as last known, and nothing is pulled.
  The caption on air finishes, unless a known replay cuts it, even one that the save cancels.
- During the wait for a save or a line, the keys work as usual, and every queued caption says
  "held: the feed is being changed", unless the output can't be written.
- The warning about the scorer's clock goes by the latest added replay, timed when its line counts.
  It holds no caption, isn't a bad line and doesn't hide one, and stays while the feed is lost.
- A replay that's in the feed at the first read, even with no newline, or that comes in a
  correction, neither raises nor clears that warning. Nor does a replay line that's bad. If the feed
  is missing at the start, its first read is when it appears.
- A feed that comes back after being missing follows the same rule, counted from its return.
- While the feed is missing or unreadable, the caption on air finishes and the others wait. It has
  to be an ordinary file.
- Ctrl-Q empties the queue. Ctrl-Z does nothing, since a suspended desk couldn't end a caption.
- A caption's hold and its row's start are counted from when the output got it. The 0.35 seconds
  that it needs to spare before a replay are counted at the tick, before the write.
- If the next caption can't be written, as on a full disk, the desk still tries to empty the output.
- The output is always written once more at the end. If that fails, it counts as not emptied, even
  if the desk had no caption in it.
- A line break in a name is LF, CR, CR LF or any of Unicode's others. The log keeps the name as the
  roster has it, in quotes where CSV needs them.
- A caption that has had its whole hold when the desk is stopped has aired, and isn't "cut: quit".
- Rows that wait for a caption to be taken out keep their own times. They bring no warning about the
  log, and are written when the desk ends.
- A log that another program has locked counts as one that can't be written, and is waited for only
  at the end. A slow one holds up nothing but the desk's exit.
- A second SIGINT kills the desk outright, even while it waits for the log. Ctrl-C is only a key.
- The log's rows end in LF. An old log's header may end in CR LF, or follow a byte-order mark. It's
  checked only at the start.
- The output and the log have to be ordinary files, or links to them. Neither may be the feed, even
  while that's missing. A start that's refused for a path leaves no new file behind.
- A desk lets go of its output once it has emptied it for the last time, even if its exit still
  waits for the log or the terminal.
- An output that can't be locked, as on a disk with no locks, counts as one that can't be written.
- A hard link to another desk's output isn't refused as an output, since a write replaces only the
  name that it was given.
