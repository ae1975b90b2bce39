# Notes

## Open questions
None.

## Rules that must always hold
1. A caption is on air only while its player is on court, and it leaves the queue when they're
   substituted off.
2. No caption is on air during a replay that has been announced.
3. While the desk runs, a caption stays up for its minimum hold, with only two exceptions:
   - It comes down at once when its player goes off.
   - It gives way to a replay, a quarter of a second before that starts, or at once if that time has
     passed. A replay that the desk knew of when the caption went up never does this, unless the
     write took over a tenth of a second, or the computer's clock was set during the hold.
4. Two captions are never on air at once, and a caption is never queued twice.
5. A caption never waits without a true reason that the operator can see.
6. After Ctrl-N for a player on court, no other waiting caption airs before theirs, unless the
   operator or the scorer changes something. The others all stay queued, in their order.
7. A name typed in full, alone, never ranks below a name that wasn't.
8. A feed that's being written counts only as its finished text. No caption goes up while the desk
   waits for a save or a line, and a save that never pauses for half a second pulls or cuts only the
   captions that its finished text calls for. Once the feed has stayed unchanged for half a second,
   the court and the replays are the same with or without its last newline.
9. A comment never changes what its line means.
10. Unless the desk is warning about it, the output holds just the caption on air, and nothing after
    the desk ends.
11. Each caption that leaves the desk gets exactly one true row, so one that never reached the
    output is never recorded as aired. No earlier row is ever changed.
12. A terminal that takes no output never keeps a caption on air, or lets one go up that the
    operator has stopped.
13. One desk never changes the output of another that's running.

## Other rules

### Captions and keys
- The operator can't take a caption down early, short of stopping the desk. One that has had its
  whole hold by then has aired, and isn't "cut: quit".
- A caption that was pulled or cut isn't queued again when its player returns or the replay ends.
- A replay that's already over when the desk reads it cuts no caption.
- The 0.35 seconds that a caption needs to spare before a replay are counted at the tick, before the
  write. Its row's start is counted from after the write, as its hold is.
- A caption that Ctrl-N moves is still the same caption, so the move adds no row to the log.
- Enter and Ctrl-N clear the search and the mark even if the caption is refused. With nothing typed,
  with no match or after Ctrl-Q, they do nothing.
- Ctrl-Z does nothing, since a suspended desk couldn't end a caption.
- Ctrl-C is only a key, so a second one doesn't kill the desk as a second SIGINT does.
- With nothing typed, the desk lists who is on court.

### The search and the roster
- A tie between matches goes to a player on court, and then to the name that has more of the typed
  words whole. Rule 7 outranks a number or a team that's also a word of the name. The order changes
  only when the search does.
- A name is typed in full if every word of it is, in any order, and twice if it has a word twice.
  Commas and periods don't matter there. Only spaces part words, so Álvarez-Reyes is one.
- A search ignores case and accents, in a team too, and takes ss for ß, ae for æ and ' for ’. A team
  counts only as a whole word beside another word.
- 0 and 00 are different jerseys, and a team's case doesn't matter.
- A roster with a mistake, or with no players, stops the program from starting.

### The feed
- The feed is read from its top at the start, and a lineup may have any size.
- A line has to be UTF-8, but its comment needn't be. A team such as #A would start a comment, so
  the feed can't name one.
- The latest bad line is shown until it's corrected, with a count of earlier ones. If it names an
  unknown player, it still counts for the others.
- A sub that brings on a player who was already on court, and a lineup that names one twice, are bad
  lines, but still count. An unknown player, or one who wasn't on court, is reported in their place.
- While the feed is missing or unreadable, or isn't an ordinary file, the caption on air finishes
  and the others wait.
- The half second of waiting starts again at any change to the file's text or time, and when a
  missing feed comes back. Meanwhile every queued caption says "held: the feed is being changed",
  unless the output can't be written. There are two things to wait for:
  - A last line with no newline counts as an added line after the wait, also at the start. Finished
    lines before it count at once. It doesn't count again if it later gains just LF or CR LF.
  - Any other change to the lines already read is a correction, even the loss of a newline or of
    every line. Until the wait is over, nothing is pulled, and the court and the replays stay as
    last known, so a replay that's being canceled can still cut a caption. They then become what the
    whole text says, and only the captions of those who are no longer on court are pulled. If the
    feed again begins with the lines already read, the wait ends at once, and the rest are added.
- The warning about the scorer's clock is timed when the replay's line counts. It holds no caption,
  isn't a bad line and doesn't hide one, and stays while the feed is lost. It's neither raised nor
  cleared by a bad line, by a correction, or by a replay that's in the feed at the first read, even
  with no newline. If the feed is missing at the start, its first read is when it appears.

### The output and the log
- Both have to be ordinary files, or links to them. Neither may be the feed, even while that's
  missing. A start that's refused for a path leaves no new file behind.
- An output that can't be locked, as on a disk with no locks, counts as one that can't be written.
- A hard link to another desk's output is accepted as an output, since a write replaces only the
  name that it was given.
- If the next caption can't be written, as on a full disk, the desk still tries to empty the output.
- The output is always written once more at the end. If that fails, it counts as not emptied, even
  if the desk had no caption in it. The desk then lets go of the output, even if its exit still
  waits for the log or the terminal.
- A line break in a name is a space in the output, whether it's LF, CR, CR LF or any of Unicode's
  others. The log keeps the name as the roster has it, in quotes where CSV needs them.
- Rows that wait for a caption to be taken out keep their own times. They bring no warning about the
  log, and are written when the desk ends.
- A log that another program has locked counts as one that can't be written, and is waited for only
  at the end. A slow one holds up nothing but the desk's exit.
- The log's rows end in LF. An old log's header may end in CR LF, or follow a byte-order mark. It's
  checked only at the start.
