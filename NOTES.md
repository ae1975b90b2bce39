# Notes

## Open questions
The spec's rules can't all hold when news arrives in the middle of a caption. In both cases below
the desk gives up the minimum hold, since a short caption misleads nobody, and tells the operator.

1. **A player is substituted off while their caption is on air.** The caption comes down at once.
   Should it finish its hold instead?
2. **A replay is announced too late for the caption on air to finish.** The caption comes down just
   before the replay, or at once if the replay has begun. The desk can't delay a replay, or undo an
   overlap with one that it hears of after its start. Can replays always be announced a hold ahead?

## Rules that must always hold
1. A caption is on air only while its player is on court.
2. When a player is substituted off, their caption leaves the queue.
3. A caption stays up for its minimum hold, apart from the two cases above.
4. No caption is on air during a replay that has been announced.
5. Two captions are never on air at once.
6. A caption is never queued twice.
7. A caption never waits without a true reason that the operator can see.
