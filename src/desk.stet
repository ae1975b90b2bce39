// The rules of the desk: what's queued, what's on air, and why a caption waits. There are no ports
// here, so the caller says what time it is.
import ./roster { PlayerId, Roster }

// The output is emptied only at a tick, which may be late, so a caption comes down this long before
// a replay starts.
pub const replay_margin = 250ms

// A hold begins only when the output has the caption, so this much is left for the write.
const write_allowance = 100ms

pub type Hold = Duration where it > 0s, "must be more than 0s"

// How long the output took to get a caption.
pub type Delay = Duration where it >= 0s

// A hold is measured on the steady clock, so that setting the computer's clock can't shorten it.
pub data Now { wall: Moment, steady: MonotonicTime }

// A player has one caption, so the player's id stands for it.
pub data Airing { player: PlayerId, since: Moment, until: MonotonicTime }

pub data Replay { start: Moment, end: Moment } where start < end

// Unless the feed is current, the court and the replays are only as last known.
pub type FeedState = current | changing | lost

// Why a queued caption isn't on air.
pub type Wait =
  | no_output
  | no_feed
  | feed_is_changing
  | off_court
  | replay(Replay)
  | behind(PlayerId)
  | air_is_taken

pub type Refusal = already_queued | already_on_air

// How a caption left the desk.
pub table Outcome     | text: Str {
  aired               | "aired"
  removed             | "removed"
  pulled              | "pulled: went off"
  cut_by_substitution | "cut: went off"
  cut_by_replay       | "cut: replay"
  cut_by_quit         | "cut: quit"
}

// `start` is when the caption went up, if it did.
pub data Entry { player: PlayerId, outcome: Outcome, start: Moment? = none }

fn Airing.entry(self, outcome: Outcome) -> Entry {
  Entry { player: @player, outcome, start: @since }
}

pub type Desk {
  pub readonly roster: Roster,
  pub readonly hold: Hold,
  pub readonly now: Now,
  pub readonly feed_state: FeedState = :current,
  pub readonly on_court: Set<PlayerId> = Set(),
  pub readonly replays: List<Replay> = [],
  pub readonly queue: List<PlayerId> = [],
  pub readonly on_air: Airing? = none,
  pub readonly history: List<Entry> = [],
}
  // Every caption belongs to a player on the roster.
  claim every player in @queue { @roster.has(player) }
  claim if @on_air is some(airing) { @roster.has(airing.player) }

  // So does everyone who is on court or in the record, so their names can always be shown.
  claim every player in @on_court { @roster.has(player) }
  claim every entry in @history { @roster.has(entry.player) }

  // An entry has a start just when its caption went up.
  claim every entry in @history {
    (entry.start is none) == (entry.outcome is :removed | :pulled)
  }

  // A caption is never queued twice, or queued while it's on air.
  claim every player in @queue { @queue.count(other => other == player) == 1 }
  claim if @on_air is some(airing) { not @queue.has(airing.player) }

  // A caption is on air only while its player is on court.
  claim if @on_air is some(airing) { @on_court.has(airing.player) }

  // Its hold hasn't run out.
  claim if @on_air is some(airing) { @now.steady <= airing.until }

  // No caption is on air during a replay.
  claim if @on_air is not none {
    every replay in @replays { not replay.start <= @now.wall < replay.end }
  }

  // Nor is one on air just before a replay, when the next tick might come too late.
  claim if @on_air is not none {
    every replay in @replays { replay.end <= @now.wall or @now.wall + 250ms < replay.start }
  }

  // Until the desk is stopped, a caption comes down early only if it has to.
  claim every method except [cut_for_quit] {
    if old @on_air is some(airing) and @on_air != airing {
      @now.steady >= airing.until
        or not @on_court.has(airing.player)
        or any replay in @replays { replay.start <= @now.wall + 250ms and @now.wall < replay.end }
    }
  }

  // A caption that goes up is given its whole hold, and that fits before every known replay, with
  // more than 0.35 seconds to spare.
  claim every method {
    if @on_air is some(airing) and old @on_air != airing {
      airing.until >= @now.steady + @hold and every replay in @replays {
        replay.end <= @now.wall or @now.wall + @hold + 350ms < replay.start
      }
    }
  }

  // Without a current feed the desk can't know who is on court, so nothing new goes on air.
  claim every method {
    if @on_air is not none and @on_air != old @on_air { @feed_state is :current }
  }

  // Nobody jumps the queue: a caption goes up only if all those ahead of it are for the bench.
  claim every method {
    if @on_air is some(airing) and old @on_air != airing {
      (old @queue).find(airing.player) is some(row)
        and every ahead in (old @queue)[..row] { not @on_court.has(ahead) }
    }
  }

  // The first caption, if its player is on court, stays first until it's the one that goes up. Only
  // the operator or the scorer can change that.
  claim every method except [put_first, remove, substitute] {
    if (old @queue).first() is some(first) and @on_court.has(first) {
      if @on_air is some(airing) and old @on_air != airing {
        airing.player == first
      } else {
        @queue.first() == first
      }
    }
  }

  // Only a tick puts a caption up, and a new method has to say what it does to the queue's order.
  claim every method except [air_due] { @on_air is none or @on_air == old @on_air }
  claim every method except [enqueue, put_first, remove, substitute, air_due] {
    @queue == old @queue
  }

  // The record is only added to, and only by the methods that say what they add.
  claim every method except [remove, substitute, announce, pass_time, cut_for_quit] {
    @history == old @history
  }

  // No caption vanishes without an entry, or has one while it's still on the desk.
  claim every method {
    (old @history).is_prefix_of(@history) and every player: PlayerId {
      @history[old @history.size..].any(entry => entry.player == player)
        == ((old self).has_caption_for(player) and not @has_caption_for(player))
    }
  }

  // The operator is never told that a caption has aired when viewers saw less than its hold.
  claim every method {
    every entry in @history.last_items(max(@history.size - old @history.size, 0)) {
      if entry.outcome is :aired {
        old @on_air is some(airing)
          and airing.player == entry.player
          and @now.steady >= airing.until
      }
    }
  }

  // The facts that those rules go by change only when the desk is told so.
  claim every method except [substitute] { @on_court == old @on_court }
  claim every method except [announce, forget_replays] { @replays == old @replays }
  claim every method except [set_feed_state] { @feed_state == old @feed_state }
  claim every method except [pass_time] { @now == old @now }
  claim every method { @hold == old @hold and identical(@roster, old @roster) }

pub spec fn Desk.has_caption_for(self, player: PlayerId) -> Bool {
  @queue.has(player) or @on_air?.player == player
}

// The entry for the caption that was on air `before`, if it has come down since.
spec fn Desk.entry_since(self, before: Desk, outcome: Outcome) -> [Entry] {
  if before.on_air is some(airing) and @on_air != airing {
    [Entry { player: airing.player, outcome, start: airing.since }]
  } else {
    []
  }
}

// The caption that was on air `before` still is, unless its player is off or a replay is near.
pub spec fn Desk.is_cut_only_if_needed(self, before: Desk) -> Bool {
  @on_air
    == if before.on_air is some(airing) and @on_court.has(airing.player) and not @is_near_replay() {
      before.on_air
    } else {
      none
    }
}

// The queue is as it was `before`, without the players who have left the court since.
pub spec fn Desk.has_pulled_those_who_left(self, before: Desk) -> Bool {
  @queue == before.queue.filter(player => @on_court.has(player) or not before.on_court.has(player))
}

pub spec fn Desk.is_near_replay(self) -> Bool { @was_near_replay(@now.wall) }

pub spec fn Desk.was_near_replay(self, time: Moment) -> Bool {
  any replay in @replays { replay.start <= time + 250ms and time < replay.end }
}

// If the two clocks keep in step, no known replay comes near enough to cut the caption on air
// before its hold is over.
pub spec fn Desk.is_safe_from_replays(self) -> Bool {
  if @on_air is some(airing) {
    every elapsed: Duration {
      if 0s <= elapsed and @now.steady + elapsed < airing.until {
        not @was_near_replay(@now.wall + elapsed)
      }
    }
  }
}

pub fn Desk.new(take roster: Roster, hold: Hold, now: Now) -> Desk { Desk { roster, hold, now } }

pub fn Desk.set_feed_state(edit self, feed_state: FeedState) {
  claim @feed_state == feed_state
  claim if old @feed_state == feed_state { identical(self, old self) }

  @feed_state = feed_state
}

// Puts a caption at the end of the queue. A player on the bench may be about to come on, so their
// caption is accepted, and waits.
pub fn Desk.enqueue(edit self, player: PlayerId) {
  require @roster.has(player)
  claim fails == ((old @queue).has(player) or old @on_air?.player == player)
  claim @queue == if succeeds { old @queue + [player] } else { old @queue }

  if @on_air?.player == player { fail Refusal.already_on_air }
  if @queue.has(player) { fail Refusal.already_queued }
  @queue.push(player)
}

// Puts a caption at the front of the queue. If it's already waiting, it moves there.
pub fn Desk.put_first(edit self, player: PlayerId) {
  require @roster.has(player)
  claim fails == (old @on_air?.player == player)
  claim @queue
    == if succeeds { [player] + (old @queue).filter(other => other != player) } else { old @queue }

  // No other caption is lost or changes places.
  claim @queue.filter(other => other != player) == (old @queue).filter(other => other != player)

  if @on_air?.player == player { fail Refusal.already_on_air }
  @queue.retain(other => other != player)
  @queue.insert(0, player)
}

// Takes a caption out of the queue for the operator, if it's there.
pub fn Desk.remove(edit self, player: PlayerId) {
  claim @queue == (old @queue).filter(other => other != player)
  claim @history
    == old @history
      + if (old @queue).has(player) { [Entry { player, outcome: :removed }] } else { [] }

  if @queue.has(player) { @history.push(Entry { player, outcome: :removed }) }
  @queue.retain(other => other != player)
}

// Records that some players have left the court, and then that some have come on.
pub fn Desk.substitute(edit self, off: [PlayerId], on: [PlayerId]) {
  proved require every player in on { @roster.has(player) }
  claim every player: PlayerId {
    @on_court.has(player)
      == (on.has(player) or ((old @on_court).has(player) and not off.has(player)))
  }

  // The captions of those who left are pulled, and the others keep their order.
  claim @queue == (old @queue).filter(player => not off.has(player))
  claim @history
    == old @history
      + @entry_since(old self, :cut_by_substitution)
      + (old @queue)
        .filter(player => off.has(player))
        .map(player => Entry { player, outcome: :pulled })

  // Nobody else's caption is cut, so the entry is true.
  claim if old @on_air is some(airing) and @on_court.has(airing.player) { @on_air == airing }

  @on_court = @on_court.difference(Set.of(off)).union(Set.of(on))
  if @on_air is some(airing) and not @on_court.has(airing.player) {
    @history.push(airing.entry(:cut_by_substitution))
    @on_air = none
  }

  pulled = @queue.filter(player => off.has(player))
  @history.append(pulled.map(player => Entry { player, outcome: :pulled }))
  @queue.retain(player => not off.has(player))
}

// Records a replay. Replays may come in any order, and may overlap.
pub fn Desk.announce(edit self, replay: Replay) {
  claim @replays == old @replays + [replay]
  claim @history == old @history + @entry_since(old self, :cut_by_replay)

  // It cuts a caption only if it's running or about to start, so the entry is true.
  claim @on_air
    == if replay.start <= @now.wall + 250ms and @now.wall < replay.end { none } else { old @on_air }

  @replays.push(replay)
  if @on_air is some(airing) and replay.is_in_the_way(@now.wall, 0s) {
    @history.push(airing.entry(:cut_by_replay))
    @on_air = none
  }
}

// Forgets every replay, so that a corrected list can be announced.
pub fn Desk.forget_replays(edit self) {
  claim @replays.is_empty() and @on_air == old @on_air

  @replays.clear()
}

// Returns true if a caption that's up from `start` for this long would be too close to the replay.
fn Replay.is_in_the_way(self, start: Moment, length: Duration) -> Bool {
  start < @end and @start <= start + length + replay_margin
}

// Returns the replay that's running, or else the one that starts soonest.
pub fn Desk.next_replay(self) -> Replay? {
  @replays.filter(replay => @now.wall < replay.end).min_by(replay => replay.start)
}

// Returns why this queued caption has to wait, or none if it can go on air now. If there are
// several reasons, it returns a failed output, or else the one that's likely to last longest.
pub fn Desk.wait_of(self, player: PlayerId, has_output_failed: Bool) -> Wait? {
  require @queue.has(player)

  // The reason is true.
  claim match result {
    some(:no_output) => has_output_failed
    some(:no_feed) => @feed_state is :lost
    some(:feed_is_changing) => @feed_state is :changing
    some(:off_court) => not @on_court.has(player)
    some(:replay(replay)) =>
      @replays.has(replay) and @now.wall < replay.end and replay.start <= @now.wall + @hold + 350ms
    some(:behind(other)) => @on_court.has(other)
      and @queue.find(other) is some(ahead)
      and not @queue[..=ahead].has(player)
    some(:air_is_taken) => @on_air is not none
    none => true
  }

  claim if has_output_failed { result == :no_output }

  if has_output_failed { :no_output } else { @wait_apart_from_output(player) }
}

fn Desk.wait_apart_from_output(self, player: PlayerId) -> Wait? {
  match @feed_state {
    :lost => return :no_feed
    :changing => return :feed_is_changing
    :current => {}
  }

  if not @on_court.has(player) { return :off_court }
  if @next_replay() is some(replay) and replay.is_in_the_way(@now.wall, write_allowance + @hold) {
    return :replay(replay)
  }

  if @next_up() is some(next) and next != player { return :behind(next) }
  if @on_air is not none { :air_is_taken } else { none }
}

// A caption for a player on the bench doesn't block those behind it.
fn Desk.next_up(self) -> PlayerId? { @queue.first_where(player => @on_court.has(player)) }

// Returns the caption that the output should have now. That's the one on air, or else one that
// waits for nothing but the output.
pub fn Desk.due(self) -> PlayerId? {
  claim if result is some(player) { @roster.has(player) }
  claim if @on_air is some(airing) { result == airing.player }

  if @on_air is some(airing) { return airing.player }
  next = try @next_up()
  if @wait_apart_from_output(next) is none { next } else { none }
}

// Moves to a new time, and takes down a caption that has had its hold or has met a replay.
pub fn Desk.pass_time(edit self, now: Now) {
  claim @now == now

  spec has_aired = old @on_air is some(airing) and now.steady >= airing.until
  claim @on_air == if has_aired or @is_near_replay() { none } else { old @on_air }
  claim @history
    == old @history + @entry_since(old self, if has_aired { :aired } else { :cut_by_replay })

  @now = now
  if @on_air is some(airing) {
    has_had_hold = now.steady >= airing.until
    if has_had_hold or @replays.any(replay => replay.is_in_the_way(now.wall, 0s)) {
      @history.push(airing.entry(if has_had_hold { :aired } else { :cut_by_replay }))
      @on_air = none
    }
  }
}

// Puts up the caption that's due, once the output has it. Its hold begins when the output got it,
// which was `delay` after the desk's own time.
pub fn Desk.air_due(edit self, delay: Delay = 0s) {
  // Every caption that's still queued has a reason to wait.
  claim every player in @queue { @wait_of(player, has_output_failed: false) is not none }

  // The only caption that leaves the queue is the one that goes on air.
  claim @queue == (old @queue).filter(player => @on_air?.player != player)

  // A slow write doesn't use up a caption's hold.
  claim if @on_air is some(airing) and old @on_air != airing {
    airing.since == @now.wall + delay and airing.until == @now.steady + delay + @hold
  }

  // After a write of up to a tenth of a second, no replay that's known now will cut it short.
  claim if @on_air != old @on_air and delay <= 100ms { @is_safe_from_replays() }

  // Nothing comes down, and what goes up is the caption that was due.
  claim if old @on_air is not none {
    @on_air == old @on_air
  } else {
    @on_air?.player == (old self).due()
  }

  if @next_up() is some(next) and @wait_apart_from_output(next) is none {
    @queue.retain(player => player != next)
    @on_air = Airing { player: next, since: @now.wall + delay, until: @now.steady + delay + @hold }
  }
}

// Takes down the caption on air, because the desk is being stopped.
pub fn Desk.cut_for_quit(edit self) {
  claim @on_air is none
  claim @history == old @history + @entry_since(old self, :cut_by_quit)

  if @on_air.take() is some(airing) { @history.push(airing.entry(:cut_by_quit)) }
}
