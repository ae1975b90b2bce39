// The state of the interface, and what the operator can do to it. There are no ports here.
import ./desk { Delay, Desk, FeedState, Hold, Now }
import ./feed { Feed }
import ./feed_meaning
import ./roster { PlayerId, Roster }
import ./search { Match }

// A search is a few loose characters, so this leaves room for a whole name.
pub const max_search_bytes = 100

// Where in the queue a caption is put.
pub type Place = front | back

pub type App {
  pub readonly desk: Desk,
  pub readonly feed: Feed = Feed.new(),
  pub readonly feed_error: Text? = none,
  pub log_error: Text? = none,
  pub readonly typed: Text = "",
  // These are ranked only when the search changes, so that a substitution can't move another player
  // under the selection just as Enter is pressed.
  pub readonly matches: List<Match> = [],
  pub selected: Size = 0,
  // This is a player and not a position, because the queue moves by itself.
  marked: PlayerId? = none,
  // Why the last key did nothing.
  pub readonly notice: Text = "",
  pub readonly is_quitting: Bool = false,
}
  // The court and the replays are always just what the feed's lines say.
  claim feed_meaning.is_true_to(@desk, @feed.lines())

  // Only a player on the roster can be picked.
  claim every found in @matches { @desk.roster.has(found.player) }

  // Every key works through the whole search, so a long one would hold up the ticks.
  claim @typed.size <= max_search_bytes

  // After Ctrl-Q nothing is queued, so nothing more can go on air.
  claim if @is_quitting { @desk.queue.is_empty() }
  claim every method except [quit_after_caption, quit_now] { @is_quitting == old @is_quitting }

  // No key puts a caption up, and only Ctrl-C takes one down.
  claim every method except [pass_time, receive_feed, settle_feed, air_due, quit_now] {
    @desk.on_air == old @desk.on_air
  }

  // The history is only added to.
  claim every method { (old @desk.history).is_prefix_of(@desk.history) }

  // Typing and marking leave the queue alone.
  claim every method except [
    pass_time,
    receive_feed,
    settle_feed,
    air_due,
    queue_selected,
    remove_marked,
    quit_after_caption,
    quit_now,
  ] { identical(@desk, old @desk) }

pub fn App.new(take players: Roster, hold: Hold, now: Now) -> App {
  App { desk: Desk.new(players, hold, now) }
}

// Moves the desk to a new time, but puts no caption up.
pub fn App.pass_time(edit self, now: Now) {
  @desk.set_feed_state(@feed_state())
  @desk.pass_time(now)
}

// Takes the whole of the feed's latest contents, each time that it has been written to.
pub fn App.receive_feed(edit self, take contents: List<u8>, read_at: MonotonicTime) {
  @feed.receive(edit @desk, contents, read_at)
  @feed_error = none
}

// Records that the feed hadn't been written to again by this time.
pub fn App.settle_feed(edit self, unchanged_until: MonotonicTime) {
  @feed.settle(edit @desk, unchanged_until)
}

pub fn App.lose_feed(edit self, reason: Str) {
  @feed.stop_waiting()
  @feed_error = reason
}

pub fn App.feed_state(self) -> FeedState {
  if @feed_error is not none { :lost } else if @feed.is_changing() { :changing } else { :current }
}

pub fn App.air_due(edit self, delay: Delay = 0s) {
  // The desk has been told how far to trust the feed.
  proved require @desk.feed_state == @feed_state()

  @desk.air_due(delay)
}

pub fn App.search_for(edit self, typed: Str) {
  require typed.size <= max_search_bytes

  @typed = typed
  @matches = search.rank(@desk.roster, @desk.on_court, typed)
  @selected = 0
  @notice.clear()
}

// Clears the search even if the caption is refused, so that the next call can be typed at once.
pub fn App.queue_selected(edit self, place: Place) {
  claim @desk.queue
    == if not @is_quitting and (old @matches).get(old @selected) is some(picked) {
      match place {
        :front if old @desk.on_air?.player != picked.player =>
          [picked.player] + (old @desk.queue).filter(other => other != picked.player)
        :back if not (old @desk).has_caption_for(picked.player) => old @desk.queue + [picked.player]
        else => old @desk.queue
      }
    } else {
      old @desk.queue
    }

  // Moving a caption doesn't count as removing it.
  claim @desk.history == old @desk.history

  if @is_quitting { return }

  player = @matches.get(@selected)?.player else return
  @search_for("")
  @marked = none
  {
    match place {
      :front => @desk.put_first(player)
      :back => @desk.enqueue(player)
    }
  } catch refusal {
    title = @desk.roster.player(player).title()
    @notice = match refusal {
      :already_queued => "{title} is already queued."
      :already_on_air => "{title} is already on air."
    }
  }
}

// Returns the position in the queue of the caption that's marked for removal.
pub fn App.marked_row(self) -> Size? { @desk.queue.find(try @marked) }

// After the last caption, the mark goes away.
pub fn App.mark_next(edit self) {
  @marked = @desk.queue.get(if @marked_row() is some(row) { row + 1 } else { 0 })
  @notice.clear()
}

pub fn App.remove_marked(edit self) {
  claim @desk.queue == (old @desk.queue).filter(player => old @marked != player)

  if @marked_row() is some(row) {
    @desk.remove(@desk.queue[row])
  } else {
    @notice = "No queued caption is marked. Press Tab to mark one."
  }

  @marked = none
}

// This is Ctrl-Q. It empties the queue, so that the program can end once the caption on air has had
// its hold.
pub fn App.quit_after_caption(edit self) {
  claim @is_quitting

  queued = copy @desk.queue
  for row, player in queued {
    invariant every left in @desk.queue { queued[row..].has(left) }

    @desk.remove(player)
  }

  @is_quitting = true
}

// This is Ctrl-C or a signal, and also the last step after Ctrl-Q. It takes every caption off the
// desk at once, beginning with the one on air.
pub fn App.quit_now(edit self, now: Now) {
  claim @has_quit()

  @desk.pass_time(now)
  @desk.cut_for_quit()
  @quit_after_caption()
}

pub fn App.has_quit(self) -> Bool { @is_quitting and @desk.on_air is none }
