import ./samples { at, jersey, replay_between, sample_roster }

const okafor = jersey("HAW", "23")
const maric = jersey("HAW", "3")
const johnson = jersey("HAW", "33")

// Okafor and Marić are on court, Johnson is on the bench, and the hold is 4 seconds.
fn desk_with_queue(players: [PlayerId]) -> Desk {
  var desk = Desk.new(sample_roster(), 4s, at(0s))
  desk.substitute([], [okafor, maric])
  for player in players { desk.enqueue(player) }
  desk
}

fn Desk.tick(edit self, now: Now, delay: Delay = 0s) {
  @pass_time(now)
  @air_due(delay)
}

fn Desk.on_air_at(edit self, elapsed: Duration) -> PlayerId? {
  @tick(at(elapsed))
  @on_air?.player
}

fn Desk.outcomes(self) -> List<Outcome> { @history.map(entry => entry.outcome) }

test "captions air one at a time, in order, each for its hold" {
  var desk = desk_with_queue([maric, okafor])
  expect desk.wait_of(okafor, has_output_failed: false) == :behind(maric)
  expect desk.on_air_at(1s) == maric
    and desk.wait_of(okafor, has_output_failed: false) == :air_is_taken
  expect desk.on_air_at(4999ms) == maric
  expect desk.on_air_at(5s) == okafor
  expect desk.on_air_at(9s) is none
  expect desk.outcomes() == [:aired, :aired]
}

test "a caption can't be queued again until it has come down" {
  var desk = desk_with_queue([okafor])
  expect desk.enqueue(okafor) fails :already_queued
  desk.tick(at(0s))
  expect desk.enqueue(okafor) fails :already_on_air
  desk.tick(at(4s))
  desk.enqueue(okafor)
  expect desk.queue == [okafor]
}

test "a caption that's put first leaves the others in order, wherever it was" {
  (queued, expected) = each<(List<PlayerId>, List<PlayerId>)>(
    ([], [maric]),
    ([johnson, okafor], [maric, johnson, okafor]),
    ([maric, johnson, okafor], [maric, johnson, okafor]),
    ([johnson, maric, okafor], [maric, johnson, okafor]),
    ([okafor, johnson, maric], [maric, okafor, johnson]),
  )
  var desk = desk_with_queue(queued)
  desk.put_first(maric)
  expect desk.queue == expected and desk.history.is_empty()
  expect desk.on_air_at(0s) == maric
}

test "the caption on air can't be put first" {
  var desk = desk_with_queue([okafor, maric])
  desk.tick(at(0s))
  expect desk.put_first(okafor) fails :already_on_air
  expect desk.on_air?.player == okafor and desk.queue == [maric]
}

test "a caption for the bench waits for its player, and lets others pass" {
  var desk = desk_with_queue([johnson, okafor])
  expect desk.on_air_at(0s) == okafor
  expect desk.on_air_at(60s) is none
    and desk.wait_of(johnson, has_output_failed: false) == :off_court
  desk.substitute([maric], [johnson])
  expect desk.on_air_at(61s) == johnson
}

test "a pulled caption doesn't return with its player" {
  var desk = desk_with_queue([okafor, maric])
  desk.substitute([okafor], [johnson])
  desk.substitute([johnson], [okafor])
  expect desk.queue == [maric] and desk.outcomes() == [:pulled]
}

test "a substitution cuts that player's caption, and nobody else's" {
  var desk = desk_with_queue([okafor])
  desk.tick(at(0s))
  desk.substitute([maric], [johnson])
  expect desk.on_air?.player == okafor
  desk.substitute([okafor], [maric])
  expect desk.on_air is none and desk.outcomes() == [:cut_by_substitution]
}

test "the operator can remove a queued caption, but not the one on air" {
  var desk = desk_with_queue([okafor, maric])
  desk.tick(at(0s))
  desk.remove(okafor)
  desk.remove(maric)
  expect desk.on_air?.player == okafor and desk.queue.is_empty() and desk.outcomes() == [:removed]
}

test "setting the computer's clock doesn't shorten a hold" {
  var desk = desk_with_queue([okafor])
  desk.tick(at(0s))
  desk.tick(Now { wall: at(1h).wall, steady: at(1s).steady })
  expect desk.on_air?.player == okafor
}

test "a caption airs before a replay only if its whole hold fits" {
  var desk = desk_with_queue([okafor, maric])
  desk.announce(replay_between(4351ms, 10s))
  expect desk.on_air_at(0s) == okafor and desk.on_air_at(3999ms) == okafor
  expect desk.on_air_at(4s) is none and desk.outcomes() == [:aired]

  var tight = desk_with_queue([okafor])
  tight.announce(replay_between(4350ms, 10s))
  expect tight.on_air_at(0s) is none
  expect tight.wait_of(okafor, has_output_failed: false) == :replay(replay_between(4350ms, 10s))
  expect tight.on_air_at(9999ms) is none and tight.on_air_at(10s) == okafor
}

// The replay starts near the end of the hold.
type StartMs = Int where 4200 <= it <= 4500
type WriteMs = Int where 0 <= it <= 100

test "a known replay never cuts a caption after a write of up to a tenth of a second" (
  start: StartMs,
  write: WriteMs,
) {
  var desk = desk_with_queue([okafor])
  desk.announce(replay_between(start * 1ms, 10s))
  desk.tick(at(0s), delay: write * 1ms)
  expect (desk.on_air is not none) == (start > 350 + 4000)
  for time in 3900..=4500 { desk.tick(at(time * 1ms)) }
  expect desk.outcomes().all(outcome => outcome is :aired) and desk.on_air is none
}

test "a known replay wins after a write of over a tenth of a second" {
  var desk = desk_with_queue([okafor])
  desk.announce(replay_between(4351ms, 10s))
  (delay, outcome) = each((100ms, Outcome.aired), (102ms, Outcome.cut_by_replay))
  desk.tick(at(0s), delay)
  expect desk.on_air_at(4099ms) == okafor
  expect desk.on_air_at(4101ms) is none and desk.outcomes() == [outcome]
}

test "a known replay wins if the computer's clock is set forward into it" {
  var desk = desk_with_queue([okafor])
  desk.announce(replay_between(60s, 70s))
  desk.tick(at(0s))
  desk.tick(Now { wall: at(61s).wall, steady: at(1s).steady })
  expect desk.on_air is none and desk.outcomes() == [:cut_by_replay]
}

test "replays may overlap, come in any order, and leave gaps that are too short" {
  var desk = desk_with_queue([okafor])
  for (start, end) in [(13s, 15s), (1s, 10s), (2s, 3s), (100_000h, 100_001h)] {
    desk.announce(replay_between(start, end))
  }

  expect desk.on_air_at(each(0s, 3s, 10s, 14s)) is none
  expect desk.on_air_at(15s) == okafor
}

test "a replay that's announced late cuts a caption just before it starts" {
  var desk = desk_with_queue([okafor])
  desk.tick(at(0s))
  desk.announce(replay_between(2s, 5s))
  expect desk.on_air_at(1749ms) == okafor
  expect desk.on_air_at(1750ms) is none and desk.outcomes() == [:cut_by_replay]
}

test "a replay that has begun cuts a caption at once, and one that's over doesn't" {
  var desk = desk_with_queue([okafor])
  desk.tick(at(10s))
  desk.announce(replay_between(5s, 10s))
  expect desk.on_air?.player == okafor
  desk.announce(replay_between(9s, 11s))
  expect desk.on_air is none and desk.outcomes() == [:cut_by_replay]
}

test "a failed output is the first reason to wait, and doesn't change which caption is due" {
  var desk = desk_with_queue([johnson, okafor, maric])
  expect desk.wait_of(okafor, has_output_failed: true) == :no_output and desk.due() == okafor
  desk.set_feed_state(:lost)
  expect desk.queue.all(player => desk.wait_of(player, has_output_failed: true) == :no_output)
  expect desk.due() is none
}

test "a hold begins when the output gets the caption" {
  var desk = desk_with_queue([okafor])
  desk.tick(at(0s), delay: 1s)
  expect desk.on_air_at(4999ms) == okafor and desk.on_air_at(5s) is none
}
