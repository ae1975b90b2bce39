// A small roster that the tests of several modules share.
import ./desk { Now, Replay }
import ./roster { PlayerId, Roster }

pub const roster_csv = """
  team,number,name
  HAW,23,Jordan Okafor
  HAW,3,Luka Marić
  HAW,33,Sam Johnson
  HAW,00,Nils Østergaard
  HAW,0,Theo Bell
  OWL,23,Mike Jones
  OWL,7,Dante Hawkins
  """

pub fn sample_roster() -> Roster {
  Roster.parse(roster_csv) catch _ { panic("it's valid") }
}

pub fn jersey(team: Str, number: Str) -> PlayerId {
  sample_roster().find(team, number) else panic("it's in the sample")
}

// Returns the time when this long has passed since a test began, which is at the start of 1970.
pub fn at(elapsed: Duration) -> Now {
  Now { wall: Moment.epoch() + elapsed, steady: MonotonicTime.distant_past() + elapsed }
}

pub fn replay_between(start: Duration, end: Duration) -> Replay {
  Replay { start: at(start).wall, end: at(end).wall }
}
