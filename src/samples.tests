// The rosters, lines and keys that the tests of several modules share.
import ./desk { Desk, Now, Replay }
import ./roster { PlayerId, Roster }

pub const roster_csv = """
  team,number,name
  HAW,23,Jordan Okafor
  HAW,3,Luka Marić
  HAW,33,Sam Johnson
  HAW,00,Nils Østergaard
  HAW,0,Theo Bell
  OWL,23,Mike Jones
  OWL,7,Dante Hawkins
  """

pub fn sample_roster() -> Roster {
  Roster.parse(roster_csv) catch _ { panic("it's valid") }
}

pub fn jersey(team: Str, number: Str) -> PlayerId {
  sample_roster().find(team, number) else panic("it's in the sample")
}

// Three players who are in both rosters.
pub table Shirt | number: Str {
  okafor        | "23"
  maric         | "3"
  johnson       | "33"
}

pub fn Shirt.player(self) -> PlayerId { jersey("HAW", @number) }

// In the demo roster, Bell is 0, Marić is 3, Whitfield is 11, Okafor is 23 and Johnson is 33.
pub const demo_roster: [u8] = embed "../demo/roster.csv"
pub const lineup = "lineup HAW 0 3 11 23 34\n"

pub const bell_line = "#0 Theo Bell · HAW\n"
pub const maric_line = "#3 Luka Marić · HAW\n"
pub const whitfield_line = "#11 Andre Whitfield · HAW\n"
pub const okafor_line = "#23 Jordan Okafor · HAW\n"
pub const header_line = "start,end,team,number,name,outcome\n"

pub const ctrl_c = "\x03"
pub const ctrl_n = "\x0e"
pub const ctrl_q = "\x11"
pub const ctrl_x = "\x18"
pub const down = "\x1b[B"

// Returns the time when this long has passed since a test began, which is at the start of 1970.
pub fn at(elapsed: Duration) -> Now {
  Now { wall: Moment.epoch() + elapsed, steady: MonotonicTime.distant_past() + elapsed }
}

pub fn replay_between(start: Duration, end: Duration) -> Replay {
  Replay { start: at(start).wall, end: at(end).wall }
}

pub fn empty_desk() -> Desk { Desk.new(sample_roster(), 4s, at(0s)) }

// Returns the names of those on court, sorted.
pub fn court(desk: Desk) -> List<Text> {
  desk.on_court.map(id => desk.roster.player(id).name).sorted()
}
