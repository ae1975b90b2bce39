// The state of the interface, and what the operator can do to it. There are no ports here.
import ./roster { Roster }

pub type App { pub readonly roster: Roster }

pub fn App.new(take roster: Roster) -> App { App { roster } }
