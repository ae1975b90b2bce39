// Turns the desk's history into the rows of the as-run log. There are no ports here.
import csv
import time
import ./desk { Entry }
import ./roster { Roster }

pub const header = "start,end,team,number,name,outcome"

// A row has no end if the desk ended with its caption still in the output.
pub data Row { entry: Entry, end: Moment? }

pub fn Row.line(self, players: Roster) -> Text {
  require players.has(@entry.player)

  player = players.player(@entry.player)
  cells: List<Text> = [
    time_cell(@entry.start),
    time_cell(@end),
    player.team,
    player.number,
    player.name,
    @entry.outcome.text,
  ]
  var line = ""
  csv.add_exact_row(edit line, cells, ',', line_ending: :lf)
  line
}

fn time_cell(moment: Moment?) -> Text { moment.map(known => time.format_ms(known)) else "" }

// A place in the desk's history.
pub type AsRun {
  // How many entries have been given out as rows.
  pub readonly given: Size = 0,
  // When each of the next ones ended, or none for a caption that's still in the output.
  pub readonly ends: List<Moment?> = [],
}

pub fn AsRun.new() -> AsRun { AsRun {} }

pub spec fn AsRun.seen(self) -> Int { @given + @ends.size }

// These rows are the next entries since `before`, once each and in order, with their ends.
spec fn AsRun.has_given(self, rows: [Row], before: AsRun, history: [Entry]) -> Bool {
  @given == before.given + rows.size
    and @seen() == before.seen()
    and @seen() <= history.size
    and @ends == before.ends[rows.size..]
    and every at in 0..rows.size {
      rows[at].entry == history[before.given + at] and rows[at].end == before.ends[at]
    }
}

// Gives an end to each caption that has left. One that went up has its end only once it's out of
// the output.
pub fn AsRun.note_ends(edit self, history: [Entry], now: Moment, is_stuck: Bool) {
  require @given + @ends.size <= history.size
  claim @given == old @given and @seen() == history.size

  // An end is never changed, and one that went up gets none while it may still be on air.
  claim every at in 0..@ends.size {
    @ends[at]
      == if (old @ends).get(at) is some(some(end)) {
        some(end)
      } else if is_stuck and (at < old @ends.size or history[@given + at].start is not none) {
        none
      } else {
        some(now)
      }
  }

  fresh = history[@given + @ends.size..]
  @ends.append(fresh.map(entry => if entry.start is none { some(now) } else { none }))
  if not is_stuck { @ends = @ends.map(end => some(end else now)) }
}

// Gives out the rows before the first that has no end yet.
pub fn AsRun.take_ended(edit self, history: [Entry]) -> List<Row> {
  require @given + @ends.size <= history.size
  claim @has_given(result, old self, history)
  claim every row in result { row.end is not none }
  claim @ends.is_empty() or @ends[0] is none

  @take_rows(history, @ends.find_where(end => end is none) else @ends.size)
}

// Gives out every row, for when the desk can't wait any longer.
pub fn AsRun.take_all(edit self, history: [Entry]) -> List<Row> {
  require @given + @ends.size <= history.size
  claim @has_given(result, old self, history) and @ends.is_empty()

  @take_rows(history, @ends.size)
}

fn AsRun.take_rows(edit self, history: [Entry], count: Size) -> List<Row> {
  require count <= @ends.size and @given + @ends.size <= history.size

  rows = List.filled_by(count, at => Row { entry: history[@given + at], end: @ends[at] })
  @given += count
  @ends.remove_range(0, count)
  rows
}
