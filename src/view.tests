// A Session runs the view with no terminal.
import ./samples { sample_roster }

test "the screen lists the players" {
  var app = App.new(sample_roster()), session = ui.Session.new((80, 24))
  frame = session.render((edit provider) => with ui.View = edit provider { show(edit app) })
  expect frame.text().contains("#23 Jordan Okafor · HAW")
}
