// What the screen shows, and what each key does.
import extra/term_ui as ui
import ./app { App }
import ./roster { Player }

// This runs again after every key or timer, so change the state only inside a handler.
pub fn show(edit app: App) {
  players = app.roster.ids()
  ui.panel("Players", height: :fill, () => ui.scroll_list("players", players.size, row => {
    ui.label(caption_text(app.roster.player(players[row])))
  }))

  if ui.is_pressed(:char('q'), mods: :ctrl, help: "quit") { ui.quit() }
  ui.key_help()
}

fn caption_text(player: Player) -> Text { "{player.title()} · {player.team}" }
