// Chooses the screen, and handles the keys that all the screens share.
import extra/term_ui as ui
import ./app { App }
import ./play_view

pub fn show(edit app: App) {
  ui.column(height: :fill, padding: (1, 0), () => play_view.show(edit app.game, edit app.rng))
  if ui.is_pressed(:char('q')) { ui.quit() }
}
