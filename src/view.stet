// Chooses the screen, and handles the keys that all the screens share.
import extra/term_ui as ui
import ./app { App }
import ./menu_view
import ./play_view
import ./quit_view
import ./rules_view
import ./styles

pub fn show(edit app: App) {
  show_screen(edit app)
  quit_view.show(edit app)
}

// Shows all but the question about quitting, which lies over it.
pub fn show_screen(edit app: App) {
  ui.with_size((_, rows) => ui.column(height: :fill, padding: (1, 0), () => {
    if app.archive.problem is some(problem) {
      ui.column(height: :at_most(rows_for_report(app, rows)), () => {
        ui.text("Not saved: {problem}. Press s to try again.", style: styles.bad)
      })

      if ui.is_pressed(:char('s')) { app.archive.save_pending() }
    }

    if app.is_showing_rules { return rules_view.show(edit app) }
    if app.is_playing { play_view.show(edit app) } else { menu_view.show(edit app) }
    if ui.is_pressed(:char('?')) { app.is_showing_rules = true }
  }))
}

// A puzzle keeps a row for the cursor's line, unless that's the only row.
fn rows_for_report(app: App, rows: Size) -> Size {
  if app.is_playing and not app.is_showing_rules and rows > 1 { rows - 1 } else { rows }
}
