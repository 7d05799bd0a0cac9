// Chooses the screen, and handles the keys that all the screens share.
import extra/term_ui as ui
import ./app { App, Screen }
import ./menu_view
import ./play_view
import ./quit_view
import ./rules_view
import ./styles

pub fn show(edit app: App) {
  show_screen(edit app)
  quit_view.show(edit app)
}

// Shows all but the question about quitting, which lies over it.
pub fn show_screen(edit app: App) {
  ui.with_size((_, rows) => ui.column(height: :fill, padding: (1, 0), () => {
    if app.archive.problem is some(problem) {
      ui.column(height: :at_most(rows_for_report(app.screen, rows)), () => {
        ui.text("Not saved: {problem}. Press s to try again.", style: styles.bad)
      })

      if ui.is_pressed(:char('s')) { app.archive.save_pending() }
    }

    match app.screen {
      :menu => menu_view.show(edit app)
      :puzzle => play_view.show(edit app)
      :rules(_) => return rules_view.show(edit app)  // It has its own use for ?.
    }

    if ui.is_pressed(:char('?')) { app.open_rules() }
  }))
}

// A puzzle keeps a row for the cursor's line, unless that's the only row.
fn rows_for_report(screen: Screen, rows: Size) -> Size {
  if screen is :puzzle and rows > 1 { rows - 1 } else { rows }
}
