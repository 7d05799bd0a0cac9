// Quitting, and the question that comes first if any work would be lost.
import extra/term_ui as ui
import extra/tui { Event }
import ./app { App }
import ./styles

pub fn show(edit app: App) {
  if app.is_asking_to_quit {
    draw_question(app.unfinished_count())
    ui.intercept_keys(event => answer(edit app, event))
  } else if ui.is_pressed(:char('q')) {
    quit_or_ask(edit app)
  }
}

fn quit_or_ask(edit app: App) {
  claim before ui.quit() {
    every _, game in (old app).games { not game.is_unfinished() }
  }

  claim if any _, game in (old app).games { game.is_unfinished() } {
    app.is_asking_to_quit and identical(app.games, (old app).games)
  } else {
    ui.quit called
  }

  if app.unfinished_count() == 0 { ui.quit() } else { app.is_asking_to_quit = true }
}

// Returns false for Ctrl-C, which is left to the event loop. No other key gets past the question.
fn answer(edit app: App, event: Event) -> Bool {
  proved require app.is_asking_to_quit
  claim (ui.quit called) == (event is :key(:char('y'), :plain))
  claim identical(app.games, (old app).games)
  claim app.is_asking_to_quit == (event is :key(:char('c'), :ctrl))

  match event {
    :key(:char('c'), :ctrl) => return false
    :key(:char('y'), :plain) => ui.quit()
    :key(:char('s'), :plain) => app.archive.save_pending()
    else => {}
  }

  app.is_asking_to_quit = false
  true
}

// An overlay takes no room, so the menu and the rules stay scrolled as they were. It covers whole
// rows, so that it can't part a line from its mark.
fn draw_question(unfinished: Size) {
  puzzles = unfinished.with_noun("unfinished puzzle", "unfinished puzzles")
  question = "Quit and lose {puzzles}? Press y to quit, or any other key to go back."
  ui.overlay(:bottom_left, width: :fill, () => {
    ui.column(padding: (1, 0), style: styles.question, () => ui.text(question))
  })
}
