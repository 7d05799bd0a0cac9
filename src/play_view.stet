// The screen on which a puzzle is played, and its keys.
import extra/term_ui as ui
import extra/tui { Key, Run, Style }
import ./app { App }
import ./archive { Archive }
import ./board_view
import ./explain
import ./game { Command, Game }
import ./standing { Standing }
import ./styles

const bindings: List<(Key, Command)> = [
  (:up, :move(:up)),
  (:char('k'), :move(:up)),
  (:down, :move(:down)),
  (:char('j'), :move(:down)),
  (:left, :move(:out_of_box)),
  (:char('h'), :move(:out_of_box)),
  (:right, :move(:into_box)),
  (:char('l'), :move(:into_box)),
  (:char('a'), :move(:toggle_assumption)),
  (:char(' '), :pick_up_or_drop),
  (:char('u'), :undo),
]

pub fn show(edit app: App) {
  draw(app.game(), app.archive, app.is_asking_to_quit)

  for (key, command) in bindings {
    if ui.is_pressed(key) { app.play(command) }
  }

  if ui.is_pressed(:char('r')) { app.redeal(:shuffled) }
  if ui.is_pressed(:char('o')) { app.redeal(:written) }
  if ui.is_pressed(:escape) { app.open_menu() }
  if ui.is_pressed(:enter) and app.game().board.is_won() { app.open_next() }
}

// The rows that each part may take from the proof.
data Shares { header: Size, status: Size, hints: Size }

// A separator, and three rows of text.
const usual_status_rows = 4

// Two quarters and a third are less than the whole, so the proof always has some room.
fn shares_of(rows: Size) -> Shares {
  (quarter, third) = (rows / 4, rows / 3)
  Shares { header: quarter, status: min(usual_status_rows, third), hints: quarter }
}

// Beyond its own share, the status takes only the rows that the proof would leave empty.
fn max_status_rows(share: Size, rows_for_both: Size, proof_rows: Size) -> Size {
  max(share, rows_for_both - proof_rows)
}

fn draw(game: Game, archive: Archive, is_asking_to_quit: Bool) {
  standings = standing.of_lines(game.board.lines)
  ui.with_size((_, rows) => {
    shares = shares_of(rows)
    ui.column(height: :at_most(shares.header), () => header(game, standings))
    proof_above_status(game, standings, shares.status, () => {
      // The question may cover these rows, and would cut a statement in them short.
      if not is_asking_to_quit { status(game, standings, archive) }
    })

    ui.column(height: :at_most(shares.hints), () => hints(game))
  })
}

// These two get all that the header and the hints leave, which only the layout knows.
fn proof_above_status(game: Game, standings: [Standing], status_share: Size, draw_status: fn()) {
  ui.with_size((_, rows) => {
    ui.canvas((edit frame) => board_view.draw(edit frame, game, standings))
    column_between(status_share, max_status_rows(status_share, rows, game.board.lines.size), () => {
      ui.separator()
      draw_status()
    })
  })
}

// A column that's as tall as its children, within these bounds.
fn column_between(min_rows: Size, max_rows: Size, children: fn()) {
  ui.row(height: :at_most(max_rows), () => {
    // A Length has no minimum, so an empty column holds the row open.
    ui.column(width: :fixed(0), height: :fixed(min_rows), () => {})
    ui.column(width: :fill, children)
  })
}

fn header(game: Game, standings: [Standing]) {
  puzzle = game.board.puzzle
  ui.row(gap: 1, () => {
    ui.label(puzzle.title, style: styles.heading, width: :fill)
    ui.label(progress(standings), style: styles.muted)
  })

  ui.styled_text([Run { text: "Goal: " }, Run { text: puzzle.goal.text(), style: styles.goal }])
  ui.text(puzzle.tip, style: styles.muted)
  ui.separator()
}

fn progress(standings: [Standing]) -> Text {
  left = standings.count(each => not each.is_settled())
  if left == 0 { "every line follows" } else { "{left.with_noun("line", "lines")} to prove" }
}

fn status(game: Game, standings: [Standing], archive: Archive) {
  if game.refusal is some(refusal) { return ui.text(refusal, style: styles.warning) }

  if game.board.is_won() {
    saved = archive.file_of(game.board).map(file => " Saved as {file}") else ""
    ui.text("Proved!{saved}", style: Style { ..styles.good, bold: true })
  } else if standings.all(each => each.is_settled()) {
    ui.text(
      "Every line follows, but the goal has to stand outside every box.",
      style: styles.warning,
    )
  }

  explanation = explain.line(game.board.lines, game.cursor, standings[game.cursor])
  ui.text(explanation.text, style: if explanation.is_misuse { styles.bad } else { styles.plain })
}

// These keys work whether or not the puzzle is won.
const common_hints: List<(Str, Str)> = [
  ("r", "deal again"),
  ("o", "deal in order"),
  ("?", "rules"),
  ("esc", "menu"),
  ("q", "quit"),
]

fn hints(game: Game) {
  if game.board.is_won() {
    styles.key_hints([("enter", "next puzzle"), ("↑↓", "read the lines")])
    styles.key_hints(common_hints)
    return
  }

  styles.key_hints([
    ("↑↓", if game.is_holding { "carry " } else { "choose" }),
    ("space", if game.is_holding { "put down" } else { "pick up " }),
    ("a", "assume"),
    ("→", "into box"),
    ("←", "out of box"),
  ])
  styles.key_hints([("u", "undo")] + common_hints)
}
