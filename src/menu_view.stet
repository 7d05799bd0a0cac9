// The list of puzzles.
import extra/term_ui as ui
import ./app { App }
import ./puzzle { Puzzle }
import ./styles

pub fn show(edit app: App) {
  count = app.puzzles.size
  solved = app.puzzles.map(puzzle => app.archive.has_solved(puzzle))
  longest_title = app.puzzles.map(puzzle => puzzle.title.size).max() else panic("there's no puzzle")
  ui.row(gap: 1, () => {
    ui.label("Proof Step Nesting", style: styles.heading, width: :fill)
    ui.label("{solved.count(is_solved => is_solved)} of {count} proved", style: styles.muted)
  })

  ui.text("Order and nest the statements until each follows from what it can see.")
  ui.separator()
  app.select(ui.list("puzzles", count, app.selected, index => {
    entry(index, app.puzzles[index], solved[index], longest_title)
  }))

  ui.separator()
  styles.key_hints([("↑↓", "choose"), ("enter", "play"), ("?", "rules"), ("q", "quit")])

  if ui.is_pressed(:char('k')) and app.selected > 0 { app.select(app.selected - 1) }
  if ui.is_pressed(:char('j')) and app.selected + 1 < count { app.select(app.selected + 1) }
  if ui.is_pressed(:enter) or ui.is_pressed(:char(' ')) { app.open_selected() }
}

fn entry(index: Size, puzzle: Puzzle, is_solved: Bool, longest_title: Size) {
  ui.row(gap: 1, () => {
    ui.label(if is_solved { "✓" } else { " " }, style: styles.good)
    ui.label("{index + 1}", align: :right, width: :fixed(2))
    ui.label(puzzle.title, width: :fixed(longest_title + 1))
    ui.label(sequent(puzzle), width: :fill)
  })
}

fn sequent(puzzle: Puzzle) -> Text {
  premises = puzzle.original.filter(line => line.role is :premise).map(line => line.formula.text())
  if premises.is_empty() { "⊢ {puzzle.goal}" } else { "{premises.join(", ")} ⊢ {puzzle.goal}" }
}
