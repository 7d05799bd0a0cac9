// What the screen shows, and what each key does.
import extra/term_ui as ui
import ./formula { Formula }

pub fn show(goal: Formula) {
  ui.panel("Proof Step Nesting", height: :fill, () => ui.label("Goal: {goal}"))
  if ui.is_pressed(:char('q'), help: "quit") { ui.quit() }
  ui.key_help()
}
