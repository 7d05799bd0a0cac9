// The page that says how to play, and lists the inference rules.
import extra/term_ui as ui
import ./app { App }
import ./rules { Rule }
import ./styles

const how_to_play = "A line may rely on earlier lines in its own or enclosing boxes, or on a "
  + "completed box as a whole. You win when every line follows by one rule, and the goal stands "
  + "outside every box. [A … B] is a box that assumes A and ends with B."

const marks = "✓ proved    ? follows, but from a line that isn't proved    ✗ doesn't follow"

pub fn show(edit app: App) {
  ui.label("The rules", style: styles.heading)
  ui.separator()
  ui.scroll("rules", () => ui.column(gap: 1, () => {
    ui.text(how_to_play)
    ui.text("∧ and    ∨ or    ¬ not    → if … then    ⊥ a contradiction    ⊢ proves\n{marks}")
    ui.column(
      () => for rule in Rule.all {
        ui.row(() => {
          ui.label(rule.label, style: styles.good, width: :fixed(15))
          ui.text(rule.pattern, width: :fill)
        })
      }
    )
  }))

  ui.separator()
  styles.key_hints([("esc", "back"), ("q", "quit")])

  if ui.is_pressed(:escape) or ui.is_pressed(:char('?')) { app.close_rules() }
}
