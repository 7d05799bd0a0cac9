// The styles that the screens share. Nothing is told by color alone.
import extra/term_ui as ui
import extra/tui { Run, Style }

pub const plain = Style {}
pub const muted = Style { dim: true }
pub const heading = Style { bold: true }
pub const good = Style { color: :green }
pub const bad = Style { color: :red }
pub const warning = Style { color: :yellow }
pub const question = Style { color: :yellow, reverse: true }
pub const goal = Style { color: :magenta, bold: true }
pub const cited = Style { color: :cyan, underline: true }
pub const box = Style { color: :numbered(12) }

// Shows each key with what it does.
pub fn key_hints(hints: [(Str, Str)]) {
  var runs = List<Run>()
  for (key, action) in hints {
    runs.push(Run { text: key, style: heading })
    runs.push(Run { text: " {action}   ", style: muted })
  }

  ui.styled_text(runs)
}
