// Writes out a complete proof, with its rules and line references filled in.
import ./checker
import ./formula { Formula }
import ./layout
import ./scope { Line }

// Returns what's written beside the line, or none if it doesn't follow.
fn justification(lines: [Line], at: Size) -> Text? {
  require at < lines.size
  claim (result is not none) == (lines[at].role is not :step or checker.follows(lines, at))

  match lines[at].role {
    :premise => "premise"
    :assumption => "assumption"
    :step => checker.find_reason(lines, at).map(reason => reason.text())
  }
}

pub fn write(title: Str, goal: Formula, lines: [Line]) -> Text {
  proved require checker.is_valid(lines, goal)

  var text = "{title}\nGoal: {goal}\n\n"
  for at, row in layout.rows(lines) {
    reason = justification(lines, at) else panic("every line of a complete proof follows")
    text.add("{layout.number(lines, at)}  {row.left}{row.statement}{row.right}  {reason}\n")
  }

  text
}
