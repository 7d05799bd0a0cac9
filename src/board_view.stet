// Draws the proof that's being arranged, with what justifies each line.
import unicode
import extra/tui { Frame, Run, Style }
import ./game { Game }
import ./layout
import ./scope { Line }
import ./standing { Standing }
import ./styles

// From the left, a row has a marker and a number, a statement in its boxes, a mark and a reason.
const columns_around_number = 3  // The marker takes two, and a space follows the number.
const columns_for_mark = 3       // The mark is in the last of them.
const gap_before_reason = " "

// Statements are padded, so that the marks stay in their column while boxes come and go. The
// padding leaves room for the longest number, and for the longest reason with two columns to spare.
const columns_for_number = 2
const columns_for_reason = "∨ elim 11, 12–13, 14–15".char_count() + 2

const columns_beside_statements = columns_around_number
  + columns_for_number
  + columns_for_mark
  + gap_before_reason.size
  + columns_for_reason

// That leaves the statements this much of an 80-column terminal. A wider one adds no padding.
const roomy_width = 44

pub fn draw(edit frame: Frame, game: Game, standings: [Standing]) {
  lines = game.board.lines
  min_width = (frame.columns - columns_beside_statements).clamp(0, roomy_width)
  top = (game.cursor - frame.rows / 2).clamp(0, max(lines.size - frame.rows, 0))
  focus = focus_of(game, standings[game.cursor])
  max_width = room_for_rows(frame.columns, lines, standings[top..].first_items(frame.rows))

  for at, whole_row in layout.rows(lines, min_width) {
    row = whole_row.cut_to(max_width)
    var runs: List<Run> = [
      Run { text: marker(game, at), style: styles.heading },
      Run { text: "{layout.number(lines, at)} ", style: styles.muted },
      Run { text: row.left, style: styles.box },
      Run { text: row.statement, style: statement_style(game, focus, at) },
      Run { text: row.right, style: styles.box },
    ]
    runs.push(verdict(standings[at]).drawn_in(frame.columns - tui.row_width(runs)))
    frame.put_row(0, at - top, runs)
  }
}

// How wide the statements and boxes may be, so that each line that's in view shows its mark.
fn room_for_rows(columns: Size, lines: [Line], in_view: [Standing]) -> Size {
  has_marks = in_view.any(each => each is not :premise | :assumption)
  before = layout.number(lines, 0).size + columns_around_number
  after = if has_marks { columns_for_mark } else { 0 }
  max(columns - before - after, 1)
}

// The earlier lines that the cursor's line relies on, and those that it can't see.
data Focus { cited: List<Int>, hidden: List<Int> }

fn focus_of(game: Game, standing: Standing) -> Focus {
  lines = game.board.lines
  var focus = Focus { cited: [], hidden: [] }
  sight = scope.sight_from(lines, game.cursor)
  for earlier in 0..game.cursor {
    if not sight.lines.has(earlier) { focus.hidden.push(earlier) }
  }

  if standing.reason() is some(reason) {
    for at in reason.citation.lines() { focus.cited.push(at) }
    for box in reason.citation.boxes() { focus.cited.extend([box.first, box.last]) }
  }

  focus
}

// Marks the cursor's line, or all the lines that are being carried.
fn marker(game: Game, at: Size) -> Str {
  if game.is_holding and game.cursor <= at < scope.block_end(game.board.lines, game.cursor) {
    return "↕ "
  }

  if at == game.cursor { "▸ " } else { "  " }
}

fn statement_style(game: Game, focus: Focus, at: Size) -> Style {
  is_goal = game.board.lines[at].formula == game.board.puzzle.goal
  usual = if is_goal { styles.goal } else { styles.plain }
  if at == game.cursor {
    return Style { ..(if game.is_holding { styles.warning } else { usual }), reverse: true }
  }

  Style { ..(if focus.cited.has(at) { styles.cited } else { usual }), dim: focus.hidden.has(at) }
}

// What's shown beside a statement. A premise or an assumption has no mark.
data Verdict { mark: Str = "", reason: Text, style: Style }

fn verdict(standing: Standing) -> Verdict {
  claim (result.mark == "✓") == (standing is :proved(_))
  claim (result.mark == "?") == (standing is :waiting(_, _))
  claim (result.mark == "✗") == (standing is :no_rule)

  match standing {
    :premise => Verdict { reason: "premise", style: styles.muted }
    :assumption => Verdict { reason: "assumption", style: styles.muted }
    :proved(reason) => Verdict { mark: "✓", reason: reason.text(), style: styles.good }
    :waiting(reason, _) => Verdict { mark: "?", reason: reason.text(), style: styles.warning }
    :no_rule => Verdict { mark: "✗", reason: "no rule", style: styles.bad }
  }
}

// A reason that's cut ends with "…". One with no room is left out, so that the mark isn't lost.
fn Verdict.drawn_in(self, columns: Int) -> Run {
  var text = @mark.pad_start(columns_for_mark)
  text.add(gap_before_reason)
  room = columns - text.char_count()
  if room > 0 {
    text.add(unicode.truncate(@reason, room))
  } else {
    text = unicode.truncate(text, columns, ellipsis: "")
  }

  Run { text, style: @style }
}
