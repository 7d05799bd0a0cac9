// Draws a proof's boxes around its statements, for the screen and for a saved proof.
import unicode
import ./scope { Line }

// `left` and `right` are the boxes' edges. The rows of one proof are all equally wide.
pub data Row { left: Text, statement: Text, right: Text }

// Drops what's beyond `width`. A statement that's cut ends with "…", even if that's all that's left
// of it.
pub fn Row.cut_to(self, width: Size) -> Row {
  require width >= 1

  left = unicode.truncate(@left, width - 1, ellipsis: "")
  room = width - left.char_count()
  is_cut = @statement.trim_end().char_count() > room
  statement = unicode.truncate(@statement, room, ellipsis: if is_cut { "…" } else { "" })
  right = unicode.truncate(@right, room - statement.char_count(), ellipsis: "")
  Row { left, statement, right }
}

// A box's top and bottom share the rows of its first and last lines, so that a line stays on its
// row when it's nested.
table Edge | left: Str | right: Str | fill: Str {
  top      | "┌─"      | "─┐"       | "─"
  side     | "│ "      | " │"       | " "
  bottom   | "└─"      | "─┘"       | "─"
  whole    | "[─"      | "─]"       | "─"
}

table edge(is_first: Bool, is_last: Bool) -> Edge {
  true  | true  => :whole
  true  | false => :top
  false | true  => :bottom
  false | false => :side
}

// Returns the edge that each box has at this line, from the outside in.
fn edges(lines: [Line], at: Size) -> List<Edge> {
  line = lines[at]
  still_open = lines.get(at + 1)?.level else 0
  List.filled_by(line.depth(), box => edge(box == line.level, box >= still_open))
}

// A statement has a space on each side, and then two columns for each box.
fn width_needed(line: Line) -> Int { line.formula.text().char_count() + 2 + 4 * line.depth() }

pub fn rows(lines: [Line], min_width: Size = 0) -> List<Row> {
  var width: Int = min_width
  for line in lines { width = max(width, width_needed(line)) }

  List.filled_by(lines.size, at => {
    boxes = edges(lines, at)
    fill = (boxes.last()?.fill else " ").repeat(width - width_needed(lines[at]))
    Row {
      left: boxes.map(box => box.left).join(""),
      statement: " {lines[at].formula} ",
      right: fill + boxes.reversed().map(box => box.right).join(""),
    }
  })
}

// Returns the line's number, as wide as the largest one.
pub fn number(lines: [Line], at: Size) -> Text { "{at + 1}".pad_start("{lines.size}".size) }
