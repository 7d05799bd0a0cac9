// What can be wrong with a puzzle as it's written, in words for its author.
import ./sizes { max_line_chars, max_proof_lines, max_statement_chars, max_title_chars }

// `line` counts every line of the file from 1.
pub data Mistake { line: Int, flaw: Flaw }

pub type Flaw =
  | long_line
  | control_character
  | unfit_title
  | repeated_title(earlier_line: Int)
  | no_tip
  | unreadable(why: Text)
  | long_statement
  | long_proof
  | late_premise
  | no_proof
  | no_rule(explanation: Text)
  | boxed_goal
  | won_in_any_order

pub Flaw is Shown {
  fn text(self) -> Text {
    match self {
      :long_line => "a line may have at most {max_line_chars} characters"
      :control_character => "this line holds a control character"
      :unfit_title => "a title has up to {max_title_chars} unaccented letters, digits, spaces, "
        + "hyphens, straight apostrophes and full stops, and begins with a letter or digit"
      :repeated_title(earlier_line) =>
        "this title would be saved under the same name as the one at line {earlier_line}"
      :no_tip => "a tip is missing between the title and the proof"
      :unreadable(why) => "this line can't be read: {why}"
      :long_statement =>
        "a statement may have at most {max_statement_chars} characters as the game shows it"
      :long_proof => "a proof may have at most {max_proof_lines} lines"
      :late_premise => "a premise has to come before the rest of the proof"
      :no_proof => "this puzzle has no proof, which goes right below its title and its tip"
      :no_rule(explanation) => explanation
      :boxed_goal => "the last line is the goal, so it has to stand outside every box"
      :won_in_any_order => "this puzzle is won in every order, so it can't be dealt"
    }
  }
}
