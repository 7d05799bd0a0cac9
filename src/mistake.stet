// What can be wrong with a puzzle as it's written, in words for its author.

// `line` counts every line of the file from 1.
pub data Mistake { line: Int, flaw: Flaw }

pub type Flaw =
  | unfit_title
  | repeated_title(earlier_line: Int)
  | no_tip
  | unreadable(why: Text)
  | late_premise
  | no_proof
  | no_rule(explanation: Text)
  | boxed_goal
  | won_in_any_order

pub Flaw is Shown {
  fn text(self) -> Text {
    match self {
      :unfit_title => "this title can't be a file's name, so shorten it or take out its slash"
      :repeated_title(earlier_line) =>
        "this title would be saved under the same name as the one at line {earlier_line}"
      :no_tip => "a tip is missing between the title and the proof"
      :unreadable(why) => "this line can't be read: {why}"
      :late_premise => "a premise has to come before the rest of the proof"
      :no_proof => "this puzzle has no proof, which goes right below its title and its tip"
      :no_rule(explanation) => explanation
      :boxed_goal => "the last line is the goal, so it has to stand outside every box"
      :won_in_any_order => "this puzzle is won in every order, so it can't be dealt"
    }
  }
}
