// A sheet of puzzles: how its text is read, and how a tutor's file is loaded.
import file_details
import io
import printf
import system
import ./entries
import ./mistake { Mistake }
import ./puzzle { Puzzle, parse_puzzle, stem_of }
import ./sizes { max_file_bytes, max_puzzles }

// What's wrong with a sheet's text.
pub type ContentError =
  | no_puzzles
  | too_many_puzzles
  | mistakes(List<Mistake>)  // There's one for each faulty puzzle, in order.

// Returns a line for each thing that's wrong.
pub fn ContentError.report(self, file: Str) -> Text {
  match self {
    :no_puzzles => "{file}: it has no puzzles"
    :too_many_puzzles => "{file}: it has more than {max_puzzles} puzzles"
    :mistakes(mistakes) => mistakes.map(found => "{file}:{found.line}: {found.flaw}").join("\n")
  }
}

spec fn has_distinct_stems(puzzles: [Puzzle]) -> Bool {
  every later in 0..puzzles.size {
    every sooner in 0..later { puzzles[sooner].stem != puzzles[later].stem }
  }
}

pub fn parse(text: Str) -> List<Puzzle> {
  claim terminates
  claim if succeeds {
    1 <= result.size <= 99 and result.size == entries.split(text).size
  }

  claim if succeeds { has_distinct_stems(result) }

  written = entries.split(text)
  if written.is_empty() { fail ContentError.no_puzzles }
  if written.size > max_puzzles { fail ContentError.too_many_puzzles }

  var puzzles = List<Puzzle>(), mistakes = List<Mistake>()
  for at, rows in written {
    invariant if mistakes.is_empty() {
      puzzles.size == at
        and every done in 0..at { stem_of(written[done][0].text) == puzzles[done].stem }
    }

    invariant if mistakes.is_empty() { has_distinct_stems(puzzles) }

    puzzle = parse_puzzle(rows, written[..at]) catch found {
      mistakes.push(found)
      continue
    }

    puzzles.push(puzzle)
  }

  if not mistakes.is_empty() { fail ContentError.mistakes(mistakes) }
  puzzles
}

// `folder` is where this sheet's proofs are saved.
pub data Sheet { puzzles: List<Puzzle>, folder: Path }

// Why a tutor's file can't be played. The report has a line for each thing that's wrong.
pub data LoadError { report: Text }

// `typed_name` is the file as the command line spelled it.
pub fn load(file: Path, typed_name: Str, all_proofs: Path) -> Sheet {
  name = printf.replace_control_chars(typed_name)
  bytes = read_bytes(file) catch e { fail LoadError { report: "{name}: {why_unread(e.reason)}" } }
  text = bytes.utf8() else fail LoadError { report: "{name}: it isn't UTF-8 text" }
  folder = subfolder(all_proofs, file)
    else fail LoadError { report: "{name}: its name gives no subfolder for its proofs" }
  puzzles = parse(text) catch e { fail LoadError { report: e.report(name) } }
  Sheet { puzzles, folder }
}

// A pipe or a device is refused, since it could keep the program waiting forever.
fn read_bytes(file: Path) -> List<u8> {
  file_details.open_regular_file(file).read_all(max_bytes: max_file_bytes)
}

fn why_unread(reason: system.FsError) -> Text {
  if reason is :too_large {
    return "it has more than {max_file_bytes.with_commas()} bytes"
  }

  "it can't be read: {reason}"
}

// There's none if the name that's left is empty, "." or "..".
fn subfolder(all_proofs: Path, file: Path) -> Path? {
  name = system.decode_file_name((try file.name()).bytes)
  all_proofs.inside(name.trim_suffix(".txt"))
}
