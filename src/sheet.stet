// A tutor's file of puzzles.
import file_details
import io
import printf
import system
import ./book
import ./puzzle { Puzzle }
import ./sizes { max_file_bytes }

// `folder` is where this sheet's proofs are saved.
pub data Sheet { puzzles: List<Puzzle>, folder: Path }

// The report has a line for each thing that's wrong.
pub data Refused { report: Text }

// `typed_name` is the file as the command line spelled it.
pub fn load(file: Path, typed_name: Str, all_proofs: Path) -> Sheet {
  name = printf.replace_control_chars(typed_name)
  bytes = read_bytes(file) catch e { fail Refused { report: "{name}: {why_unread(e.reason)}" } }
  text = bytes.utf8() else fail Refused { report: "{name}: it isn't UTF-8 text" }
  folder = subfolder(all_proofs, file)
    else fail Refused { report: "{name}: its name gives no subfolder for its proofs" }
  puzzles = book.parse(text) catch refusal { fail Refused { report: refusal.report(name) } }
  Sheet { puzzles, folder }
}

// A pipe or a device is refused, since it could keep the program waiting forever.
fn read_bytes(file: Path) -> List<u8> {
  file_details.open_regular_file(file).read_all(max_bytes: max_file_bytes)
}

fn why_unread(reason: system.FsError) -> Text {
  if reason is :too_large {
    return "it has more than {max_file_bytes.with_commas()} bytes"
  }

  "it can't be read: {reason}"
}

// There's none if the name that's left is empty, "." or "..".
fn subfolder(all_proofs: Path, file: Path) -> Path? {
  name = system.decode_file_name((try file.name()).bytes)
  all_proofs.inside(name.trim_suffix(".txt"))
}
