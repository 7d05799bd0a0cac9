import system { FakeDisk }
import ./samples { long_sheet, week1, with_line }

with Fs, Disk, FileInfo, FileControl = FakeDisk.new()

fn loaded(name: Str, contents: [u8]) -> Sheet {
  io.make_folders("sheets")
  io.save("sheets/{name}", contents)
  load("sheets/{name}", "sheets/{name}", "done")
}

fn report_on(name: Str, contents: [u8]) -> Text {
  _ = loaded(name, contents) catch Refused(refused) { return refused.report }
  ""
}

test "the subfolder is named as the file is, less a final .txt" {
  (name, folder) = each(
    ("week1.txt", "done/week1"),
    ("week1", "done/week1"),
    ("Week 1.TXT", "done/Week 1.TXT"),
    ("week1.txt.txt", "done/week1.txt"),
    ("a.txt.old", "done/a.txt.old"),
    ("....txt", "done/..."),
    ("übung.txt", "done/übung"),
  )
  expect loaded(name, week1).folder.display() == folder
}

test "a name that gives no subfolder is the only mistake that's reported" {
  name = each(".txt", "..txt", "...txt")
  expect report_on(name, each(week1, with_line(week1, 5, "Q")))
    == "sheets/{name}: its name gives no subfolder for its proofs"
}

test "a mistake in the whole file gets one line" {
  expect load("a.txt", "a.txt", "done") fails Refused { report }
    and report == "a.txt: it can't be read: no such file or folder"
  expect report_on("a.txt", "# Week 1\n") == "sheets/a.txt: it has no puzzles"
  expect report_on("a.txt", concat([week1, "#", [0xff]])) == "sheets/a.txt: it isn't UTF-8 text"
  expect report_on("a.txt", long_sheet(100)) == "sheets/a.txt: it has more than 99 puzzles"
}

test "a file has at most 1,000,000 bytes" {
  largest = week1 + "#".repeat(1_000_000 - week1.size)
  expect loaded("a.txt", largest).puzzles.size == 2
  expect report_on("a.txt", "{largest}#") == "sheets/a.txt: it has more than 1,000,000 bytes"
}

test "no control character is repeated, from the file or from its name" {
  expect report_on("a\nb", with_line(week1, 3, "Take \x1b[31mit"))
    == "sheets/a\u{fffd}b:3: this line holds a control character"
}
