import file_details
import sim
import system { FakeDisk }
import tasks
import ./book
import ./notation
import ./solver { arranged, puzzle_named }

with Fs, Disk, FileInfo, FileControl = FakeDisk.new()

const first_text = """
  Swap the halves
  Goal: Q ∧ P

  1   P ∧ Q   premise
  2   P       ∧ elim 1
  3   Q       ∧ elim 1
  4   Q ∧ P   ∧ intro 3, 2

  """

fn won(rows: Str) -> Board {
  arranged(book.puzzles[0], notation.parse(rows), seed: 1).board
}

fn first_proof() -> Board { won("given P ∧ Q\nP\nQ\nQ ∧ P") }

fn second_proof() -> Board { won("given P ∧ Q\nQ\nP\nQ ∧ P") }

test "a proof is saved, and a later run knows that its puzzle is solved" {
  var archive = Archive.open("done")
  expect not archive.has_solved(book.puzzles[0]) and not io.exists("done")
  archive.add(first_proof())
  expect archive.file_of(first_proof()) == "done/swap-the-halves-1.txt"
  expect io.read_text("done/swap-the-halves-1.txt") == first_text

  later = Archive.open("done")
  expect later.has_solved(book.puzzles[0]) and not later.has_solved(book.puzzles[1])
}

test "a different proof gets a file of its own, and the same proof doesn't" {
  var archive = Archive.open("done")
  for board in [first_proof(), second_proof(), first_proof()] { archive.add(board) }
  expect io.list_names("done") == ["swap-the-halves-1.txt", "swap-the-halves-2.txt"]
  expect io.read_text("done/swap-the-halves-1.txt") == first_text
  expect archive.file_of(first_proof()) == "done/swap-the-halves-1.txt"
}

test "the same proof isn't saved again after an earlier file is removed" {
  var archive = Archive.open("done")
  for board in [first_proof(), second_proof()] { archive.add(board) }
  io.remove("done/swap-the-halves-1.txt")
  archive.add(second_proof())
  expect io.list_names("done") == ["swap-the-halves-2.txt"]
  expect archive.file_of(second_proof()) == "done/swap-the-halves-2.txt"
}

type FileNumber = Int where 1 <= it <= 4
type Occupant = this_proof | other_text

fn contents_of(folder: Path) -> Map<Text, Text> {
  Map.of(io.list_names(folder), name => (name, io.read_text("{folder}/{name}")))
}

test "whatever the folder holds, it gains the proof just if it lacks it, and nothing else changes" (
  files: List<(FileNumber, Occupant)>,
) {
  io.make_folders("done")
  for (number, occupant) in files {
    text = if occupant is :this_proof { first_text } else { "My notes" }
    io.save("done/swap-the-halves-{number}.txt", text)
  }

  var wanted = contents_of("done")
  if not wanted.values().has(first_text) {
    var free = 1
    while wanted.has("swap-the-halves-{free}.txt") { free += 1 }
    wanted["swap-the-halves-{free}.txt"] = first_text
  }

  var archive = Archive.open("done")
  archive.add(first_proof())
  expect contents_of("done") == wanted
  expect archive.file_of(first_proof()) is some(file) and Fs.files.get(file) == first_text.bytes
}

test "whatever already has the name is left alone" {
  io.make_folders("done/swap-the-halves-1.txt")
  io.save("done/swap-the-halves-2.txt", first_text + "My notes")
  var archive = Archive.open("done")
  archive.add(first_proof())
  expect io.read_text("done/swap-the-halves-2.txt") == first_text + "My notes"
  expect io.read_text("done/swap-the-halves-3.txt") == first_text
}

test "a subfolder that's named like a saved proof ticks nothing, though a link does" {
  var inner = Archive.open("done/dominoes-1.txt")
  inner.add(first_proof())
  file_details.make_symlink("../elsewhere.txt", "done/neighbors-1.txt")

  outer = Archive.open("done")
  expect book.puzzles.filter(puzzle => outer.has_solved(puzzle)) == [puzzle_named("Neighbors")]
}

test "proofs wait while the disk is full" {
  var archive = Archive.open("done")
  Fs.free_bytes = 0
  archive.add(first_proof())
  archive.add(second_proof())
  expect archive.unsaved.size == 2 and archive.problem is not none
  expect archive.file_of(second_proof()) is none

  Fs.free_bytes = 10_000
  archive.save_pending()
  expect archive.unsaved.is_empty() and archive.problem is none
  expect archive.file_of(second_proof()) == "done/swap-the-halves-2.txt"
}

test "a proof that can't be saved doesn't hold up one that can" {
  long = puzzle_named("De Morgan's last law")
  var archive = Archive.open("done")
  Fs.free_bytes = 200
  archive.add(arranged(long, long.original).board)
  archive.add(first_proof())
  expect io.list_names("done") == ["swap-the-halves-1.txt"]
  expect archive.unsaved.size == 1 and archive.problem is not none
}

test "an earlier proof's file isn't named for one that's unsaved, which waits only once" {
  var archive = Archive.open("done")
  archive.add(first_proof())
  Fs.free_bytes = 0
  for _ in 0..2 { archive.add(second_proof()) }
  expect archive.file_of(second_proof()) is none and archive.unsaved.size == 1
}

test "a file that has been removed isn't named if its proof can't be saved again" {
  var archive = Archive.open("done")
  archive.add(first_proof())
  io.remove("done/swap-the-halves-1.txt")
  Fs.free_bytes = 0
  archive.add(first_proof())
  expect archive.file_of(first_proof()) is none
}

test "two players who save at once both keep their proofs, or are told" {
  boards = [first_proof(), second_proof()]
  told = simulate(() => tasks.map(boards, board => {
    var archive = Archive { folder: "done", solved_stems: Set() }
    archive.add(board)
    archive.problem is not none
  }))

  Disk.restart(Sim.below(9))
  names = io.list_names("done") catch io.Error { reason: :missing, .. } { [] }
  texts =
    names.filter(name => stem_of_file(name) is not none).map(name => io.read_text("done/{name}"))
  wanted = boards.map(board => transcript.write(board.puzzle.title, board.puzzle.goal, board.lines))
  for player, text in wanted { expect told[player] or texts.has(text) }
  expect texts.all(text => wanted.has(text))
}

test "two players who save the same proof at once make one file" {
  boards = [first_proof(), first_proof()]
  _ = tasks.map(boards, board => {
    var archive = Archive.open("done")
    archive.add(board)
    archive.problem
  })

  expect io.list_names("done") == ["swap-the-halves-1.txt"]
}

fn expect_second_try_to_last(edit archive: Archive) {
  archive.save_pending()
  expect archive.file_of(first_proof()) == "done/swap-the-halves-1.txt"

  Disk.restart(0)  // The power fails, and all that wasn't synced is lost.
  expect io.read_text("done/swap-the-halves-1.txt") == first_text
}

test "whatever failed, a proof that's saved on a second try survives a power cut" {
  board = first_proof()
  var archive = Archive.open("done")
  simulate(() => archive.add(board))
  expect_second_try_to_last(edit archive)
}

test "a file that's left by a failed sync isn't taken for saved" {
  var archive = Archive.open("done")
  Fs.syncs_before_failure = each(0..6)
  archive.add(first_proof())
  Fs.syncs_before_failure = none
  expect_second_try_to_last(edit archive)
}

test "every puzzle has a plain file name of its own" {
  stems = book.puzzles.map(puzzle => puzzle.stem)
  expect Set.of(stems).size == stems.size
  expect stems.all(stem => stem.bytes.all(byte => byte is 'a'..='z' | '-'))
  expect puzzle_named("Peirce's law").stem == "peirces-law"
}

expect stem_of_file("a-first-box-12.txt") == "a-first-box"
expect stem_of_file(each("a-first-box.txt", "notes.txt", "a-first-box-1.txt.tmp")) is none
