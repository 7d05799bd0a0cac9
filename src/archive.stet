// The folder of completed proofs. Each is a text file, such as contraposition-1.txt, and those
// files are the only record of which puzzles have been solved.
import file_details
import io
import ./board { Board }
import ./checker
import ./puzzle { Puzzle }
import ./transcript

pub data Finished { stem: Text, text: Text }

pub type Archive {
  folder: Path,
  solved_stems: Set<Text>,
  // The file that each proof from this run was saved in, by the proof's text.
  files: Map<Text, Text> = Map(),
  pub readonly unsaved: List<Finished> = [],
  // Why the proofs in `unsaved` are still there.
  pub readonly problem: Text? = none,
}

// The folder isn't made until there's a proof to put in it.
pub fn Archive.open(folder: Path) -> Archive {
  names = io.list_names(folder) catch io.Error { reason: :missing, .. } { [] }
  var solved_stems = Set<Text>()
  for name in names {
    stem = stem_of_file(name) else continue

    // The subfolder for a sheet such as dominoes-1.txt.txt is named like a saved proof.
    if not is_folder("{folder}/{name}") { solved_stems.add(stem) }
  }

  Archive { folder, solved_stems }
}

// A link isn't followed, since it may lead to a proof that's kept outside the program's limits.
// What can't be looked up is no sheet's subfolder, so it goes by its name.
fn is_folder(path: Path) -> Bool {
  (file_details.metadata(path, follow: false)?.kind == :folder) catch _ { false }
}

pub fn Archive.has_solved(self, puzzle: Puzzle) -> Bool { @solved_stems.has(puzzle.stem) }

pub fn Archive.file_of(self, board: Board) -> Text? {
  proved require checker.is_valid(board.lines, board.puzzle.goal)

  name = try @files.get(transcript.write(board.puzzle.title, board.puzzle.goal, board.lines))
  "{@folder.display()}/{name}"
}

pub fn Archive.add(edit self, board: Board) {
  proved require checker.is_valid(board.lines, board.puzzle.goal)

  // This board's proof has been saved, or else that was tried, and it's kept with a problem to
  // report.
  claim if transcript.write(board.puzzle.title, board.puzzle.goal, board.lines) returns written {
    (any save(_, saved) returned _ { saved.text == written })
      or (@problem is not none
        and any kept in @unsaved { kept.text == written and save(_, kept) failed })
  }

  claim every waiting in old @unsaved {
    save(_, waiting) returned _ or (save(_, waiting) failed and @unsaved.has(waiting))
  }

  stem = board.puzzle.stem
  text = transcript.write(board.puzzle.title, board.puzzle.goal, board.lines)
  @solved_stems.add(stem)
  _ = @files.swap_remove(text)  // Its file may have been removed since.
  @unsaved.push_unique(Finished { stem, text })
  @save_pending()
}

// A proof that can't be saved is kept for the next try, and doesn't hold up the others.
pub fn Archive.save_pending(edit self) {
  claim every waiting in old @unsaved {
    save(_, waiting) returned _ or (save(_, waiting) failed and @unsaved.has(waiting))
  }

  claim (@problem is none) == @unsaved.is_empty()

  @problem = none
  for finished in replace(edit @unsaved, []) {
    @files[finished.text] = save(@folder, finished) catch e {
      @problem = "{e}"
      @unsaved.push(finished)
      continue
    }
  }
}

// Saves the proof under the first free number, unless it's already there, and returns its name.
fn save(folder: Path, finished: Finished) -> Text {
  claim if succeeds {
    (any io.save_new(_, contents, _) returned _ { contents == finished.text.bytes })
      or is_saved_at(_, finished.text) returned true
  }

  io.make_folders(folder)
  for name in io.list_names(folder) {
    if stem_of_file(name) == finished.stem and is_saved_at("{folder}/{name}", finished.text) {
      return name
    }
  }

  var number = 0
  loop {
    number += 1
    name = "{finished.stem}-{number}.txt"
    path: Path = "{folder}/{name}"
    io.save_new(path, finished.text) catch io.Error { reason: :exists, .. } {
      // Another run may have saved the same proof since the folder was listed.
      if not is_saved_at(path, finished.text) { continue }
    }

    return name
  }
}

// A file that can't be read is no proof of a copy, and at worst the proof is then saved twice.
fn is_saved_at(path: Path, text: Str) -> Bool {
  claim if succeeds and result {
    (any io.read_text(_, _) returned contents { contents == text }) and io.sync_parent returned _
  }

  is_copy = (io.read_text(path, max_bytes: text.size) == text) catch _ { false }

  // An earlier try may have made this file, and then failed to get its name onto the disk.
  if is_copy { io.sync_parent(path) }
  is_copy
}

fn stem_of_file(name: Str) -> Text? {
  (stem, number) = (try name.strip_suffix(".txt")).cut_last('-')
  _ = try (try number).parse_digits(10)
  stem
}
