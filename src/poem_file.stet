// The file that a poem is kept in. No other module touches the disk.
//
// Ctrl-C cancels the task, but the lines that came before it still have to be saved. So every call
// here is `uncanceled`.
import file_changes { Snapshot }
import io
import system
import tasks

// `seen` is what the file held when Charon last read or wrote it, and `doubtful` is what he last
// tried to write, if that failed. `saved` is the poem that's known to be safe there, in the form
// that he writes.
pub type PoemFile {
  path: Path,
  seen: Snapshot,
  doubtful: Snapshot? = none,
  pub readonly saved: Text? = none,
}

pub fn open(take path: Path) -> PoemFile {
  seen = tasks.uncanceled(forever, () => {
    // A pipe or a device might never end. A folder is left to fail in its own words.
    if io.stat(path)?.kind is some(kind) and kind is not :file | :folder {
      fail io.error(path, :not_file)
    }

    file_changes.snapshot(path)
  })

  PoemFile { path, seen }
}

// Fails if anything has this name. The poet typed it, so it may lead anywhere that FILE could.
pub fn create(name: Str, text: Str) -> PoemFile {
  path = system.any_path(name)
  tasks.uncanceled(forever, () => io.save_new(path, text))
  PoemFile { path, seen: Snapshot { bytes: copy text.bytes }, saved: text }
}

// A missing file is empty.
pub fn PoemFile.contents(self) -> [u8] { @seen.bytes else return [] }

// Records that the file already has this poem, however it's spaced, so that it isn't written again.
pub fn PoemFile.mark_saved(edit self, text: Str) { @saved = text }

// Replaces the whole file or none of it, and leaves it alone if something else has changed it.
pub fn PoemFile.save(edit self, text: Str) {
  // A poem counts as saved only once it has been written, and then it isn't written again.
  claim succeeds == (@saved == text)
  claim if succeeds and old @saved != text {
    last Snapshot.replace_if_unchanged(_, _, written, _) returned _ and written == text.bytes
  }

  claim if old @saved == text { Snapshot.replace_if_unchanged never called }

  if @saved == text { return }
  @saved = none
  tasks.uncanceled(forever, () => @write(text))
  @saved = text
}

fn PoemFile.write(edit self, text: Str) {
  // A save can fail after its bytes are in place, and those aren't somebody else's change.
  if @doubtful is some(tried) and file_changes.snapshot(@path).bytes == tried.bytes {
    @seen = tried
  }

  @doubtful = Snapshot { bytes: copy text.bytes }
  @seen.replace_if_unchanged(@path, text)
  @seen = Snapshot { bytes: copy text.bytes }
  @doubtful = none
}
