// The file that a poem is kept in. No other module touches the disk.
import file_changes { Snapshot }
import tasks

// `seen` is what the file held when Charon last read it.
pub type PoemFile { path: Path, seen: Snapshot }

// Ctrl-C cancels the task, but the poem still has to be read before it can be finished.
pub fn open(take path: Path) -> PoemFile {
  seen = tasks.uncanceled(forever, () => file_changes.snapshot(path))
  PoemFile { path, seen }
}

// A missing file is empty.
pub fn PoemFile.contents(self) -> [u8] { @seen.bytes else return [] }
