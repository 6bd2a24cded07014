// Reads what the poet types, a line at a time.
import io
import tasks
import unicode

// A `line` can be shown safely.
pub type Heard = line(Text) | unprintable | end

// Ctrl-C cancels the task, and is heard as the end of the input. So is input that breaks, so that
// the poem is still printed, and then `failure` says why.
pub type Listener {
  input: io.Reader,
  is_interrupted: Bool = false,
  pub readonly held: Heard? = none,
  pub readonly failure: io.Error? = none,
}

pub fn Listener.new(take input: io.Reader) -> Listener { Listener { input } }

pub fn Listener.listen(edit self) -> Heard {
  // What was put back is heard next, and just once.
  claim if old @held is some(heard) { result == heard }
  claim @held is none

  if @held.take() is some(heard) { return heard }
  bytes = @next_line() else return :end
  if bytes.utf8() is some(text) and is_printable(text) { return :line(unicode.trim(text)) }
  :unprintable
}

fn Listener.next_line(edit self) -> List<u8>? {
  loop {
    bytes = @input.read_line() catch failure {
      if failure.reason is not :canceled { @failure = failure }
      if failure.reason is not :canceled or @is_interrupted { return none }

      // The lines that came before Ctrl-C still belong in the poem.
      @is_interrupted = true
      tasks.uncanceled(100ms, () => @read_ahead())
      continue
    }

    // At Ctrl-C a terminal drops what's unread, so a paste is taken in before Charon answers it.
    tasks.limit_waits(2ms, () => @read_ahead())
    return bytes
  }
}

const read_ahead_bytes = 64 * 1024  // as much as a pipe holds

// This usually runs out of time. After any other failure, the next read fails in the same way.
fn Listener.read_ahead(edit self) {
  _ = @input.fill(read_ahead_bytes) catch _ {}
}

pub fn Listener.put_back(edit self, take heard: Heard) {
  proved require @held is none

  @held = heard
}

pub fn is_printable(text: Str) -> Bool {
  text.char_list().all(char => char.is_space() or not char.is_unsafe_to_print())
}

// The lines go out together, so that a kill can't come between a change and the note that it's
// unsaved.
pub fn say(lines: [Text]) {
  claim Console.print.calls.size == min(lines.size, 1)
  claim every call in Console.print.calls { call.args.t == lines.join("\n") }

  if not lines.is_empty() { Console.print(lines.join("\n")) }
}
