// Reads what the poet types, a line at a time.
import io
import unicode

// A `line` can be shown safely.
pub type Heard = line(Text) | unprintable | end

// Input that breaks is heard as its end, so that the poem is still printed. `failure` says why.
pub type Listener {
  input: io.Reader,
  pub readonly held: Heard? = none,
  pub readonly failure: io.Error? = none,
}

pub fn Listener.new(take input: io.Reader) -> Listener { Listener { input } }

pub fn Listener.listen(edit self) -> Heard {
  // What was put back is heard next, and just once.
  claim if old @held is some(heard) { result == heard }
  claim @held is none

  if @held.take() is some(heard) { return heard }
  read = @input.read_line() catch failure {
    @failure = failure
    none
  }

  bytes = read else return :end
  if bytes.utf8() is some(text) and is_printable(text) { return :line(unicode.trim(text)) }
  :unprintable
}

pub fn Listener.put_back(edit self, take heard: Heard) {
  proved require @held is none

  @held = heard
}

fn is_printable(text: Str) -> Bool {
  text.char_list().all(char => char.is_space() or not char.is_unsafe_to_print())
}

pub fn say(lines: [Text]) {
  claim Console.print.calls.map(call => call.args.t) == lines

  for text in lines { Console.print(text) }
}
