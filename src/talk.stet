// Reads what the poet types, a line at a time.
import io
import unicode

// Returns the next line that can be shown safely, or none when the input has ended.
pub fn listen(edit input: io.Reader) -> Text? {
  loop {
    bytes = try input.read_line()
    if bytes.utf8() is some(text) and is_printable(text) { return unicode.trim(text) }
    Console.print("That line has characters that can't be printed. Please type it again.")
  }
}

fn is_printable(text: Str) -> Bool {
  text.char_list().all(char => char.is_space() or not char.is_unsafe_to_print())
}

pub fn say(lines: [Text]) {
  claim Console.print.calls.map(call => call.args.t) == lines

  for text in lines { Console.print(text) }
}
