// What the poet can type: a line of verse, or a command that begins with a slash.
import unicode

// Rows count from 0 here, and from 1 on the screen.
pub type Command =
  | write(Size, Text)
  | again(Size)
  | set_lock(Size, Bool)
  | teach(Text)
  | show
  | help
  | done

pub data Mistake { message: Text }

pub const help: List<Text> = [
  "  /revise ROW LINE   rewrite one of your lines",
  "  /again [ROW]       ask Charon for another line",
  "  /lock [ROW]        keep Charon's line, whatever else changes",
  "  /unlock [ROW]      let him change it again",
  "  /word WORD         tell him another way to read a word",
  "  /show              show the poem so far",
  "  /done              finish, and print the poem all three ways",
  "Without a ROW, a command means the last row. Anything else is Pluto's next line.",
]

pub fn parse(text: Str, row_count: Size) -> Command {
  if not text.starts_with("/") { return :write(row_count, text) }
  parts = unicode.words(text)
  match parts {
    ["/revise", row, _, ..] => :write(parse_row([row], row_count), parts[2..].join(" "))
    ["/revise", ..] => fail Mistake {
      message: "Give a row and its new line, as in /revise 1 I keep a heart",
    }
    ["/again", ..] => :again(parse_row(parts[1..], row_count))
    ["/lock", ..] => :set_lock(parse_row(parts[1..], row_count), true)
    ["/unlock", ..] => :set_lock(parse_row(parts[1..], row_count), false)
    ["/word", word] => :teach(word)
    ["/show"] => :show
    ["/help"] => :help
    ["/done"] => :done
    else => fail Mistake { message: "That isn't a command. /help lists them." }
  }
}

fn parse_row(arguments: [Str], row_count: Size) -> Size {
  if row_count == 0 {
    fail Mistake { message: "There are no rows yet. Write a line first." }
  }

  if arguments.is_empty() { return row_count - 1 }
  if arguments is [digits] and digits.to_int() is some(number) and 1 <= number <= row_count {
    return number - 1
  }

  fail Mistake { message: "Give one row, from 1 to {row_count}." }
}
