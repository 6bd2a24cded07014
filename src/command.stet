// What the poet can type: a line of verse, or a command that begins with a slash.
import unicode

// Rows count from 0 here, and from 1 on the screen.
pub type Command =
  | write(Size, Text)
  | again(Size)
  | undo
  | set_lock(Size, Bool)
  | teach(Text)
  | save(Text)
  | show
  | help
  | done

pub type Mistake =
  | not_a_command
  | no_rows_yet
  | not_a_row(Size)  // with the number of rows that there are
  | no_line_given
  | no_file_given

pub const help: List<Text> = [
  "  /revise ROW LINE   rewrite one of your lines",
  "  /again [ROW]       ask Charon for another line",
  "  /undo              take back the latest new row, revision or /again",
  "  /lock [ROW]        keep Charon's line, whatever else changes",
  "  /unlock [ROW]      let him change it again",
  "  /word WORD         tell him another way to read a word",
  "  /save FILE         save the poem to a new file, and keep it there",
  "  /show              show the poem so far",
  "  /done              finish, and print the poem all three ways",
  "Without a ROW, a command means the last row. Anything else is Pluto's next line.",
]

pub fn parse(text: Str, row_count: Size) -> Command {
  // Anything but a command is a new last row.
  claim if not text.starts_with("/") { succeeds and result == :write(row_count, text) }

  // A command does what was typed, to the row that it names.
  claim if succeeds and text.starts_with("/") { asks_for(unicode.words(text), row_count, result) }

  // No row of the poem is out of reach.
  claim if text.starts_with("/") and has_a_row(unicode.words(text), row_count) { succeeds }

  if not text.starts_with("/") { return :write(row_count, text) }
  parts = unicode.words(text)
  match parts {
    ["/revise", row, _, ..] => :write(parse_row([row], row_count), parts[2..].join(" "))
    ["/revise", ..] => fail Mistake.no_line_given
    ["/again", ..] => :again(parse_row(parts[1..], row_count))
    ["/undo"] => :undo
    ["/lock", ..] => :set_lock(parse_row(parts[1..], row_count), true)
    ["/unlock", ..] => :set_lock(parse_row(parts[1..], row_count), false)
    ["/word", word] => :teach(word)
    ["/save", _, ..] => :save(unicode.trim(text.trim_prefix("/save")))
    ["/save"] => fail Mistake.no_file_given
    ["/show"] => :show
    ["/help"] => :help
    ["/done"] => :done
    else => fail Mistake.not_a_command
  }
}

spec fn asks_for(typed: [Str], row_count: Int, asked: Command) -> Bool {
  name = typed.first() else return false
  match asked {
    :write(row, verse) => name == "/revise"
      and typed.size > 2
      and names_row(typed[1..2], row_count, row)
      and verse == typed[2..].join(" ")
    :again(row) => name == "/again" and names_row(typed[1..], row_count, row)
    :undo => name == "/undo" and typed.size == 1
    :set_lock(row, true) => name == "/lock" and names_row(typed[1..], row_count, row)
    :set_lock(row, false) => name == "/unlock" and names_row(typed[1..], row_count, row)
    :teach(word) => name == "/word" and typed.size == 2 and word == typed[1]
    :save(_) => name == "/save" and typed.size > 1
    :show => name == "/show"
    :help => name == "/help"
    :done => name == "/done"
  }
}

// Whether this is a well-formed command about one of the poem's rows.
spec fn has_a_row(typed: [Str], row_count: Int) -> Bool {
  any row in 0..row_count {
    match typed {
      ["/revise", _, _, ..] => names_row(typed[1..2], row_count, row)
      ["/again" | "/lock" | "/unlock", ..] => names_row(typed[1..], row_count, row)
      else => false
    }
  }
}

spec fn names_row(arguments: [Str], row_count: Int, row: Int) -> Bool {
  row < row_count and match arguments {
    [] => row + 1 == row_count
    [digits] => parsed_int(digits) == row + 1
    else => false
  }
}

fn parse_row(arguments: [Str], row_count: Size) -> Size {
  if row_count == 0 { fail Mistake.no_rows_yet }

  if arguments.is_empty() { return row_count - 1 }
  if arguments is [digits] and digits.to_int() is some(number) and 1 <= number <= row_count {
    return number - 1
  }

  fail Mistake.not_a_row(row_count)
}
