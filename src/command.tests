test "a command goes to the row that it names" {
  row = each(0..12)
  expect parse("/revise {row + 1}  7 small  moons", 12) == :write(row, "7 small moons")
  expect parse("/again {row + 1}", 12) == :again(row)
  expect parse("/lock {row + 1}", 12) == :set_lock(row, true)
  expect parse("/unlock {row + 1}", 12) == :set_lock(row, false)
}

test "without a row, a command means the last one, and verse begins a new one" {
  expect parse("/again", 3) == :again(2)
  expect parse("/lock", 3) == :set_lock(2, true)
  expect parse("/unlock", 3) == :set_lock(2, false)
  expect parse("1 and/or 2", 3) == :write(3, "1 and/or 2")
}

test "a row that isn't in the poem is a mistake" {
  row = each("0", "4", "-1", "two", "2.", "18446744073709551617")
  expect parse(
    each("/revise {row} I wait", "/again {row}", "/lock {row}", "/unlock {row}"),
    3,
  ) fails :not_a_row(3)
}

test "a line that begins with a slash is never verse" {
  expect parse(each("/", "/ I wait", "/done now"), 3) fails :not_a_command
  expect parse("/revise I wait", 3) fails :not_a_row(3)
  expect parse("/revise 2", 3) fails :no_line_given
}

test "all that follows /save is the file's name" {
  expect parse("/save  ../my  moons.poem", 0) == :save("../my  moons.poem")
  expect parse("/save", 0) fails :no_file_given
  expect parse("/saved moons", 0) fails :not_a_command
}

test "/undo takes nothing after it" {
  expect parse("/undo", each(0, 3)) == :undo
  expect parse(each("/undo 1", "/undo all", "/undone"), 3) fails :not_a_command
}
