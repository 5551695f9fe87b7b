import ./margin { sketch }

// Each word is a letter or a dot, and then an ending.
fn set_out(text: Str) -> Sheet? {
  words = text.words().list()
  puzzle = Puzzle.read("RAIN UILL *LOW *RAVE ROOM", 2)
  replay(puzzle, words.map(word => "{word[1..]}"), words.map(word => Letter.read(word[..1])))
}

test "a finished page is set out, around its ink" {
  sheet = set_out("qUILL bROOM bLOW bRAVE bRAIN") else panic("that page is legal")
  expect sheet.lines.map(line => line.ending) == ["UILL", "ROOM", "LOW", "RAVE", "RAIN"]
  expect sketch(sheet.margin) == "QBBBB" and sheet.is_won()
}

test "the same words aren't set out if they move the ink, or take a third leaf" {
  expect set_out("qUILL bLOW bROOM bRAVE bRAIN") is none
  expect set_out("qUILL bROOM bLOW gRAVE gRAIN") is none
}
