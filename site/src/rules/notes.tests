test "a note is replaced or removed, and the others stay as they are" {
  var all = List<Note>()
  expect write(edit all, 100, "ditch") and write(edit all, 200, " rock ")
  expect write(edit all, 100, "ditch") and all.map(note => note.text) == ["ditch", " rock "]
  expect write(edit all, 100, "deep ditch") and all.size == 2 and text_at(all, 100) == "deep ditch"
  expect write(edit all, 100, each("", " \t", "\u{a0}", " ".repeat(201)))
  expect all == [Note { at: 200, text: " rock " }] and text_at(all, 100) == ""
}

test "a note has up to 200 characters, however many bytes they take" {
  letter = each("a", "ä", "🌲")
  var all = List<Note>()
  expect write(edit all, 100, letter.repeat(200)) and not write(edit all, 100, letter.repeat(201))
  expect text_at(all, 100) == letter.repeat(200)
}

expect one_line("a\r\nb\nc\rd") == "a b c d"
