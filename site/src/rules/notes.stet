// What the surveyor has written at the stops on her walk.
import json { Json }
import unicode
import ./stand_fixes { Inner }
import ./strip { Meter }

pub const most_characters = 200

pub data Note { at: Inner, text: Text }
pub Note is Json

// This is empty where there's no note.
pub fn text_at(all: [Note], at: Meter) -> Text {
  all.first_where(note => note.at == at)?.text else ""
}

// A line break can only have been pasted in, and becomes a space.
pub fn one_line(typed: Str) -> Text {
  typed.replace("\r\n", " ").replace("\n", " ").replace("\r", " ")
}

pub fn is_blank(line: Str) -> Bool { unicode.trim(line).is_empty() }

pub fn is_too_long(line: Str) -> Bool { line.char_count() > most_characters and not is_blank(line) }

// README.md's rule 7: replaces the note at this place, or removes it if the line is blank. Returns
// false if it's refused.
pub fn write(edit all: List<Note>, at: Inner, line: Str) -> Bool {
  claim result == (is_blank(line) or line.char_count() <= 200)
  claim if not result {
    identical(all, old all)
  } else if is_blank(line) {
    all.all(note => note.at != at)
  } else {
    text_at(all, at) == line
  }

  claim all.filter(note => note.at != at) == (old all).filter(note => note.at != at)

  if is_too_long(line) { return false }
  if is_blank(line) or line != text_at(all, at) {
    all.retain(note => note.at != at)
    if not is_blank(line) { all.push(Note { at, text: line }) }
  }

  true
}
