// People tell names apart by how they look, and pasted text can hold more than it shows.
import unicode

// Leaves out zero-width spaces, control characters and whatever else leaves no mark.
pub fn visible(text: Str) -> Text {
  var shown = ""
  for letter in text.chars {
    if not is_unseen(letter) { shown.push_char(letter) }
  }

  shown
}

fn is_unseen(letter: Char) -> Bool {
  is_control = letter < ' ' or '\u{7f}' <= letter <= '\u{9f}'
  (is_control and not letter.is_space()) or unicode.is_default_ignorable(letter)
}

// Gives the same text for names that differ only in case, in spacing or in what can't be seen.
pub fn name_key(name: Str) -> Text { unicode.name_key(unicode.words(visible(name)).join(" ")) }
