// A home's address as people write it, and how two spellings are known to be the same home.
import text_search
import ./looks

pub type Address = Text
  where not it.is_blank() and it.char_count() <= 120, "Enter an address of up to 120 characters."

pub type Neighborhood = Text
  where not it.is_blank() and it.char_count() <= 60, "Enter a neighborhood of up to 60 characters."

// Gives the same text for "12 North Elm Street" and "12 n. elm st". Slashes and hyphens are kept,
// since 12 1/2 and 12-14 are house numbers.
pub fn key(address: Str) -> Text { words(address).map(word => Text(shortened(word))).join(" ") }

// Says whether an address has every word that was typed, either as it's spelled or shortened. A
// quarter has to be there whole, unless it's just the start of something else.
pub fn matches(address: Str, typed: Str) -> Bool {
  if typed.size > max_search_bytes { return false }
  (spelled, short) = (folded(address), " {key(address)} ")
  if not words(typed).all(word => spelled.contains(word) or short.contains(" {shortened(word)} ")) {
    return false
  }

  typed_short = " {key(typed)} "
  quarters.all(quarter => short.contains(quarter) or not typed_short.contains(quarter))
    or is_partly_typed(address, typed)
}

// No address is this long, and a search is read again for each one on the list.
const max_search_bytes = 500

const quarters: [Str] = [" n w ", " n e ", " s w ", " s e "]

// Says whether the typed words are in the address in that order, with the last one unfinished, as
// "12 N W" is in "12 N Walnut St".
fn is_partly_typed(address: Str, typed: Str) -> Bool {
  var rest = words(typed)
  for word in words(address) {
    next = rest.first() else break
    if shortened(word) == shortened(next) {
      if rest.size > 1 { _ = rest.remove(0) }
    } else if rest.size == 1 and word.starts_with(next) {
      return true
    }
  }

  false
}

// Says whether an address starts with what was typed. Both are also compared as they're spelled,
// since "5 Mount" may be on its way to "5 Mountain Rd".
pub fn begins_with(address: Str, typed: Str) -> Bool {
  key(address).starts_with(key(typed))
    or words(address).join(" ").starts_with(words(typed).join(" "))
}

// Puts a street's homes together, in the order of their numbers.
pub fn walking_order(address: Str) -> (Text, Int, Text) {
  whole = key(address)
  (first_word, street) = whole.cut(' ')
  digits = first_word.bytes[..first_word.bytes.skip(0, digit)]
  number = digits.utf8()?.to_int() else return (copy whole, 0, whole)
  (Text(street else ""), number, copy whole)
}

const digit = ascii_set("0123456789")

fn folded(text: Str) -> Text { text_search.fold(looks.visible(text)) }

fn words(text: Str) -> List<Text> {
  var found = List<Text>(), word = ""
  for letter in "{folded(text)} ".chars {
    if not (letter.is_space() or letter is '.' | ',' | '#') {
      word.push_char(letter)
    } else if not word.is_empty() {
      found.push(replace(edit word, ""))
    }
  }

  found
}

// README.md lists these, and no others are guessed at.
fn shortened(word: Str) -> Str {
  match word {
    "north" => "n"
    "south" => "s"
    "east" => "e"
    "west" => "w"

    // A quarter becomes two words, which is what North West and N.W. already come to.
    "northwest" | "nw" => "n w"
    "northeast" | "ne" => "n e"
    "southwest" | "sw" => "s w"
    "southeast" | "se" => "s e"

    "alley" => "aly"
    "avenue" | "av" => "ave"
    "boulevard" => "blvd"
    "circle" => "cir"
    "court" => "ct"
    "crescent" => "cres"
    "drive" => "dr"
    "highway" => "hwy"
    "lane" => "ln"
    "parkway" => "pkwy"
    "place" => "pl"
    "plaza" => "plz"
    "road" => "rd"
    "route" => "rte"
    "square" => "sq"
    "street" => "st"
    "terrace" => "ter"
    "trail" => "trl"
    "turnpike" => "tpke"

    "saint" => "st"
    "mount" => "mt"
    "fort" => "ft"

    "first" => "1st"
    "second" => "2nd"
    "third" => "3rd"
    "fourth" => "4th"
    "fifth" => "5th"
    "sixth" => "6th"
    "seventh" => "7th"
    "eighth" => "8th"
    "ninth" => "9th"
    "tenth" => "10th"
    else => word
  }
}
