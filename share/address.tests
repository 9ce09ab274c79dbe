import unicode

test "spellings of one address share a key" {
  expect key(each("12 North Elm Street", " 12  n. ELM st.", "12\u{a0}N Elm St")) == "12 n elm st"
}

// Unicode's own lists of the characters that leave no mark.
fn unseen_characters() -> List<Char> {
  ranges = (unicode.property_ranges("Default_Ignorable_Code_Point") else panic("it's a property"))
    + (unicode.category_ranges("Cc") else panic("it's a category"))
  var found = List<Char>()
  for i in 0..ranges.size by 2 {
    for code in ranges[i]..=ranges[i + 1] {
      if Char.of(code) is some(letter) and not letter.is_space() { found.push(letter) }
    }
  }

  found
}

test "no character that can't be seen makes another home, or hides one from a search" {
  plain = "12 North Elm Street"
  (at, unseen) = (each(0, 1, 3, 6, 19), unseen_characters())
  expect unseen.size > 4_000
  for letter in unseen {
    pasted: Text = "{plain[..at]}{letter}{plain[at..]}"
    expect key(pasted) == key(plain)
    expect matches(plain, pasted) and matches(pasted, "12 nort elm stree")
  }
}

test "neighbors don't share a key" {
  neighbors = [
    "12 Elm St", "12A Elm St", "12 1/2 Elm St", "121/2 Elm St", "1-2 Elm St", "12 Elm Ct",
  ]
  expect Set.of(neighbors.map(key)).size == neighbors.size
}

test "a search finds an address by any of its words, in full or shortened" {
  expect matches("12 Elm Street", each("", "elm 12", "12 elm stre", "ELM ST."))
  expect matches("12 Elm St", "elm street")
  expect not matches("12 Elm Street", each("14 elm", "elm avenue", "east", "south"))
}

test "homes are ordered by street, and then by number" {
  in_order = ["40 Ash St", "2 Elm Street", "10 Elm St", "10A Elm St", "Old Mill"]
  expect in_order.reversed().sorted_by(it => walking_order(it)).join("|") == in_order.join("|")
}

// ## The spellings that README.md promises
// They're read from it, so that it can't promise one that the code doesn't know.

const readme: Str = embed "../README.md"

// Gives each word on one line of the list, as all the ways of writing it.
fn listed(heading: Str) -> List<List<Text>> {
  line = readme.lines().filter_map(it => it.strip_prefix("- {heading}: ")).first()
    else panic("README.md doesn't list {heading}")
  line.split_text(", ").list().map(word => word.split('/').list().map(form => Text(form)))
}

// Gives a home for each word in the list, as all the ways of writing its address.
pub fn homes_in_readme() -> List<List<Text>> {
  patterns = [
    ("Directions", "4 _ Oak Way"),
    ("Quarters", "4 Oak Street _"),
    ("Kinds of street", "5 Oak _"),
    ("Words in names", "6 _ Hope Way"),
    ("Numbered streets", "7 _ Way"),
  ]
  patterns.flat_map(((heading, pattern)) => {
    listed(heading).map(forms => forms.map(form => pattern.replace("_", form)))
  })
}

test "each word in README.md makes one home, and no two words make the same one" {
  keys = homes_in_readme().map(spellings => Set.of(spellings.map(it => key(it))).into_list())
  expect keys.filter(it => it.size != 1) == []
  expect Set.of(keys).size == 40
}

type Part = number | direction | title | name | kind | quarter

// Gives what each part of an address can be, where "" leaves it out.
fn choices_for(part: Part) -> List<List<Text>> {
  match part {
    :number => [["1"], ["2"], ["12"], ["12A"], ["1-2"], ["12 1/2"], ["121/2"]]
    :direction => listed("Directions") + listed("Quarters") + [[""]]
    :title => listed("Words in names") + [[""]]
    :name => listed("Numbered streets") + [["23rd"], ["Oak"], ["Fortune"]]
    :kind => listed("Kinds of street") + [["Way"], [""]]
    :quarter => listed("Quarters") + listed("Directions") + [[""]]
  }
}

const choices = Part.all.map(choices_for)

table Gap | text: Str {
  space   | " "
  spaces  | " \u{a0}\t"
  period  | "."
  comma   | " , "
  hash    | " #"
}

// How someone writes one part.
data Style { form: u8, is_capitals: Bool, gap: Gap }

// `home` picks each of its parts.
fn written(home: [Int], styles: [Style]) -> Text {
  var address = ""
  for i, style in styles {
    forms = choices[i][home[i]]
    form = forms[Int(style.form) % forms.size] + " "
    address.add(
      (if style.is_capitals { form.upper_ascii() } else { form }).replace(" ", style.gap.text)
    )
  }

  address
}

test "two addresses are one home exactly when all their parts are the same" (
  picks: [u8; 6],
  styles: [Style; 6],
  other_styles: [Style; 6],
) {
  home = List.filled_by(choices.size, i => Int(picks[i]) % choices[i].size)
  address = written(home, styles)
  for i in 0..choices.size {
    for pick in 0..choices[i].size {
      var other = copy home
      other[i] = pick
      expect (key(written(other, other_styles)) == key(address)) == (other == home)
    }
  }

  expect matches(address, written(home, other_styles))
  expect walking_order(address) == walking_order(written(home, other_styles))
}

test "a spelling that README.md doesn't list makes another home" {
  for (one, other) in [
    ("5 Lake Pkwy", "5 Lake Pky"),
    ("5 Lake Way", "5 Lake Wy"),
    ("5 Lakeview Rd", "5 Lake View Rd"),
    ("5 Northgate Rd", "5 N Gate Rd"),
    ("8 Eleventh Ave", "8 11th Ave"),
    ("8 First Ave", "8 1 St Ave"),
    ("4 Oak St NW", "4 Oak St North-West"),
    ("4 Oak St NW", "4 Oak St W N"),
    ("4 Oak St NW", "4 NW Oak St"),
    ("4 Oak St NW", "4 N Oak St W"),
  ] {
    expect key(one) != key(other)
  }
}

test "a search for one quarter doesn't find the home in another" {
  expect not matches("4 Oak St NW", "4 Oak St S.W.")
  expect not matches("4 Pine St NW", "4 Pine St NE")
}

test "every spelling of a quarter finds the same homes" {
  quarters = listed("Quarters")
  for street in ["4 Oak St", "4 Pine Street", "4 Second Ave", "4 Swan Way", "4 N Elm St"] {
    for i, forms in quarters {
      for typed in forms.map(form => "{street} {form}") {
        for j, others in quarters {
          expect others.all(other => matches("{street} {other}", typed) == (i == j))
        }

        expect ["", "N", "South", "E", "West"].all(other => not matches("{street} {other}", typed))
      }
    }
  }
}

test "an address is found at each keystroke, even where those spell a quarter" {
  for (address, typed) in [
    ("12 N Walnut St", "12 N Walnut St"),
    ("12 North Western Ave", "North Western"),
    ("12 S Elm St NW", "12 S Elm"),
    ("12 N Second St", "12 Second"),
    ("12 Nelson St SW", "Nelson"),
    ("4 Oak St North West", "4 Oak St North West"),
    ("4 Oak St N.W.", "4 Oak St N.W."),
  ] {
    for end in 0..=typed.size { expect matches(address, typed[..end]) }
  }
}
