// A secret word: 3 to 10 letters from A to Z, which are kept in capitals.
pub type Word { pub readonly letters: List<Char> }

pub const fewest_letters = 3

pub fn Word.has_all_letters_alike(self) -> Bool { @letters.all(letter => letter == @letters[0]) }

pub Word is Shown {
  fn text(self) -> Text { @letters.map(letter => "{letter}").join("") }
}

pub Word is FromText {
  misfit = "must be 3 to 10 letters from A to Z"

  fn read(text: Str) -> Word? {
    if text.size is not fewest_letters..=10 or not text.bytes.all(byte => byte.is_letter()) {
      return none
    }

    Word { letters: text.upper_ascii().char_list() }
  }
}

test "a word is read in either case, and kept in capitals" {
  expect Word.read(each("egg", "EGG", "eGg"))?.letters == ['E', 'G', 'G']
  expect Word.read("azAZazAZaz")?.text() == "AZAZAZAZAZ"
}

test "nothing else is a word" {
  expect Word.read(
    each("", "OX", "CAULIFLOWER", "CAFÉ", "ÉÉ", "ıce", "R2D2", "PEA POD", " EGG", "EGG\n")
  ) is none
  expect Word.read("EG{each('@', '[', '`', '\u{7b}', '<')}") is none
}
