import ./samples { marks_at, secret }

fn is_given_away(text: Str, positions: [Int]) -> Bool {
  gives_away(marks_at(secret(text), positions), secret(text))
}

test "signs spell the word if they're in its order, and not if they're backward" {
  expect is_given_away("pea", [1000, 2000, 3000])
  expect not is_given_away("pea", [3000, 2000, 1000])
}

test "two signs may be read in either order if they're less than 5 mm apart" {
  expect is_given_away("pea", [1499, 1000, 3000]) and is_given_away("pea", [1000, 1000, 1000])
  expect not is_given_away("pea", [1500, 1000, 3000])
  expect not is_given_away("pea", [1600, 1300, 1000])
}

test "signs with the same letter stand in for each other" {
  expect is_given_away("egg", [1000, 3000, 2000]) and is_given_away("eve", [3000, 2000, 1000])
  expect not is_given_away("eve", [2000, 1000, 3000])
  expect not is_given_away("egg", [2500, 3000, 2000])
}

test "a word of one repeated letter is exempt" {
  expect not is_given_away("aaa", [1000, 2000, 3000])
}

// Tries every order of the unread marks.
fn spellings(unread: [Mark]) -> List<Text> {
  if unread.is_empty() { return [""] }
  var found = List<Text>()
  for at, mark in unread {
    if unread.any(other => mark.position >= other.position + 500) { continue }
    found.append(spellings(unread[..at] + unread[at + 1..]).map(rest => "{mark.letter}{rest}"))
  }

  found
}

test "a word is given away just when some reading spells it" (quarters: [u8; 5]) {
  word = secret(each("wheat", "apple", "onion", "aaaab", "abaaa", "ababa"))
  marks = marks_at(word, quarters.map(count => 250 * Int(count % 6)))
  expect gives_away(marks, word) == spellings(marks).has(word.text())
}
