import ./samples { marks_at, secret }

test "small moves keep each sign within its own stretch of the page" {
  marks = marks_at(secret("pea"), [1000, 2000, 3000])
  expect is_small_move(marks, marks[0], each(0, 2499)) and not is_small_move(marks, marks[0], 2500)
  expect is_small_move(marks, marks[1], each(2000, 3499))
  expect not is_small_move(marks, marks[1], each(1999, 3500))
  expect is_small_move(marks, marks[2], 3000) and not is_small_move(marks, marks[2], 2999)
}

test "no small moves hide a word that's given away" (before: [u8; 4], after: [u8; 4]) {
  word = secret(each("leek", "aaab", "abab"))
  marks = marks_at(word, before.map(count => 250 * Int(count % 6)))
  moved = List.filled_by(marks.size, at => {
    position = 250 * Int(after[at] % 6)
    if is_small_move(marks, marks[at], position) {
      Mark { ..marks[at], position }
    } else {
      marks[at]
    }
  })

  expect marks.all(mark => is_small_move(marks, mark, mark.position))
  expect gives_away(moved, word) or not gives_away(marks, word)
}
