import ./samples { balloon_puzzle, round_the_balloon, secret, signs_along }

fn judge_balloon(text: Str, letters: Str) -> Hunt {
  judge(balloon_puzzle, secret(text), signs_along(round_the_balloon, letters))
}

test "signs that every route collects and the shortcut doesn't make a hunt" {
  letters = each("E.G........G", "E.....G....G", "EGG")
  expect judge_balloon("egg", letters).signs == signs_along(round_the_balloon, letters)
}

test "signs are rejected if the key collects anything but the word" {
  expect judge_balloon(
    "egg",
    each("", "EG", "GEG", "EGGS", "XEGG"),
  ) fails Rejection.key_misspells_word
}

test "signs are rejected if another route collects them in another order" {
  expect judge_balloon("hen", "H...E..N") fails Rejection.routes_disagree
}

test "signs are rejected if the shortcut collects them all" {
  expect judge_balloon("hen", "HE.........N") fails Rejection.shortcut_collects_word
}
