import ./samples { balloon_puzzle, round_the_balloon, secret, signs_along }

fn judge_balloon(text: Str, letters: Str) -> Hunt {
  judge(balloon_puzzle, secret(text), signs_along(round_the_balloon, letters))
}

test "signs that every route collects and the shortcut doesn't make a hunt" {
  (text, letters) =
    each(("zzz", "Z.Z........Z"), ("zzz", "Z.....Z....Z"), ("zzz", "ZZZ"), ("hen", "H......E...N"))
  expect judge_balloon(text, letters).signs == signs_along(round_the_balloon, letters)
}

test "signs are rejected if the key collects anything but the word" {
  expect judge_balloon(
    "egg",
    each("", "EG", "GEG", "EGGS", "XEGG"),
  ) fails Rejection.key_misspells_word
}

test "signs are rejected if another route collects them in another order" {
  expect judge_balloon("hen", "H...E..N") fails Rejection.routes_disagree
}

test "signs are rejected if the shortcut collects them all" {
  expect judge_balloon("hen", "HE.........N") fails Rejection.shortcut_collects_word
}

// The first are level with each other, and the second go from left to right.
test "signs are rejected if they spell the word down the page or across it" {
  expect judge_balloon("hen", each("H.E........N", "HE..N")) fails Rejection.page_spells_word
}
