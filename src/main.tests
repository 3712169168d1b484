// These tests run the real main on a simulated machine.
import server/scenarios { CommandResult, read_file, run_command, write_file }
import ./collecting { count_decoys, expect_word_game, signs_showing }
import ./tracing { attribute }

const advice = "Stuck, or going round in circles? Lift your pencil and begin again at START."

const word_advice =
  "Stuck, or going round in circles? Rub out your letters and begin again at START."

fn with_tool(scene: fn()) { scenarios.run(main, autostart: false, scene) }

fn saved(name: Str) -> Text { read_file(name) else panic("the page wasn't saved") }

fn seed_at_foot(page: Str) -> Text {
  (page.cut_text("Seed: ").1 else panic("the page names its seed")).cut('<').0
}

// The command may name maze.svg and key.svg, which aren't there, and old.svg, which is.
fn run_touching_no_file(arguments: Str) -> CommandResult {
  write_file("old.svg", "an earlier page")
  result = run_command(arguments)
  expect read_file("maze.svg") is none and read_file("key.svg") is none
  expect read_file("old.svg") == "an earlier page"
  result
}

const new_and_old_files: List<Text> = [
  "--key key.svg",
  "--out old.svg --key key.svg",
  "--out maze.svg --key old.svg",
]

fn few_decoys(count: Int) -> Text {
  noun = if count == 1 { "decoy" } else { "decoys" }
  "tractor-maze: this maze has {count} {noun}, so leave out --seed to get one for each letter\n"
}

// Saves maze.svg and key.svg with this word, checks them, and returns how many decoys they have.
fn play(word: Str, level: Level = :easy, seed: u64? = none, decoys: Int? = none) -> Int {
  var arguments = "--level {level.name} --word {word} --out maze.svg --key key.svg"
  if seed is some(given) { arguments.add(" --seed {given}") }
  if decoys is some(asked) { arguments.add(" --decoys {asked}") }
  result = run_command(arguments)

  (maze, key, capitals) = (saved("maze.svg"), saved("key.svg"), word.upper_ascii())
  expect maze.count("Stuck") == 1 and maze.contains(">{word_advice}</text>")
  expect not key.contains("Stuck")
  expect_word_game(maze, key, capitals, decoys)

  // There are only fewer than expected for a given seed, and that's the only time it says anything.
  count = count_decoys(maze, capitals)
  is_short = count < (decoys else word.size)
  expect seed is not none or not is_short
  expect result == CommandResult { stderr: if is_short { few_decoys(count) } else { "" } }
  count
}

// --- The two pages ---

test "a maze is printed, or saved with --out" with scenarios {
  with_tool(() => {
    printed = run_command("--level easy --seed 3")
    expect printed.exit_code == 0 and printed.stderr == ""
    expect printed.stdout.starts_with("<svg ") and printed.stdout.ends_with("</svg>\n")
    expect printed.stdout.contains("No sharp corners, no reversing.")
    expect run_command("-l easy -s 3 -o maze.svg") == CommandResult {}
    expect read_file("maze.svg") == printed.stdout
  })
}

test "--key saves the same maze with its route, which the maze's own page doesn't show"
    with scenarios {
  with_tool(() => {
    maze = run_command("--level easy --key key.svg").stdout
    key = saved("key.svg")
    expect attribute(key, "lanes", "d") == attribute(maze, "lanes", "d")
    expect key.contains("id=\"arrows\"") and not maze.contains("id=\"arrows\"")
    expect not maze.contains("id=\"key")
  })
}

test "the largest seed saves both pages" with scenarios {
  with_tool(() => {
    expect run_command("--level easy --seed 18446744073709551615 --out maze.svg --key key.svg")
      == CommandResult {}
    for name in ["maze.svg", "key.svg"] {
      expect seed_at_foot(saved(name)) == "18446744073709551615"
    }
  })
}

test "a maze's page tells a stuck child what to do, once, and its key doesn't" with scenarios {
  set_time_limit(120s)
  arguments = each(
    "--level easy --seed 3 --out maze.svg --key key.svg",
    "--level easy --seed 1 --out maze.svg",
    "--seed 2 --out maze.svg --key key.svg",
    "--level hard --seed 7 --out maze.svg --key key.svg",
  )
  with_tool(() => {
    expect run_command(arguments) == CommandResult {}
    maze = saved("maze.svg")
    expect maze.count(advice) == 1 and maze.contains(">{advice}</text>")
    if arguments.contains("--key") { expect not saved("key.svg").contains("Stuck") }
  })
}

// --- A secret word ---

test "--word saves pages that keep the rules of the game" with scenarios {
  set_time_limit(120s)
  with_tool(() => {
    expect play("CARROT", seed: 1) == 5
    expect play("egg", seed: 2) == 0
    expect play("Strawberry", level: :medium, seed: 2) == 10
    _ = play("BLACKTHORN")
  })
}

test "a level, seed and word give the same pages, in either case" with scenarios {
  with_tool(() => {
    expect run_command("-l easy -s 1 --word CARROT -o maze.svg -k key.svg")
      == CommandResult { stderr: few_decoys(5) }
    again = run_command("-l easy -s 1 -w carRot -k again.svg").stdout
    expect again.contains("What's the secret word?")
    expect read_file("maze.svg") == again and read_file("key.svg") == read_file("again.svg")
  })
}

test "where the most even signs would spell the word down or across the page, they're moved"
    with scenarios {
  set_time_limit(120s)
  with_tool(() => {
    expect play("CARROT", seed: 338) == 0
    expect play("APPLE", seed: 35) == 0
    expect play("APPLE", level: :medium, seed: 638793, decoys: 0) == 0
    expect play("CARROT", seed: 37) == 6
  })
}

// One of the two shortest ways that cut a corner misses P and E, and the other misses A.
test "a word fits if each way that ties misses a sign, though no sign is off them all"
    with scenarios {
  with_tool(() => { expect play("PEA", seed: 959456) == 0 })
}

test "a word fits if sliding a sign along its lane keeps the page from spelling it" with scenarios {
  with_tool(() => { expect play("PEA", seed: 88) == 0 })
}

// Wherever EGG fits on this seed, the page would spell it.
test "a word whose letters are all alike may be spelled by the page" with scenarios {
  with_tool(() => { expect play("aaa", seed: 21) == 0 })
}

// --- Decoys ---

test "--decoys saves pages with that many, even if it's more than the word has letters"
    with scenarios {
  set_time_limit(120s)
  with_tool(() => {
    _ = play("CARROT", seed: 1, decoys: 0)
    _ = play("egg", seed: 1, decoys: 4)
    _ = play("Pea", level: :medium, seed: 2, decoys: 10)
  })
}

test "the number of decoys moves no letter of the word, and always gives the same page"
    with scenarios {
  set_time_limit(120s)
  with_tool(() => {
    usual = signs_showing(run_command("-l easy -s 3 -w CARROT").stdout, "CARROT")
    expect usual.size == 6
    for count in [0, 1, 7, 10] {
      page = run_command("-l easy -s 3 -w CARROT -d {count}").stdout
      expect signs_showing(page, "CARROT") == usual
      expect run_command("-l easy -s 3 -w carrot -d {count}").stdout == page
    }
  })
}

test "a given seed with too few decoys makes its pages, and says how many there are"
    with scenarios {
  with_tool(() => {
    expect play("CARROT", seed: 2) == 0
    expect read_file("maze.svg") == run_command("-l easy -s 2 -w CARROT -d 0").stdout
  })
}

// --- Picking a seed ---

test "the seed that's printed on a random maze makes it again" with scenarios {
  with_tool(() => {
    first = run_command("--level easy").stdout
    expect run_command("--level easy --seed {seed_at_foot(first)}").stdout == first
  })
}

test "with a word and no seed, the seed at the foot is one that fits" with scenarios {
  set_time_limit(120s)
  with_tool(() => {
    Random.below.answer_next(215)
    first = run_command("--level easy --word BLACKTHORN")
    seed = seed_at_foot(first.stdout)
    expect first.exit_code == 0 and Random.below.calls[0].result == 215
    expect seed != "215"
    expect run_command("--level easy --word BLACKTHORN --seed {seed}") == first
  })
}

// Seed 215 has no room for the word, and seed 1 none for the sixth decoy.
test "with no seed, one is picked that fits both the word and its decoys" with scenarios {
  set_time_limit(120s)
  with_tool(() => {
    for seed in [215, 1, 3] { Random.below.answer_next(seed) }
    _ = play("BLACKTHORN", decoys: 6)
    expect read_file("maze.svg") == run_command("-l easy -s 3 -w BLACKTHORN -d 6").stdout
  })
}

// Seed 2 has room for no decoy, and seed 1 for five.
test "with no seed and no --decoys, one is picked that has a decoy for each letter" with scenarios {
  set_time_limit(120s)
  with_tool(() => {
    for seed in [2, 1, 3] { Random.below.answer_next(seed) }
    expect play("CARROT") == 6
    expect run_command("-l easy -s 3 -w CARROT -o again.svg -k again-key.svg") == CommandResult {}
    expect read_file("maze.svg") == read_file("again.svg")
    expect read_file("key.svg") == read_file("again-key.svg")
  })
}

// --- A seed that's refused, with exit code 3 ---

test "a word that doesn't fit the given seed exits with 3, and touches no file" with scenarios {
  files = each(new_and_old_files)
  with_tool(() => {
    expect run_touching_no_file("--level easy --seed 215 --word BLACKTHORN {files}")
      == CommandResult {
        exit_code: 3,
        stderr: "tractor-maze: --word doesn't fit this maze, so try another seed or a shorter word\n",
      }
  })
}

test "a refusal only suggests a shorter word if there is one" with scenarios {
  more = each("", "--decoys 2 --out maze.svg --key key.svg")
  with_tool(() => {
    expect run_touching_no_file("--level easy --seed 21 --word EGG {more}") == CommandResult {
      exit_code: 3,
      stderr: "tractor-maze: --word doesn't fit this maze, so try another seed\n",
    }
  })
}

// Seed 1 has room for five. Seed 2 has lanes that the key doesn't use, but all are on other routes.
test "decoys that don't fit the given seed exit with 3, and touch no file" with scenarios {
  set_time_limit(120s)
  asked = each("--seed 1 --decoys 6", "--seed 2 --decoys 1")
  files = each(new_and_old_files)
  with_tool(() => {
    expect run_touching_no_file("--level easy --word CARROT {asked} {files}") == CommandResult {
      exit_code: 3,
      stderr: "tractor-maze: --decoys is more than this maze has room for, so try another seed or fewer\n",
    }
  })
}

test "if the word doesn't fit, it gets the blame, whatever the decoys" with scenarios {
  count = each(0, 10)
  with_tool(() => {
    expect run_touching_no_file(
      "--level easy --seed 215 --word BLACKTHORN --decoys {count} --key key.svg"
    )
      == CommandResult {
        exit_code: 3,
        stderr: "tractor-maze: --word doesn't fit this maze, so try another seed or a shorter word\n",
      }
  })
}

// --- A wrong command line, with exit code 2 ---

test "a wrong command line exits with 2, and prints no picture" with scenarios {
  with_tool(() => {
    for arguments in ["--level tiny", "--seed -1", "--seed 18446744073709551616", "extra"] {
      result = run_command(arguments)
      expect result.exit_code == 2 and result.stdout == "" and result.stderr != ""
    }
  })
}

test "a wrong seed or level is named, and nothing is saved" with scenarios {
  (arguments, option) =
    each(("--level easy --seed 18446744073709551616", "--seed"), ("--level tiny", "--level"))
  with_tool(() => {
    result = run_touching_no_file("{arguments} --out maze.svg")
    expect result.exit_code == 2 and result.stdout == "" and result.stderr.contains(option)
  })
}

test "a word that isn't 3 to 10 letters from A to Z is a wrong command line" with scenarios {
  with_tool(() => {
    for word in ["OX", "CAULIFLOWER --out maze.svg", "CAFÉ --out maze.svg"] {
      expect run_touching_no_file("--level easy --seed 1 --word {word}") == CommandResult {
        exit_code: 2,
        stderr: "tractor-maze: --word must be 3 to 10 letters from A to Z (see --help)\n",
      }
    }
  })
}

test "--decoys is a wrong command line without a word, or unless it's from 0 to 10" with scenarios {
  with_tool(() => {
    for arguments in [
      "--decoys 0 --out maze.svg",
      "-d 3",
      "--word CARROT --decoys 11",
      "--word CARROT --decoys few",
      "--word CARROT --decoys -1 --out maze.svg",
      "--word CARROT --decoys 2.5 --out maze.svg",
      "--word CARROT --decoys",
    ] {
      result = run_touching_no_file("--level easy --seed 1 {arguments}")
      expect result.exit_code == 2 and result.stdout == "" and result.stderr.contains("--decoys")
    }
  })
}

test "a file that's named for both pages holds just the maze, with its advice" with scenarios {
  with_tool(() => {
    result = run_command("--level easy --seed 3 --out both.svg --key both.svg")
    expect result.exit_code == 2 and result.stdout == "" and result.stderr.contains("--key")
    page = saved("both.svg")
    expect page.count(advice) == 1 and not page.contains("id=\"key")
  })
}

test "the key never replaces the maze" with scenarios {
  with_tool(() => {
    expect run_command("-l easy -s 3 --out a.svg --key ./a.svg") == CommandResult {
      exit_code: 2,
      stderr: "tractor-maze: --key is the maze's own file, so only the maze was saved\n",
    }

    expect read_file("a.svg") == run_command("-l easy -s 3").stdout
  })
}

// --- A page that can't be saved, with exit code 1 ---

test "a file that can't be saved exits with 1" with scenarios {
  with_tool(() => {
    expect run_command("--level easy --seed 3 --out missing/maze.svg") == CommandResult {
      exit_code: 1,
      stderr: "tractor-maze: \"missing/maze.svg\": no such file or folder\n",
    }
  })
}

test "the maze is still saved if its key can't be" with scenarios {
  with_tool(() => {
    expect run_command("--level easy --seed 3 --out maze.svg --key missing/key.svg")
      == CommandResult {
        exit_code: 1,
        stderr: "tractor-maze: \"missing/key.svg\": no such file or folder\n",
      }

    expect saved("maze.svg") == run_command("--level easy --seed 3").stdout
  })
}

test "a run that fails says only why, and nothing of its decoys" with scenarios {
  with_tool(() => {
    expect run_command("-l easy -s 2 -w CARROT -o maze.svg -k missing/key.svg") == CommandResult {
      exit_code: 1,
      stderr: "tractor-maze: \"missing/key.svg\": no such file or folder\n",
    }
  })
}
