// These tests run the real main on a simulated machine.
import server/scenarios { CommandResult, read_file, run_command }
import ./tracing { attribute }

fn with_tool(scene: fn()) { scenarios.run(main, autostart: false, scene) }

test "a maze is printed, or saved with --out" with scenarios {
  with_tool(() => {
    printed = run_command("--level easy --seed 3")
    expect printed.exit_code == 0 and printed.stderr == ""
    expect printed.stdout.starts_with("<svg ") and printed.stdout.ends_with("</svg>\n")
    expect printed.stdout.contains("No sharp corners, no reversing.")
    expect run_command("-l easy -s 3 -o maze.svg") == CommandResult {}
    expect read_file("maze.svg") == printed.stdout
  })
}

test "the seed that's printed on a random maze makes it again" with scenarios {
  with_tool(() => {
    first = run_command("--level easy").stdout
    (_, some(rest)) = first.cut_text("Seed: ") else panic("the page names its seed")
    expect run_command("--level easy --seed {rest.cut('<').0}").stdout == first
  })
}

test "--key saves the same maze with its route, which the maze's own page doesn't show"
    with scenarios {
  with_tool(() => {
    maze = run_command("--level easy --key key.svg").stdout
    key = read_file("key.svg") else panic("the key was saved")
    expect attribute(key, "lanes", "d") == attribute(maze, "lanes", "d")
    expect key.contains("id=\"arrows\"") and not maze.contains("id=\"arrows\"")
    expect not maze.contains("id=\"key")
  })
}

test "the key never replaces the maze" with scenarios {
  with_tool(() => {
    expect run_command("-l easy -s 3 --out a.svg --key ./a.svg") == CommandResult {
      exit_code: 2,
      stderr: "tractor-maze: --key is the maze's own file, so only the maze was saved\n",
    }

    expect read_file("a.svg") == run_command("-l easy -s 3").stdout
  })
}

test "a wrong command line exits with 2, and prints no picture" with scenarios {
  with_tool(() => {
    for arguments in ["--level tiny", "--seed -1", "--seed 18446744073709551616", "extra"] {
      result = run_command(arguments)
      expect result.exit_code == 2 and result.stdout == "" and result.stderr != ""
    }
  })
}

test "a file that can't be saved exits with 1" with scenarios {
  with_tool(() => {
    expect run_command("--level easy --seed 3 --out missing/maze.svg") == CommandResult {
      exit_code: 1,
      stderr: "tractor-maze: \"missing/maze.svg\": no such file or folder\n",
    }
  })
}
