// Finds a puzzle by simulated annealing: it keeps the random changes that help, and also, less and
// less often, those that hurt. It's all in whole numbers, so a seed gives the same maze everywhere.
import random { Rng }
import ./layout { Patch }
import ./maze { Field, Maze }
import ./puzzle { Puzzle }
import ./survey { Survey, Surveyor }

// Each level has a size, and the fewest loops and decisions that its mazes need.
pub table Level | columns: Size | rows: Size | loops: Int | decisions: Int {
  easy          | 6             | 9          | 1          | 5
  medium        | 8             | 11         | 2          | 9
  hard          | 10            | 14         | 3          | 14
  fiendish      | 12            | 17         | 4          | 20
}

pub fn Level.field(self) -> Field { Field { columns: @columns, rows: @rows } }

// Most attempts succeed, so this seldom takes more than a few.
pub fn find_puzzle(level: Level, seed: u64) -> Puzzle {
  var rng = random.new(seed)
  loop {
    (maze, survey) = anneal(level, edit rng)
    if not meets_level(level, survey) { continue }
    return puzzle.judge(maze) catch _ { continue }
  }
}

fn meets_level(level: Level, survey: Survey) -> Bool {
  survey.loops >= level.loops
    and survey.decisions >= level.decisions
    and survey.reached_gates == survey.open_gates
}

const loop_worth = 150
const decision_worth = 28
const unreachable_gate_cost = 6

// How good a puzzle a maze is, in the same points as its looks. The key should use about half of
// the gates, so that it's long and the wrong turnings are too.
fn challenge(level: Level, survey: Survey) -> Int {
  loop_worth * min(survey.loops, level.loops)
    + decision_worth * min(survey.decisions, level.decisions)
    + min(survey.key_gates, survey.reached_gates - survey.key_gates)
    - unreachable_gate_cost * (survey.open_gates - survey.reached_gates)
}

const steps_per_cell = 3000

fn anneal(level: Level, edit rng: Rng) -> (Maze, Survey) {
  var maze = layout.first_track(level.field())
  surveyor = Surveyor(maze)
  var current = surveyor.survey(maze) else panic("the first track leads to the shop")
  steps = steps_per_cell * maze.field.size()
  for step in 0..steps {
    var patches = layout.propose(maze, edit rng) else continue
    percent_done = 100 * step / steps
    budget = looks_gained(maze, patches, percent_done) + tolerance(percent_done, edit rng)

    // Surveys take nearly all the time, so skip one that's very unlikely to redeem the change.
    if budget + decision_worth < 0 { continue }

    layout.exchange(edit maze, edit patches)
    if not layout.crowds_a_junction(maze, patches)
        and surveyor.survey(maze) is some(proposed)
        and challenge(level, proposed) + budget >= challenge(level, current) {
      current = proposed
    } else {
      layout.exchange(edit maze, edit patches)
    }
  }

  (maze, current)
}

// A hairpin is too sharp for a finished maze, but tracks can't grow or shift without passing
// through some. So they start cheap, and are priced out by the end.
fn looks_gained(maze: Maze, patches: [Patch], percent_done: Int) -> Int {
  hairpin_cost = 20 + 80 * percent_done * percent_done / 10_000
  patches.sum(
    patch => layout.looks(patch.tile, hairpin_cost)
      - layout.looks(maze.tile(patch.cell), hairpin_cost)
  )
}

// How many points this step may lose. The chance halves with each further `temperature` points.
fn tolerance(percent_done: Int, edit rng: Rng) -> Int {
  temperature = 14 - 12 * percent_done / 100
  rng.below(temperature) + temperature * rng.next().trailing_zeros()
}
