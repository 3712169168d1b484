import graph
import random
import ./layout
import ./maze { Field }
import ./routes
import ./samples { headings, pose, round_the_balloon }

test "the balloon has one loop, and one decision, since either way round it will do" {
  var maze = Maze.empty(Field { columns: 7, rows: 4 }, pose(2, 2, :east), pose(3, 3, :south_west))
  maze.lay_track(maze.start, headings(round_the_balloon))
  expect Surveyor(maze).survey(maze)
    == Survey { key_gates: 11, reached_gates: 11, open_gates: 11, decisions: 1, loops: 1 }
}

// A random field that can still be solved, with no care for how it looks.
fn tangle(seed: u32) -> Maze {
  var rng = random.new(seed), maze = layout.first_track(Field { columns: 5, rows: 5 })
  surveyor = Surveyor(maze)
  for _ in 0..600 {
    var patches = layout.propose(maze, edit rng) else continue
    layout.exchange(edit maze, edit patches)
    if layout.crowds_a_junction(maze, patches) {
      layout.exchange(edit maze, edit patches)
    } else if surveyor.survey(maze) is none {
      expect routes.shortest_route(maze) is none
      layout.exchange(edit maze, edit patches)
    }
  }

  maze
}

fn gate_count(poses: [Pose]) -> Int { Set.of(poses + poses.map(pose => pose.reversed())).size / 2 }

test "a survey agrees with the plain searches" (seed: u32) {
  maze = tangle(seed)
  survey = Surveyor(maze).survey(maze) else panic("a tangle can be solved")
  key = routes.shortest_route(maze) else panic("a tangle can be solved")
  forced = key.filter(pose => routes.is_unavoidable(maze, pose))

  var decisions = 0
  for at in 1..key.size {
    if maze.moves(key[at - 1]).size == 2 and forced.has(key[at]) { decisions += 1 }
  }

  var loops = 0, since_last_loop = List<Pose>()
  for pose in forced {
    if since_last_loop.has(pose.reversed()) {
      loops += 1
      since_last_loop.clear()
    }

    since_last_loop.push(pose)
  }

  open = maze.field.cells()
    .flat_map(cell => maze.lanes(cell).flat_map(lane => [cell.exit(lane.from), cell.exit(lane.to)]))
  expect survey.loops == loops
  expect survey.decisions == decisions
  expect survey.reached_gates
    == gate_count(graph.reachable([maze.start], pose => maze.moves(pose)).keys())
  expect survey.open_gates == gate_count(open)

  // The survey counts gates and the judge looks at lanes, but they have to refuse the same mazes.
  expect routes.reaches_every_lane(maze) == (survey.reached_gates == survey.open_gates)
}
