import ./grid { Pose }

test "a puzzle is as hard as its level promises, and has no hairpin" {
  set_time_limit(120s)
  level = each(Level.easy, Level.medium)
  maze = find_puzzle(level, 1).maze
  survey = Surveyor(maze).survey(maze) else panic("a puzzle can be solved")
  expect survey.loops >= level.loops and survey.decisions >= level.decisions
  expect survey.reached_gates == survey.open_gates
  expect maze.tiles.all(tile => tile.lanes.all(lane => lane.bend() != :tight))
  expect maze.tiles.any(tile => tile.bridge() is not none)
}

test "a maze that's one loop, one fork or one gate short doesn't meet its level" {
  level = each(Level.all)
  enough = Survey {
    key_gates: 50,
    reached_gates: 99,
    open_gates: 99,
    decisions: level.decisions,
    loops: level.loops,
  }

  expect meets_level(level, enough)
  expect not meets_level(level, Survey { ..enough, loops: level.loops - 1 })
  expect not meets_level(level, Survey { ..enough, decisions: level.decisions - 1 })
  expect not meets_level(level, Survey { ..enough, reached_gates: 98 })
}

test "the search reports the survey of the maze that it ends with" {
  var rng = random.new(u64(each(0..4)))
  (maze, survey) = anneal(:easy, edit rng)
  expect Surveyor(maze).survey(maze) == survey
}

test "the seed decides the maze" {
  maze = find_puzzle(:easy, 7).maze
  expect find_puzzle(:easy, 7).maze == maze
  expect find_puzzle(:easy, 8).maze != maze
}

// Tries every drive that never comes back to a gate, without the judge's searches.
fn can_finish_without_turning_around(maze: Maze, pose: Pose, edit behind: Set<Pose>) -> Bool {
  if pose == maze.finish { return true }
  if behind.has(pose) or behind.has(pose.reversed()) { return false }
  behind.add(pose)
  can_finish =
    maze.moves(pose).any(next => can_finish_without_turning_around(maze, next, edit behind))
  _ = behind.swap_remove(pose)
  can_finish
}

test "brute force finds no way to the shop without turning around" {
  var behind = Set<Pose>()
  plain = layout.first_track(Level.easy.field())
  expect can_finish_without_turning_around(plain, plain.start, edit behind)

  maze = find_puzzle(:easy, u64(each(0..6))).maze
  expect not can_finish_without_turning_around(maze, maze.start, edit behind)
}
