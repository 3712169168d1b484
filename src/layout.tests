import ./routes

test "the first track leads from the yard to the shop" {
  maze = first_track(Field { columns: each(5, 6, 12), rows: each(3, 4, 17) })
  expect maze.is_joined_up()
  expect routes.shortest_route(maze) is not none
}

test "changes keep the lanes joined up and on farmland, and can be undone" (seed: u32) {
  var rng = random.new(seed), maze = first_track(Field { columns: 5, rows: 4 })
  for _ in 0..60 {
    var patches = propose(maze, edit rng) else continue
    before = maze
    exchange(edit maze, edit patches)
    is_crowded = crowds_a_junction(maze, patches)
    expect maze.is_joined_up() == not is_crowded
    if is_crowded {
      exchange(edit maze, edit patches)
      expect maze == before
    }
  }

  expect maze.field.cells()
    .all(cell => is_farmland(maze.field, cell) or maze.lanes(cell).is_empty())
}
