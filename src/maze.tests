import ./samples { headings, maze_along, over_the_bridge, pose, round_the_balloon }

test "a fork offers both branches to a tractor that faces it" {
  balloon = maze_along(round_the_balloon)
  expect balloon.moves(pose(6, 2, :east)) == [pose(7, 1, :north_east), pose(7, 3, :south_east)]
}

test "a tractor on one branch merges, and can't turn into the other" {
  balloon = maze_along(round_the_balloon)
  expect balloon.moves(pose(6, 2, :north_west)) == [pose(4, 2, :west)]
  expect balloon.moves(pose(2, 2, :east)) == [pose(4, 2, :east)]
}

test "each lane of an overpass only leads to its own far end" {
  curl = maze_along(over_the_bridge)
  expect curl.tile(Cell { x: 2, y: 2 }).bridge() is not none
  expect curl.moves(pose(2, 2, :east)) == [pose(4, 2, :east)]
  expect curl.moves(pose(2, 2, :south_east)) == [pose(3, 3, :south_east)]
}

test "the tractor stops at the shop, and at the edge of the field" {
  balloon = maze_along(round_the_balloon)
  expect balloon.moves(each(balloon.finish, balloon.start.reversed())).is_empty()
}

test "the samples are joined up" {
  expect maze_along(round_the_balloon).is_joined_up()
  expect maze_along(over_the_bridge).is_joined_up()
}

test "a dead end isn't joined up" {
  var maze = maze_along("E E E")
  maze.lay_track(pose(2, 2, :east), [:north_east])
  expect not maze.is_joined_up()
}

test "a lane that runs off the field isn't joined up" {
  var maze = maze_along("E E E")
  maze.lay_track(pose(2, 2, :east), headings("NE NE NE"))
  expect not maze.is_joined_up()
}

test "a gate that forks both ways isn't joined up" {
  var ring = maze_along("E E E E")
  ring.lay_track(pose(4, 2, :east), headings("NW SW E"))
  expect ring.lanes_at(pose(4, 2, :east)) == 4
  expect not ring.is_joined_up()
}

test "cells are numbered in order" {
  field = Field { columns: 3, rows: 4 }
  for number, cell in field.cells() { expect field.has(cell) and field.number(cell) == number }
  expect not field.has(each(cell_at(-1, 1), cell_at(3, 0), cell_at(0, -1), cell_at(0, 4)))
}

test "a spot between two cells isn't in the field, and has no lanes" {
  maze = maze_along("E E E")
  between = each(Cell { x: 1, y: 2 }, Cell { x: 2, y: 1 })
  expect not maze.field.has(between) and maze.lanes(between).is_empty()
}
