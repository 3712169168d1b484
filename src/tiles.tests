fn lane(from: Direction, to: Direction) -> Lane { Lane { from, to } }

expect lane(:west, :east).bend() == :straight
expect lane(:west, :north_east).bend() == :wide
expect lane(:north_east, :east).bend() == :tight

test "a fork or an overpass is readable by itself" {
  expect is_readable([lane(:west, :east), lane(:west, :north_east)])
  expect is_readable([lane(:west, :east), lane(:north_west, :south_east)])
}

test "crowded tiles aren't readable" {
  main_lane = lane(:west, :east)
  expect not is_readable([main_lane, lane(:east, :west)])
  expect not is_readable([main_lane, lane(:west, :north_east), lane(:west, :south_east)])
  expect not is_readable([main_lane, lane(:west, :north_east), lane(:east, :south_west)])
  expect not is_readable([main_lane, lane(:west, :north_east), lane(:north_west, :south_east)])
}

test "only lanes that cross make a bridge, and the second is on top" {
  lower = lane(:west, :east)
  upper = lane(:north_west, :south_west)
  expect Tile { lanes: [lower, upper] }.bridge() == upper
  expect Tile { lanes: [lower, lane(:north_west, :north_east)] }.bridge() is none
  expect Tile { lanes: [lower, lane(:west, :north_east)] }.bridge() is none
}

test "the list has every lane, fork and overpass" {
  expect all_tiles.count(tile => tile.lanes.size == 1) == 15

  // Each of 6 sides can fork toward any 2 of the other 5.
  expect all_tiles.count(tile => tile.lanes.size == 2 and tile.fork_count() == 1) == 6 * 10

  // Any 4 of the 6 sides can be joined crosswise, with either lane on top.
  expect all_tiles.count(tile => tile.bridge() is not none) == 15 * 2
}
