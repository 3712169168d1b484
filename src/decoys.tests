import ./samples { headings, maze_along, secret, signs_along }
import ./signs { every_lane }

test "a quota is met while there's room, and only an exact one is refused when there isn't" (
  seed: u64,
) {
  maze = maze_along("E E")
  word = secret(each("tea", "etaoin"))
  (room, count) = (each(0, 1, 4, 5, 6, 7, 9, 10, 11), each(0, 1, 4, 6, 10))
  is_exact = each(true, false)
  quota: Quota = if is_exact { :exactly(count) } else { :up_to(count) }

  // No route takes these lanes, since they aren't in the maze.
  spare = signs_along("NE E E E E E E E E E E", "#".repeat(room)).map(sign => sign.site)
  var rng = random.new(seed)
  chosen = choose_decoys(maze, word, every_lane(maze) + spare, quota, edit rng)
  expect (chosen is none) == (is_exact and count > room)

  found = chosen else return
  expect Set.of(found.map(sign => sign.site)).size == found.size and found.size == min(room, count)
  expect found.all(sign => spare.has(sign.site))
  expect found.all(sign => sign.letter is 'A'..='Z' and not word.letters.has(sign.letter))
}

test "a decoy stands on a wrong turning, but not on a longer way to the shop" {
  var maze = maze_along("E E E E")
  maze.lay_track(maze.start, headings("NE E E SE E"))
  maze.lay_track(maze.start, headings("E SE E"))
  var rng = random.new(0)
  found = choose_decoys(maze, secret("strawberry"), every_lane(maze), :up_to(10), edit rng)
    else panic("it makes do with fewer")
  expect Set.of(found.map(sign => sign.site))
    == Set.of(signs_along("E SE E", ".##").map(sign => sign.site))
  expect choose_decoys(maze, secret("strawberry"), every_lane(maze), :exactly(3), edit rng) is none
}
