// The ways of a careless driver, who ignores the turning rule and takes any lane at a junction.
//
// There are two searches. puzzle.judge only needs a shortcut's length, so `one_shortcut` finds one
// cheaply, and no claim relies on it. A word's signs have to be judged against every way that ties,
// so `all_shortcuts` lists them, which costs more, and it's proved to give just those.
import ./grid { Pose, is_reverse }
import ./maze { Maze, can_drive }
import ./routes { breadth_first }
import ./signs { Site, passes }

// A step for a careless driver, who will leave a gate on either side.
spec fn can_cut(maze: Maze, from: Pose, to: Pose) -> Bool {
  can_drive(maze, from, to)
    or any back: Pose { is_reverse(from, back) and can_drive(maze, back, to) }
}

pub spec fn is_careless_route(maze: Maze, route: [Pose]) -> Bool {
  route.size > 0
    and route[0] == maze.start
    and (route[route.size - 1] == maze.finish or is_reverse(route[route.size - 1], maze.finish))
    and every at in 1..route.size { can_cut(maze, route[at - 1], route[at]) }
}

pub spec fn has_shorter_careless_route(maze: Maze, size: Int) -> Bool {
  any shorter: [Pose] { is_careless_route(maze, shorter) and shorter.size < size }
}

fn careless_moves(maze: Maze, from: Pose) -> List<Pose> {
  claim every to in result { can_cut(maze, from, to) }
  claim every to: Pose {
    if can_cut(maze, from, to) { result.has(to) }
  }

  maze.moves(from) + maze.moves(from.reversed())
}

// Several ways may tie.
pub spec fn is_shortcut(maze: Maze, way: [Pose]) -> Bool {
  is_careless_route(maze, way) and not has_shorter_careless_route(maze, way.size)
}

pub spec fn misses(site: Site, way: [Pose]) -> Bool {
  every at in 1..way.size { not passes(site, way[at - 1], way[at]) }
}

pub fn is_off(site: Site, way: [Pose]) -> Bool {
  claim result == misses(site, way)

  for at in 1..way.size {
    if site.is_between(way[at - 1], way[at]) { return false }
  }

  true
}

pub fn one_shortcut(maze: Maze) -> List<Pose>? {
  breadth_first(maze, pose => careless_moves(maze, pose))
}

// The lanes have to lead to the shop, as a puzzle's do.
pub fn all_shortcuts(maze: Maze) -> List<List<Pose>> {
  claim every way in result { is_shortcut(maze, way) }
  claim every way: [Pose] {
    if is_shortcut(maze, way) { is_among(way, result) }
  }

  shortest_ways(maze, Set.of([maze.start]))
}

spec fn is_among(way: [Pose], ways: [List<Pose>]) -> Bool {
  any found in ways { found == way }
}

// A careless way to the shop from one of these poses.
spec fn leads_from(maze: Maze, poses: Set<Pose>, way: [Pose]) -> Bool {
  way.size > 0
    and poses.has(way[0])
    and (way[way.size - 1] == maze.finish or is_reverse(way[way.size - 1], maze.finish))
    and every at in 1..way.size { can_cut(maze, way[at - 1], way[at]) }
}

fn shortest_ways(maze: Maze, poses: Set<Pose>) -> List<List<Pose>> {
  claim result.size > 0
  claim every found in result {
    leads_from(maze, poses, found) and found.size == result[0].size
  }

  claim every way: [Pose] {
    if leads_from(maze, poses, way) { way.size > result[0].size or is_among(way, result) }
  }

  ends = [maze.finish, maze.finish.reversed()].filter(end => poses.has(end))
  if ends.size > 0 { return ends.map(end => [end]) }

  next = after_careless_move(maze, poses)
  rests = shortest_ways(maze, next)
  ways = one_lane_back(maze, poses, rests)
  prove next.has(rests[0][0])
  prove any from in poses { is_among([from] + rests[0], ways) }
  prove ways[0].size == rests[0].size + 1
  prove every way: [Pose] {
    if leads_from(maze, poses, way) { way.size > ways[0].size or is_among(way, ways) }
  } by {
    prove way.size > 1
    prove leads_from(maze, next, way[1..])
    prove way == [way[0]] + way[1..]
    prove way.size > ways[0].size or is_among(way[1..], rests)
  }

  ways
}

fn after_careless_move(maze: Maze, poses: Set<Pose>) -> Set<Pose> {
  claim every from in poses {
    every to: Pose {
      if can_cut(maze, from, to) { result.has(to) }
    }
  }

  claim every to in result {
    any from in poses { can_cut(maze, from, to) }
  }

  Set.of(poses.keys().flat_map(from => careless_moves(maze, from)))
}

// Puts each of these poses in front of each way that it leads to.
fn one_lane_back(maze: Maze, poses: Set<Pose>, rests: [List<Pose>]) -> List<List<Pose>> {
  require every rest in rests { rest.size > 0 }

  claim every way in result {
    way.size > 1
      and poses.has(way[0])
      and can_cut(maze, way[0], way[1])
      and is_among(way[1..], rests)
  }

  claim every rest in rests {
    every from in poses {
      if can_cut(maze, from, rest[0]) { is_among([from] + rest, result) }
    }
  }

  rests.flat_map(rest => {
    poses.keys().filter(from => careless_moves(maze, from).has(rest[0])).map(from => [from] + rest)
  })
}
