// Signs with letters on them, and what a driver collects from them.
import ./grid { Cell, Direction, Pose }
import ./maze { Maze, can_drive }
import ./routes { is_route }
import ./tiles { Lane }

// Where a sign can stand: this far along one of a cell's lanes.
pub data Site { cell: Cell, lane: Lane, percent: Int = 50 }

pub fn every_lane(maze: Maze) -> List<Site> {
  maze.field.cells().flat_map(cell => maze.lanes(cell).map(lane => Site { cell, lane }))
}

pub data Sign { site: Site, letter: Char }

// Whether going from one gate to the next takes a driver over this site, in either direction. It
// doesn't matter which way they faced at the first gate, so this also covers a sharp corner.
pub spec fn passes(site: Site, from: Pose, to: Pose) -> Bool {
  (is_at(site.cell, site.lane.from, from) and leaves(site.cell, site.lane.to, to))
    or (is_at(site.cell, site.lane.to, from) and leaves(site.cell, site.lane.from, to))
}

spec fn leaves(cell: Cell, side: Direction, pose: Pose) -> Bool {
  pose.heading == side and pose.cell.x == cell.x + side.dx and pose.cell.y == cell.y + side.dy
}

spec fn is_at(cell: Cell, side: Direction, pose: Pose) -> Bool {
  leaves(cell, side, pose) or (pose.cell == cell and pose.heading == side.opposite())
}

// The poses of a driver who has just left the site's lane, by one end and by the other.
pub fn Site.exits(self) -> [Pose; 2] { [@cell.exit(@lane.from), @cell.exit(@lane.to)] }

pub fn Site.is_between(self, from: Pose, to: Pose) -> Bool {
  claim result == passes(self, from, to)

  [one_end, other_end] = @exits()
  (to == other_end and (from == one_end or from == one_end.reversed()))
    or (to == one_end and (from == other_end or from == other_end.reversed()))
}

// The rule of the game: a sign is collected the first time it's driven over.
pub spec fn collected(signs: [Sign], route: [Pose]) -> [Sign] {
  if route.size < 2 { return [] }
  held = collected(signs, route[..route.size - 1])
  held + picked_up(signs, held, route[route.size - 2], route[route.size - 1])
}

spec fn picked_up(signs: [Sign], held: [Sign], from: Pose, to: Pose) -> [Sign] {
  signs.filter(sign => passes(sign.site, from, to) and not held.has(sign))
}

fn pick_up(signs: [Sign], held: [Sign], from: Pose, to: Pose) -> List<Sign> {
  claim result == picked_up(signs, held, from, to)

  signs.filter(sign => sign.site.is_between(from, to) and not held.has(sign))
}

pub fn collect(signs: [Sign], route: [Pose]) -> List<Sign> {
  var held = List<Sign>()
  for at in 1..route.size { held.append(pick_up(signs, held, route[at - 1], route[at])) }
  held
}

// Where a driver is, and how many of the wanted signs they hold. That's none for good once they've
// picked up a sign out of turn, or one that isn't wanted.
data Progress { pose: Pose, count: Size? }

// Whether every route collects just the wanted signs, in order. There's no end to the routes, but
// they can only make so many kinds of progress.
pub fn always_collects(maze: Maze, signs: [Sign], wanted: [Sign]) -> Bool {
  claim if result {
    every route: [Pose] {
      if is_route(maze, route) { collected(signs, route) == wanted }
    }
  }

  reached = all_progress(maze, signs, wanted)
  if reached.any(progress => progress.pose == maze.finish and progress.count != wanted.size) {
    return false
  }

  prove every route: [Pose] {
    if is_route(maze, route) { collected(signs, route) == wanted }
  } by {
    follows_route(maze, signs, wanted, reached, route, route.size - 1)
  }

  true
}

// If `after` still has a count, it's the right one for a driver who made `before` and drove on.
spec fn keeps_count(signs: [Sign], wanted: [Sign], before: Progress, after: Progress) -> Bool {
  new_count = after.count else return true
  count = before.count else return false
  count <= new_count <= wanted.size
    and wanted[..new_count]
      == wanted[..count] + picked_up(signs, wanted[..count], before.pose, after.pose)
}

fn drive_on(signs: [Sign], wanted: [Sign], before: Progress, to: Pose) -> Progress {
  claim result.pose == to and keeps_count(signs, wanted, before, result)

  count = before.count else return Progress { pose: to, count: none }
  held = wanted[..count] + pick_up(signs, wanted[..count], before.pose, to)
  Progress { pose: to, count: if wanted.first_items(held.size) == held { held.size } else { none } }
}

// The set has what each move leads to from `before`.
spec fn carries_on(
  maze: Maze,
  signs: [Sign],
  wanted: [Sign],
  before: Progress,
  known: Set<Progress>,
) -> Bool {
  every to: Pose {
    if can_drive(maze, before.pose, to) {
      any after in known {
        after.pose == to and keeps_count(signs, wanted, before, after)
      }
    }
  }
}

spec fn is_closed(maze: Maze, signs: [Sign], wanted: [Sign], reached: Set<Progress>) -> Bool {
  reached.has(Progress { pose: maze.start, count: 0 })
    and every before in reached { carries_on(maze, signs, wanted, before, reached) }
}

fn all_progress(maze: Maze, signs: [Sign], wanted: [Sign]) -> Set<Progress> {
  claim is_closed(maze, signs, wanted, result)

  first = Progress { pose: maze.start, count: 0 }
  var reached = Set.of([first]), waiting: List<Progress> = [first]
  while waiting.pop() is some(before) {
    invariant reached.has(first)
    invariant every seen in reached {
      waiting.has(seen) or carries_on(maze, signs, wanted, seen, reached)
    }

    next = maze.moves(before.pose).map(to => drive_on(signs, wanted, before, to))
    waiting.append(next.filter(after => not reached.has(after)))
    reached.extend(next)
  }

  reached
}

spec fn describes(progress: Progress, signs: [Sign], wanted: [Sign], drive: [Pose]) -> Bool {
  count = progress.count else return true
  count <= wanted.size and collected(signs, drive) == wanted[..count]
}

proof fn follows_route(
  maze: Maze,
  signs: [Sign],
  wanted: [Sign],
  reached: Set<Progress>,
  route: [Pose],
  at: Int,
) {
  require is_closed(maze, signs, wanted, reached), is_route(maze, route), 0 <= at < route.size

  claim any progress in reached {
    progress.pose == route[at] and describes(progress, signs, wanted, route[..at + 1])
  }

  if at > 0 { follows_route(maze, signs, wanted, reached, route, at - 1) }
}
