// What's missed by a driver who ignores the turning rule, and takes a way of the fewest lanes.
import ./grid { Pose }
import ./maze { Maze }
import ./routes { can_cut, has_shorter_careless_route, is_careless_route }
import ./signs { Site, passes }

// Several ways may tie.
pub spec fn is_shortcut(maze: Maze, way: [Pose]) -> Bool {
  is_careless_route(maze, way) and not has_shorter_careless_route(maze, way.size)
}

// The way doesn't go over this site in its first `lanes` lanes.
spec fn keeps_off(site: Site, way: [Pose], lanes: Int) -> Bool {
  every at in 1..way.size { at > lanes or not passes(site, way[at - 1], way[at]) }
}

pub spec fn misses(site: Site, way: [Pose]) -> Bool { keeps_off(site, way, way.size - 1) }

pub fn is_off_every_shortcut(maze: Maze, site: Site) -> Bool {
  claim if result {
    every way: [Pose] {
      if is_shortcut(maze, way) { misses(site, way) }
    }
  }

  shortcut = routes.shortcut(maze) else panic("the shop can be reached")
  if not routes.is_careless(maze, shortcut) { panic("the shortcut left the lanes") }

  var drivers = Drivers { all: Set.of([maze.start]), past_site: Set() }
  for driven in 0..shortcut.size {
    invariant every way: [Pose] {
      if is_careless_route(maze, way) {
        if driven < way.size { covers(drivers, site, way, driven) } else { misses(site, way) }
      }
    }

    if [maze.finish, maze.finish.reversed()].any(end => drivers.past_site.has(end)) { return false }
    next = one_lane_on(maze, site, drivers)
    prove every way: [Pose] {
      if is_careless_route(maze, way) and driven + 1 < way.size {
        covers(next, site, way, driven + 1)
      }
    } by {
      prove follows(site, drivers, next, way[driven], way[driven + 1])
    }

    drivers = next
  }

  true
}

// Everywhere that a driver can be after some number of lanes, and where they can be by then if
// they've been over the site.
data Drivers { all: Set<Pose>, past_site: Set<Pose> }

spec fn covers(drivers: Drivers, site: Site, way: [Pose], driven: Int) -> Bool {
  0 <= driven < way.size
    and drivers.all.has(way[driven])
    and (drivers.past_site.has(way[driven]) or keeps_off(site, way, driven))
}

spec fn follows(site: Site, before: Drivers, after: Drivers, from: Pose, to: Pose) -> Bool {
  after.all.has(to)
    and if before.past_site.has(from) or passes(site, from, to) { after.past_site.has(to) }
}

fn one_lane_on(maze: Maze, site: Site, drivers: Drivers) -> Drivers {
  claim every from in drivers.all {
    every to: Pose {
      if can_cut(maze, from, to) { follows(site, drivers, result, from, to) }
    }
  }

  var all = Set<Pose>(), past_site = Set<Pose>()
  for from in drivers.all {
    moves = routes.careless_moves(maze, from)
    all.extend(moves)
    past_site.extend(moves.filter(to => drivers.past_site.has(from) or site.is_between(from, to)))
  }

  Drivers { all, past_site }
}
