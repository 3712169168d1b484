// Where legal routes can go. This only guides the placing of signs, so it has no claims.
import graph
import ./grid { Pose }
import ./maze { Maze }
import ./signs { Site }

// The sites that no route to the shop drives over.
pub fn off_every_route(maze: Maze, sites: [Site]) -> List<Site> {
  reached = graph.reachable([maze.start], pose => maze.moves(pose))
  homeward = homeward_poses(maze)
  sites.filter(site => not is_on_the_way(site, reached, homeward))
}

// Everywhere that a tractor can get to without driving over the site.
pub fn poses_before(maze: Maze, site: Site) -> Set<Pose> {
  graph.reachable(
    [maze.start],
    from => maze.moves(from).filter(to => not site.is_between(from, to)),
  )
}

// Every pose that leads to the shop. They're found by driving away from it, and turning each round.
pub fn homeward_poses(maze: Maze) -> Set<Pose> {
  Set.of(
    graph.reachable([maze.finish.reversed()], pose => maze.moves(pose)).map(pose => pose.reversed())
  )
}

// Whether a tractor can drive over the site from one of these poses, and go on to the shop.
pub fn is_on_the_way(site: Site, from: Set<Pose>, homeward: Set<Pose>) -> Bool {
  [one_end, other_end] = site.exits()
  (from.has(one_end.reversed()) and homeward.has(other_end))
    or (from.has(other_end.reversed()) and homeward.has(one_end))
}
