// Every lane that any seed could give. What's true of them all is true of every page.
import ./drawing
import ./grid { Cell, Pose }
import ./layout { first_track, is_farmland }
import ./maze { Field, Maze }
import ./tiles { all_tiles }
import ./tracing { Stroke, strokes }

fn has_way_on(maze: Maze, gate: Pose) -> Bool {
  is_farmland(maze.field, gate.cell) or gate == maze.finish or gate.reversed() == maze.start
}

// The drawing of each lane that this cell could hold, without a hairpin or a dead end.
pub fn possible_lanes(field: Field, cell: Cell) -> List<Stroke> {
  var drawn = List<Stroke>()
  if not is_farmland(field, cell) { return drawn }

  track = first_track(field)
  var maze = Maze.empty(field, track.start, track.finish)
  for tile in all_tiles {
    [lane] = tile.lanes else continue
    if lane.bend() != :tight
        and [lane.from, lane.to].all(side => has_way_on(maze, cell.exit(side))) {
      maze.tiles[field.number(cell)] = tile
      drawn.push(strokes(drawing.tracks(maze).text(), "lanes")[2])
    }
  }

  drawn
}

// The tractor's driveway, and then the shop's.
pub fn driveways(field: Field) -> List<Stroke> {
  strokes(drawing.tracks(first_track(field)).text(), "lanes")[..2]
}
