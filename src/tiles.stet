// What one cell can hold. A tile is allowed only if nobody could misread its drawing.
import ./grid { Direction }

// A lane joins two sides of a cell, and can be driven either way.
pub data Lane { from: Direction, to: Direction } where from != to

// How far a lane turns between its ends: not at all, by 60 degrees or by 120.
pub type Bend = straight | wide | tight

pub fn Lane.bend(self) -> Bend {
  match (Int(@to) - Int(@from)).abs() {
    3 => :straight
    2 | 4 => :wide
    else => :tight
  }
}

pub fn Lane.touches(self, side: Direction) -> Bool { @from == side or @to == side }

// Where a tractor that comes in by `entry` leaves this lane, or none if the lane isn't there.
pub fn Lane.other_end(self, entry: Direction) -> Direction? {
  if @from == entry { @to } else if @to == entry { @from } else { none }
}

fn Lane.meets(self, other: Lane) -> Bool { @touches(other.from) or @touches(other.to) }

// Two lanes cross if their ends alternate around the cell.
fn Lane.crosses(self, other: Lane) -> Bool {
  not @meets(other) and @encloses(other.from) != @encloses(other.to)
}

fn Lane.encloses(self, side: Direction) -> Bool {
  min(Int(@from), Int(@to)) < Int(side) < max(Int(@from), Int(@to))
}

// A lane that forked at both ends would blur into its neighbors, and so would a bridge that was
// near a fork or another bridge.
fn is_readable(lanes: [Lane]) -> Bool {
  for at, lane in lanes {
    if lanes[..at].any(other => other.touches(lane.from) and other.touches(lane.to)) {
      return false
    }

    if lanes.count(other => other.meets(lane)) > 2 { return false }  // It meets itself too.
    if lanes.size > 2 and lanes.any(other => other.crosses(lane)) { return false }
  }

  true
}

// If two lanes cross, the second is the bridge.
pub data Tile { lanes: List<Lane> = [] } where is_readable(lanes)

pub fn Tile.bridge(self) -> Lane? {
  [lower, upper] = @lanes else return none
  if upper.crosses(lower) { upper } else { none }
}

// 0 if the gate on that side is closed, and 2 if it's a fork.
pub fn Tile.lanes_at(self, side: Direction) -> Int { @lanes.count(lane => lane.touches(side)) }

pub fn Tile.fork_count(self) -> Int { Direction.all.count(side => @lanes_at(side) == 2) }

// Every tile there is, including the empty one. An overpass is listed once each way up.
pub const all_tiles: List<Tile> = list_tiles()

fn list_tiles() -> List<Tile> {
  var tiles: List<Tile> = [Tile {}]
  for at, from in Direction.all {
    for to in Direction.all[at + 1..] {
      extended = tiles.map(tile => tile.lanes + [Lane { from, to }])
      for lanes in extended {
        if is_readable(lanes) { tiles.push(Tile { lanes }) }
      }
    }
  }

  overpasses = tiles.filter(tile => tile.bridge() is not none)
  tiles + overpasses.map(tile => Tile { lanes: tile.lanes.reversed() })
}
