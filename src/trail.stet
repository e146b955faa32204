// The trail that the user draws. Stretch n is the straight line from waypoint n to the next.
import ./line { Line }
import ./terrain { Point }

pub data Waypoint {
  point: Point,
  // A level pad is to be built here.
  has_rest_pad: Bool = false,
  // The stretch that starts here is to be cut into the hillside, so that its tread is nearly level
  // from side to side.
  is_benched: Bool = false,
  // The pads along that stretch, in order, in millimeters along the ground from here. None is at
  // either of its ends.
  pads_along: List<Size> = [],
}

// A place for a pad, in millimeters along the ground past a waypoint. At 0 it's the waypoint's own.
pub data Site { waypoint: Size, offset: Size }

pub data Trail { waypoints: List<Waypoint> = [] }

pub fn Trail.stretch_count(self) -> Size {
  claim @waypoints.size == result + 1 or (@waypoints.size == 0 and result == 0)

  max(@waypoints.size - 1, 0)
}

// This is none if both ends of the stretch are at the same point.
pub fn Trail.line(self, stretch: Size) -> Line? {
  require stretch < @stretch_count()
  spec from = @waypoints[stretch].point
  spec to = @waypoints[stretch + 1].point
  claim if result is some(line) { line.from == from and line.to == to } else { from == to }

  Line.between(@waypoints[stretch].point, @waypoints[stretch + 1].point)
}

// Returns the points that the trail comes from before this stretch and goes to after it.
pub fn Trail.points_beside(self, stretch: Size) -> (Point?, Point?) {
  (from, to) = (@waypoints[stretch].point, @waypoints[stretch + 1].point)
  (
    @waypoints[..stretch].last_where(each => each.point != from)?.point,
    @waypoints[stretch + 1..].first_where(each => each.point != to)?.point,
  )
}

// Both halves of a stretch that's split are built as it was. An extension is natural ground.
pub fn Trail.insert(edit self, index: Size, point: Point) {
  is_benched = 0 < index < @waypoints.size and @waypoints[index - 1].is_benched
  if index > 0 { @waypoints[index - 1].is_benched = is_benched }
  @clear_pads_before(index)
  @waypoints.insert(index, Waypoint { point, is_benched })
}

// Two stretches that are joined stay benched only if both were.
pub fn Trail.remove(edit self, index: Size) {
  removed = @waypoints.remove(index)
  if index > 0 and not removed.is_benched { @waypoints[index - 1].is_benched = false }
  @clear_pads_before(index)
}

pub fn Trail.move(edit self, index: Size, point: Point) {
  if @waypoints[index].point == point { return }
  @waypoints[index].point = point
  @waypoints[index].pads_along = []
  @clear_pads_before(index)
}

// A stretch loses the pads along it when its line changes.
fn Trail.clear_pads_before(edit self, index: Size) {
  if index > 0 { @waypoints[index - 1].pads_along = [] }
}

// Whether this has the other's waypoints and benches, and all of its pads.
pub spec fn Trail.only_adds_pads_to(self, other: Trail) -> Bool {
  @waypoints.size == other.waypoints.size and every i in 0..@waypoints.size {
    (now, was) = (@waypoints[i], other.waypoints[i])
    now.point == was.point
      and now.is_benched == was.is_benched
      and (now.has_rest_pad or not was.has_rest_pad)
      and every offset in was.pads_along { now.pads_along.has(offset) }
  }
}

pub fn Trail.add_pad(edit self, site: Site) {
  claim @only_adds_pads_to(old self)

  edit waypoint = @waypoints[site.waypoint]
  if site.offset == 0 {
    waypoint.has_rest_pad = true
  } else {
    index = waypoint.pads_along.partition_point(offset => offset < site.offset)
    if waypoint.pads_along.get(index) != site.offset {
      waypoint.pads_along.insert(index, site.offset)
    }
  }
}

pub fn Trail.remove_pad(edit self, site: Site) {
  edit waypoint = @waypoints[site.waypoint]
  if site.offset == 0 { waypoint.has_rest_pad = false }
  waypoint.pads_along.retain(offset => offset != site.offset)
}

pub fn Trail.count_pads_along(self) -> Int { @waypoints.sum(waypoint => waypoint.pads_along.size) }

pub fn Trail.count_pads(self) -> Int {
  @waypoints.count(waypoint => waypoint.has_rest_pad) + @count_pads_along()
}
