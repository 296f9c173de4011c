// What's remembered of the rays that a plane was fitted to, once the rays themselves are gone.

import ./grid { Area }
import ./plane { Plane, Sample }

// The rays are all in `area`, and the plane could move by `room` at any of them. The difference
// between two planes is greatest at a corner. So another plane that's within `room` of this one at
// the area's corners fits all of those rays too.
pub data Slack { plane: Plane, area: Area, room: Int }

// Whether it speaks for a ray, at which the plane has some room.
pub spec fn Slack.has(self, x: Int, y: Int, room: Int) -> Bool {
  @area.has(x, y) and 0 <= @room <= room
}

pub spec fn Slack.keeps(self, ray: Sample) -> Bool { @has(ray.x, ray.y, @plane.room_at(ray)) }

spec fn Slack.is_near(self, other: Plane, x: Int, y: Int) -> Bool {
  -@room <= other.level_at(x, y) - @plane.level_at(x, y) <= @room
}

// Whether another plane is within `room` of this one at the area's corners.
pub spec fn Slack.allows(self, other: Plane) -> Bool {
  opaque
  (right, bottom) = (@area.x + @area.width - 1, @area.y + @area.height - 1)
  @is_near(other, @area.x, @area.y)
    and @is_near(other, right, @area.y)
    and @is_near(other, @area.x, bottom)
    and @is_near(other, right, bottom)
}

pub proof fn allowed_plane_fits(own: Slack, other: Plane) {
  require own.allows(other)
  claim every ray: Sample {
    if own.keeps(ray) { other.room_at(ray) >= 0 }
  } by {
    // The gap between the planes is linear across the area,
    plane.is_between_ends(other.slope_x - own.plane.slope_x, ray.x - own.area.x, own.area.width - 1)

    // and down it.
    plane.is_between_ends(
      other.slope_y - own.plane.slope_y,
      ray.y - own.area.y,
      own.area.height - 1,
    )
  }
}

pub fn Slack.corners(self) -> [Sample; 4] {
  claim every other: Plane {
    @allows(other) == every corner in result { other.room_at(corner) >= 0 }
  }

  (right, bottom) = (@area.x + @area.width - 1, @area.y + @area.height - 1)
  [@at(@area.x, @area.y), @at(right, @area.y), @at(@area.x, bottom), @at(right, bottom)]
}

fn Slack.at(self, x: Int, y: Int) -> Sample {
  Sample { x, y, low: @plane.level(x, y) - @room, high: @plane.level(x, y) + @room }
}

// Adds more rays that the plane fits.
pub fn Slack.extend(edit self, area: Area, room: Int) {
  (x, y) = (min(@area.x, area.x), min(@area.y, area.y))
  right = max(@area.x + @area.width, area.x + area.width)
  bottom = max(@area.y + @area.height, area.y + area.height)
  @area = Area { x, y, width: right - x, height: bottom - y }
  @room = min(@room, room)
}
