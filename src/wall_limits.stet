// The sizes beyond which a crew takes a wall's code for a mistake, such as a missing foot mark.
import ./carpentry { is_within_limits }
import ./codes { Wall }
import ./elevations { Elevation }
import ./lengths { Extent, in_feet }

pub data WallLimits {
  longest_wall: Extent? = none,
  lowest_wall: Extent? = none,  // These two limit a wall's height, plates included.
  tallest_wall: Extent? = none,
  smallest_opening: Extent? = none,  // This limits both its width and its height.
}

// The limit that a wall is beyond. The index is an opening's.
pub type Breach =
  | longest_wall(limit: Extent)
  | lowest_wall(limit: Extent)
  | tallest_wall(limit: Extent)
  | smallest_opening(limit: Extent, index: Int)

pub fn WallLimits.check(self, elevation: Elevation) {
  claim succeeds == is_within_limits(elevation, self)

  if @longest_wall is some(limit) and elevation.length > limit { fail Breach.longest_wall(limit) }
  if @lowest_wall is some(limit) and elevation.height < limit { fail Breach.lowest_wall(limit) }
  if @tallest_wall is some(limit) and elevation.height > limit { fail Breach.tallest_wall(limit) }
  if @smallest_opening is some(limit) {
    for index, opening in elevation.openings {
      if min(opening.area.width(), opening.area.height()) < limit {
        fail Breach.smallest_opening(limit, index)
      }
    }
  }
}

pub fn Breach.explanation(self, wall: Wall) -> Text {
  match self {
    :longest_wall(limit) => "the crew's longest wall is {in_feet(limit)}"
    :lowest_wall(limit) => "the crew's lowest wall is {in_feet(limit)}"
    :tallest_wall(limit) => "the crew's tallest wall is {in_feet(limit)}"
    :smallest_opening(limit, index) =>
      "{wall.opening_name(index)} is under the crew's smallest opening of {in_feet(limit)}"
  }
}
