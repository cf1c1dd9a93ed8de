// Rectangles on the face of a wall, measured from its left end and from the floor.

pub data Area { left: Int, right: Int, bottom: Int, top: Int }

pub fn Area.width(self) -> Int { @right - @left }
pub fn Area.height(self) -> Int { @top - @bottom }

// Areas that only touch don't overlap.
pub spec fn overlap(a: Area, b: Area) -> Bool {
  a.left < b.right and b.left < a.right and a.bottom < b.top and b.bottom < a.top
}

// The inner area isn't empty, and all of it is in the outer one.
pub spec fn is_within(inner: Area, outer: Area) -> Bool {
  outer.left <= inner.left < inner.right <= outer.right
    and outer.bottom <= inner.bottom < inner.top <= outer.top
}
