// Rectangles on the face of a wall, measured from its left end and from the floor.

pub data Area { left: Int, right: Int, bottom: Int, top: Int }

pub fn Area.width(self) -> Int { @right - @left }
pub fn Area.height(self) -> Int { @top - @bottom }
