// A rectangle on the page, in pixels from its top left corner.
pub data Area { left: Int, top: Int, right: Int, bottom: Int }

pub spec fn Area.contains(self, other: Area) -> Bool {
  @left <= other.left < other.right <= @right and @top <= other.top < other.bottom <= @bottom
}

pub spec fn Area.is_apart_from(self, other: Area) -> Bool {
  @right <= other.left or other.right <= @left or @bottom <= other.top or other.bottom <= @top
}
