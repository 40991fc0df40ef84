// One item's installed side versions.
import ./amount { resize }
import ./version { Assumption, Installed, Slot }

pub type Sides<Kind: Key + Copy + Owned> {
  // It's boxed, and only made when it's needed, since larger items would slow down every policy.
  by_shape: Box<Map<List<Kind>, Installed<Kind>>>? = none,
  pub readonly total_size: Size = 0,
}
  claim @total_size == (@by_shape?.values().sum(side => side.size) else 0)

pub fn Sides.new() -> Sides<Kind> { Sides {} }

pub fn Sides.count(self) -> Size { @by_shape?.size else 0 }

pub fn Sides.shapes(self) -> List<List<Kind>> { @by_shape?.keys() else [] }

pub fn Sides.get(self, shape: [Kind]) -> read Installed<Kind>? { try (try @by_shape).get(shape) }

pub fn Sides.put(edit self, shape: [Kind], take side: Installed<Kind>) {
  resize(edit @total_size, @get(shape)?.size else 0, side.size)
  if @by_shape is none { @by_shape = Box.of(Map<List<Kind>, Installed<Kind>>()) }
  edit by_shape = @by_shape else never
  by_shape.value[shape] = side
}

pub fn Sides.remove(edit self, shape: [Kind]) {
  edit by_shape = @by_shape else return
  if by_shape.swap_remove(shape) is some(side) { resize(edit @total_size, side.size, 0) }
}

pub fn Sides.assume(self, assumption: Assumption<Kind>) -> Bool {
  (@by_shape else return false).any((_, side) => side.version.assumptions.has(assumption))
}

// Removes each version that has a broken assumption, and returns their slots.
pub fn Sides.remove_broken(edit self, broken: Set<Assumption<Kind>>) -> List<Slot<Kind>> {
  var removed = List<Slot<Kind>>()
  for shape in @shapes() {
    if @get(shape) is some(side) and side.version.has_any(broken) {
      @remove(shape)
      removed.push(:side(shape))
    }
  }

  removed
}
