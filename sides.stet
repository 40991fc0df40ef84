// One item's installed side versions.
import ./amount { resize }
import ./version { Assumption, Installed, Slot }

pub type Sides<Kind: Key + Copy + Owned> {
  pub readonly by_shape: Map<List<Kind>, Installed<Kind>> = Map(),
  pub readonly total_size: Size = 0,
}
  claim @total_size == @by_shape.values().sum(side => side.size)

pub fn Sides.new() -> Sides<Kind> { Sides {} }

pub fn Sides.get(self, shape: [Kind]) -> read Installed<Kind>? {
  // Most items have none, and a long shape takes a while to hash.
  if @by_shape.is_empty() { return none }
  try @by_shape.get(shape)
}

pub fn Sides.put(edit self, shape: [Kind], take side: Installed<Kind>) {
  resize(edit @total_size, @get(shape)?.size else 0, side.size)
  @by_shape[shape] = side
}

pub fn Sides.remove(edit self, shape: [Kind]) {
  if @by_shape.swap_remove(shape) is some(side) { resize(edit @total_size, side.size, 0) }
}

pub fn Sides.assume(self, assumption: Assumption<Kind>) -> Bool {
  @by_shape.any((_, side) => side.version.assumptions.has(assumption))
}

// Removes each version that has a broken assumption, and returns their slots.
pub fn Sides.remove_broken(edit self, broken: Set<Assumption<Kind>>) -> List<Slot<Kind>> {
  var removed = List<Slot<Kind>>()
  for shape in @by_shape.keys() {
    if @get(shape) is some(side) and side.version.has_any(broken) {
      @remove(shape)
      removed.push(:side(shape))
    }
  }

  removed
}
