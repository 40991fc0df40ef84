// One item's installed side versions.
import ./amount { resize }
import ./version { Assumption, Installed, Slot }

pub type Sides<Kind: Key + Copy + Owned> {
  // It's boxed, and only made when it's needed, since larger items would slow down every policy.
  by_shape: Box<Map<List<Kind>, Installed<Kind>>>? = none,
  pub readonly total_size: Size = 0,
}
  claim @total_size == (@by_shape?.values().sum(side => side.size) else 0)

pub fn Sides.new() -> Sides<Kind> { Sides {} }

pub fn Sides.count(self) -> Size { @by_shape?.size else 0 }

pub fn Sides.shapes(self) -> List<List<Kind>> {
  claim result.size == @count() and result.all_distinct(shape => shape)
  claim every shape: List<Kind> { result.has(shape) == (@get(shape) is not none) }

  @by_shape?.keys() else []
}

pub fn Sides.get(self, shape: [Kind]) -> read Installed<Kind>? { try (try @by_shape).get(shape) }

internal fn Sides.put(edit self, shape: [Kind], take side: Installed<Kind>) {
  proved require @total_size - (@get(shape)?.size else 0) + side.size <= 1 << 56
  claim never panics
  claim @total_size == old @total_size - ((old self).get(shape)?.size else 0) + old side.size
  claim (old self).count() <= @count() <= (old self).count() + 1
  claim every other: List<Kind> {
    if other == shape {
      @get(other) is some(now) and identical(now, old side)
    } else {
      identical(@get(other), (old self).get(other))
    }
  }

  resize(edit @total_size, @get(shape)?.size else 0, side.size)
  if @by_shape is none { @by_shape = Box.of(Map<List<Kind>, Installed<Kind>>()) }
  edit by_shape = @by_shape else never
  by_shape.value[shape] = side
}

pub fn Sides.remove(edit self, shape: [Kind]) {
  claim never panics
  claim @total_size == old @total_size - ((old self).get(shape)?.size else 0)
  claim @count() <= (old self).count()
  claim every other: List<Kind> {
    if other == shape { @get(other) is none } else { identical(@get(other), (old self).get(other)) }
  }

  edit by_shape = @by_shape else return
  if by_shape.swap_remove(shape) is some(side) { resize(edit @total_size, side.size, 0) }
}

pub fn Sides.assume(self, assumption: Assumption<Kind>) -> Bool {
  claim result == @rely_on(assumption)

  (@by_shape else return false).any((_, side) => side.version.assumptions.has(assumption))
}

// Removes each version that has a broken assumption, and returns their slots.
pub fn Sides.remove_broken(edit self, broken: Set<Assumption<Kind>>) -> List<Slot<Kind>> {
  claim result.all_distinct(slot => slot) and not result.has(:main)
  claim every shape: List<Kind> {
    if (old self).get(shape) is some(side) and side.version.has_any(broken) {
      result.has(:side(shape)) and @get(shape) is none
    } else {
      not result.has(:side(shape)) and identical(@get(shape), (old self).get(shape))
    }
  }

  claim @total_size <= old @total_size and @count() <= (old self).count()
  claim if result.is_empty() { identical(self, old self) }

  var removed = List<Slot<Kind>>()
  shapes = @shapes()
  for at, shape in shapes {
    invariant every other: List<Kind> {
      if shapes[..at].has(other)
          and (old self).get(other) is some(side)
          and side.version.has_any(broken) {
        removed.has(:side(other)) and @get(other) is none
      } else {
        not removed.has(:side(other)) and identical(@get(other), (old self).get(other))
      }
    }

    invariant @total_size <= old @total_size and @count() <= (old self).count()
    invariant if removed.is_empty() { identical(self, old self) }

    if @get(shape) is some(side) and side.version.has_any(broken) {
      @remove(shape)
      removed.push(:side(shape))
    }
  }

  removed
}

pub spec fn Sides.rely_on(self, assumption: Assumption<Kind>) -> Bool {
  any shape: List<Kind> {
    @get(shape) is some(side) and side.version.assumptions.has(assumption)
  }
}
