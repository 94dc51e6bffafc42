// How a parcel is turned to go in a compartment, and how much of the compartment it uses.
//
// A compartment fills in one direction: a locker upward, and a shelf or a fridge from left to
// right. So each parcel can be turned by itself, to use as little of that length as it can.
import ./day { Compartment, Dimensions, Kind, Length, Parcel }
import ./soundness { extent, least_extent }

// The length of something in the direction that this kind of compartment fills.
pub fn filling_length(size: Dimensions, kind: Kind) -> Length {
  match kind {
    :locker => size.height
    :fridge | :shelf => size.width
  }
}

// Whether `stance` is this parcel's box, turned in a way that its label allows.
pub spec fn is_stance_of(stance: Dimensions, parcel: Parcel) -> Bool {
  size = parcel.size
  has_base(stance, size.width, size.depth) and stance.height == size.height
    or not parcel.is_upright
      and (has_base(stance, size.width, size.height) and stance.height == size.depth
        or has_base(stance, size.depth, size.height) and stance.height == size.width)
}

spec fn has_base(stance: Dimensions, a: Int, b: Int) -> Bool {
  (stance.width == a and stance.depth == b) or (stance.width == b and stance.depth == a)
}

pub spec fn is_within(inner: Dimensions, outer: Dimensions) -> Bool {
  inner.width <= outer.width and inner.depth <= outer.depth and inner.height <= outer.height
}

// Returns the parcel's dimensions as it should stand in the compartment, or none if it wouldn't go
// in even when that's empty.
pub fn best_stance(parcel: Parcel, compartment: Compartment) -> Dimensions? {
  claim if result is some(stance) {
    is_stance_of(stance, parcel) and is_within(stance, compartment.size)
  }

  // No way of turning it is missed, and none would use less room.
  claim every other: Dimensions {
    if is_stance_of(other, parcel) and is_within(other, compartment.size) {
      result is some(stance)
        and filling_length(stance, compartment.kind) <= filling_length(other, compartment.kind)
    }
  }

  claim least_extent(parcel, compartment)
    == if result is some(stance) {
      extent(stance, compartment)
    } else {
      extent(compartment.size, compartment) + 1
    }

  Dimensions { width, depth, height } = parcel.size
  upright = on_base(width, depth, height, compartment)
  if parcel.is_upright { return upright }

  on_back = on_base(width, height, depth, compartment)
  on_side = on_base(depth, height, width, compartment)
  better(better(upright, on_back, compartment.kind), on_side, compartment.kind)
}

// Stands a box on its face of `a` by `b`, with the narrow edge to the front if that fits.
fn on_base(a: Length, b: Length, height: Length, compartment: Compartment) -> Dimensions? {
  inside = compartment.size
  narrow = min(a, b)
  wide = max(a, b)
  if height > inside.height { return none }
  if narrow <= inside.width and wide <= inside.depth {
    return Dimensions { width: narrow, depth: wide, height }
  }

  if wide <= inside.width and narrow <= inside.depth {
    return Dimensions { width: wide, depth: narrow, height }
  }

  none
}

fn better(first: Dimensions?, second: Dimensions?, kind: Kind) -> Dimensions? {
  a = first else return second
  b = second else return first
  if filling_length(b, kind) < filling_length(a, kind) { b } else { a }
}
