// What a filter knows of its lowest and its highest key.

pub type Bounds =
  | no_keys
  // The lowest key and the highest, which were both added.
  | exact(Int, Int)
  // Some of the keys came from bytes that don't record the two, so they could lie anywhere.
  | unknown

pub fn Bounds.of(keys: [Int]) -> Bounds {
  lowest = keys.min() else return :no_keys
  highest = keys.max() else return :no_keys
  :exact(lowest, highest)
}

// Returns the bounds of both sets of keys together.
pub fn Bounds.joined(self, other: Bounds) -> Bounds {
  match (self, other) {
    (:no_keys, _) => other
    (_, :no_keys) => self
    (:unknown, _) | (_, :unknown) => :unknown
    (:exact(lowest, highest), :exact(other_lowest, other_highest)) =>
      :exact(min(lowest, other_lowest), max(highest, other_highest))
  }
}

// Returns the part of a range in which a key could lie, or none if there's no such part.
pub fn Bounds.cut(self, low: Int, high: Int) -> (Int, Int)? {
  match self {
    :no_keys => none
    :exact(lowest, highest) => if high < lowest or low > highest {
      none
    } else {
      (max(low, lowest), min(high, highest))
    }
    :unknown => (low, high)
  }
}
