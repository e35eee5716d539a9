// What a filter knows of its lowest and its highest key.

pub type Bounds =
  | no_keys
  // The lowest key and the highest, which were both added.
  | exact(Int, Int)
  // Some of the keys came from bytes that don't record the two, so they could lie anywhere.
  | unknown

pub fn Bounds.of(keys: [Int]) -> Bounds {
  claim result.are_of(keys)

  lowest = keys.min() else return :no_keys
  highest = keys.max() else return :no_keys
  :exact(lowest, highest)
}

// Returns the bounds of both sets of keys together.
pub fn Bounds.joined(self, other: Bounds) -> Bounds {
  match (self, other) {
    (:no_keys, _) => other
    (_, :no_keys) => self
    (:unknown, _) | (_, :unknown) => :unknown
    (:exact(lowest, highest), :exact(other_lowest, other_highest)) =>
      :exact(min(lowest, other_lowest), max(highest, other_highest))
  }
}

// Returns the part of a range in which a key could lie, or none if there's no such part.
pub fn Bounds.cut(self, low: Int, high: Int) -> (Int, Int)? {
  match self {
    :no_keys => none
    :exact(lowest, highest) if high < lowest or low > highest => none
    :exact(lowest, highest) => (max(low, lowest), min(high, highest))
    :unknown => (low, high)
  }
}

// Whether this key may have been added.
pub spec fn Bounds.allow(self, key: Int) -> Bool {
  match self {
    :no_keys => false
    :exact(lowest, highest) => lowest <= key <= highest
    :unknown => true
  }
}

// Whether these are exactly the bounds of these keys.
pub spec fn Bounds.are_of(self, keys: [Int]) -> Bool {
  match self {
    :no_keys => keys.size == 0
    :exact(lowest, highest) => keys.has(lowest)
      and keys.has(highest)
      and every key in keys { lowest <= key <= highest }
    :unknown => false
  }
}
