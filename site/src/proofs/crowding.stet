// The lemmas that crowding.stet's proofs use.
part of crowding

// The free spots that take this height, on the first so many shelves.
spec fn room_for(height: Int, headrooms: [Int], free: [Int], shelves: Int) -> Int {
  if shelves <= 0 or shelves > headrooms.size or shelves > free.size { return 0 }
  room_for(height, headrooms, free, shelves - 1)
    + (if height <= headrooms[shelves - 1] { free[shelves - 1] } else { 0 })
}

spec fn fitted(heights: [Int], headrooms: [Int], free: [Int]) -> Int {
  height = heights.last() else return 0
  placed = fitted(heights[..heights.size - 1], headrooms, free)
  if placed < room_for(height, headrooms, free, headrooms.size) { placed + 1 } else { placed }
}

// Taking a spot on shelf `a` crowds out no more than one on `b`, if each pot that fits `a` fits
// `b`.
proof fn no_more_crowded(heights: [Int], headrooms: [Int], free: [Int], a: Int, b: Int) {
  require free.size == headrooms.size, 0 <= a < free.size, 0 <= b < free.size
  claim if every height in heights { not (headrooms[b] < height <= headrooms[a]) } {
    fitted(heights, headrooms, free.with_item_at(a, free[a] - 1))
      >= fitted(heights, headrooms, free.with_item_at(b, free[b] - 1))
  }

  if heights.last() is some(height) {
    no_more_crowded(heights[..heights.size - 1], headrooms, free, a, b)
    one_spot_less(height, headrooms, free, a, free.size)
    one_spot_less(height, headrooms, free, b, free.size)
  }
}

proof fn one_spot_less(height: Int, headrooms: [Int], free: [Int], shelf: Int, shelves: Int) {
  require free.size == headrooms.size, 0 <= shelf < free.size, 0 <= shelves <= free.size
  claim room_for(height, headrooms, free.with_item_at(shelf, free[shelf] - 1), shelves)
    == room_for(height, headrooms, free, shelves)
      - Int(shelf < shelves and height <= headrooms[shelf])
}
