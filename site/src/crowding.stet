// How many waiting pots a pot would crowd out of the kiln, by taking a spot on each shelf.
import ./kiln { Centimeters }
import ./loads { Load, PotId }

part proofs/crowding

// For each shelf, how many of the other waiting pots would find no room if this one went there.
pub fn crowding_by_shelf(load: Load, id: PotId) -> List<Int> {
  // One shelf is only more crowded than another if a waiting pot fits it and not the other.
  claim result.size == load.kiln.headrooms.size
  claim every a, high in load.kiln.headrooms {
    every b, low in load.kiln.headrooms {
      if result[a] > result[b] {
        any _, other in load.pots { other.spot is none and low < other.height <= high }
      }
    }
  }

  var heights = List<Int>()
  var free = List.filled(load.kiln.headrooms.size, load.kiln.rows * load.kiln.columns)
  for other_id, other in load.pots {
    if other.spot is some(spot) {
      free[spot.shelf] -= 1
    } else if other_id != id {
      heights.push(other.height)
    }
  }

  heights.sort_by(height => -height)
  prove every height in heights {
    any _, other in load.pots { other.spot is none and other.height == height }
  }

  prove every a, high in load.kiln.headrooms {
    every b, low in load.kiln.headrooms {
      if every height in heights { not (low < height <= high) } {
        fitted(heights, load.kiln.headrooms, free.with_item_at(a, free[a] - 1))
          >= fitted(heights, load.kiln.headrooms, free.with_item_at(b, free[b] - 1))
      }
    }
  } by {
    no_more_crowded(heights, load.kiln.headrooms, free, a, b)
  }

  List.filled_by(free.size, shelf => {
    var left = copy free
    left[shelf] -= 1
    shortfall(heights, load.kiln.headrooms, left)
  })
}

// Counts the pots that can't be fitted in, given their heights from the tallest down.
fn shortfall(heights: [Int], headrooms: [Centimeters], free: [Int]) -> Int {
  proved require free.size == headrooms.size
  claim result == heights.size - fitted(heights, headrooms, free)

  var placed = 0
  for height in heights {
    var room = 0
    for shelf, headroom in headrooms {
      if height <= headroom { room += free[shelf] }
    }

    if placed < room { placed += 1 }
  }

  heights.size - placed
}
