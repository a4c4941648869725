// The lemmas about the order of a book's firings.
part of book

// The first so many positions, by their dates, with ties left in order.
pub spec fn order_of(dates: [Date], count: Int) -> List<Int> {
  require 0 <= count <= dates.size
  claim every i in result { 0 <= i < count }
  claim is_permutation(result, range_list(0, count))
  claim every j in 0..result.size {
    every i in 0..j {
      dates[result[i]] < dates[result[j]]
        or (dates[result[i]] == dates[result[j]] and result[i] < result[j])
    }
  }

  if count == 0 { return [] }
  (others, date) = (order_of(dates, count - 1), dates[count - 1])
  at = others.find_where(i => dates.get(i) is some(other) and other > date) else others.size
  others[..at] + [count - 1] + others[at..]
}

// Sorting by date moves the firings in a way that depends on their dates alone.
pub proof fn sorted_by_position(book: Book, order: [Int]) {
  spec firings = book.firings

  require is_permutation(order, range_list(0, firings.size)), order.size == firings.size
  require every i in order { 0 <= i < firings.size }
  require every j in 0..order.size {
    every i in 0..j {
      firings[order[i]].date < firings[order[j]].date
        or (firings[order[i]].date == firings[order[j]].date and order[i] < order[j])
    }
  }

  claim identical(book.firings_by_date(), order.map(i => firings[i]))

  moved = order.map(i => firings[i])
  keeps_ties_by_indexes(moved, firings, order, (x, y) => x.date < y.date)
  stable_sorts_agree(book.firings_by_date(), moved, firings, (x, y) => x.date < y.date)
}
