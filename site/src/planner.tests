import ./book { Book }
import ./helpers { cracked_pot, daily_book, day, fired_pot, load_of, pot, run_of, small_kiln }
import ./kiln { Kiln }
import ./made_up { made_up_book }
import ./pots { Origin }
import ./prospects { prospects_of }

// Gives a book in which these pots have been fired twice, on May 1 and 2.
fn book_with(fired: [Pot], kiln: Kiln = small_kiln()) -> Book {
  var book = Book(kiln)
  load = load_of(fired, kiln: kiln)
  for date in ["2026-05-01", "2026-05-02"] { book.add_firing(day(date), "", load) }
  book
}

fn places(book: Book, waiting: [Pot]) -> List<Text> {
  var planned = copy book
  for each_pot in waiting { planned.next_load.add(each_pot) }
  recommend(edit planned)
  planned.next_load.pots.values().map(it => it.spot?.name() else "bench")
}

test "a valuable piece gets the proven spot, though everyday ware was listed first" {
  book = book_with([fired_pot("1-B4", :jade), fired_pot("1-A1", :straw)])
  expect places(book, [pot(5), pot(5, role: :valuable)])[1] == "1-B4"
}

test "of several proven spots, a valuable piece gets the greenest" {
  row = Kiln { headrooms: [10], rows: 1, columns: 5 }
  fired = [fired_pot("1-A1", :green), fired_pot("1-A3", :jade), fired_pot("1-A5", :green)]
  expect places(book_with(fired, kiln: row), [pot(5, role: :valuable)]) == ["1-A3"]
}

test "a valuable piece that's too tall for the proven spot gets the best one that it fits" {
  book = book_with([fired_pot("2-A4", :jade), fired_pot("1-A1", :straw)])
  expect places(book, [pot(13, role: :valuable)]) == ["1-A4"]
  expect places(book, [pot(31, role: :valuable)]) == ["bench"]
}

test "a short valuable piece leaves the tall proven spot to a tall one" {
  book = book_with([fired_pot("1-A1", :jade), fired_pot("2-B4", :green)])
  expect places(book, [pot(5, role: :valuable), pot(25, role: :valuable)]) == ["2-B4", "1-A1"]
}

test "when room is short, valuable pieces go in first, then tests, however they were listed" {
  two_spots = Book(Kiln { headrooms: [30], rows: 1, columns: 2 })
  waiting = [pot(25), pot(5, role: :test), pot(5, role: :valuable)]
  expect places(two_spots, waiting) == ["bench", "1-A2", "1-A1"]
}

test "tests go to unknown spots, and apart from each other" {
  row = Kiln { headrooms: [10], rows: 1, columns: 6 }
  book = book_with([fired_pot("1-A1", :jade)], kiln: row)
  expect places(book, List.filled(2, pot(5, role: :test))) == ["1-A3", "1-A5"]
}

test "with nothing unknown, a test goes where the fewest pots have been" {
  row = Kiln { headrooms: [10], rows: 1, columns: 4 }
  book = book_with(["1-A1", "1-A2", "1-A3"].map(spot => fired_pot(spot, :olive)), kiln: row)
  expect places(book, [pot(5, role: :test)]) == ["1-A4"]
}

test "neither a test nor a short valuable piece takes the only room that a tall jar has" {
  stack = Kiln { headrooms: [30, 10, 10], rows: 1, columns: 1 }
  top_known = book_with([fired_pot("3-A1", :jade)], kiln: stack)
  expect places(top_known, [pot(5, role: :test), pot(25)]) == ["2-A1", "1-A1"]
  both_proven = book_with([fired_pot("1-A1", :jade), fired_pot("3-A1", :green)], kiln: stack)
  expect places(both_proven, [pot(5, role: :valuable), pot(25)]) == ["3-A1", "1-A1"]
}

test "with nothing to choose between two spots, a valuable cup leaves the tall one to a jar" {
  new_book = Book(Kiln { headrooms: [30, 10], rows: 1, columns: 1 })
  expect places(new_book, [pot(5, role: :valuable), pot(25)]) == ["2-A1", "1-A1"]
}

test "a pot that was placed by hand stays, and the others are placed afresh" {
  book = book_with([fired_pot("1-B4", :jade)])
  pinned = Pot { ..pot(5, "2-A1", role: :valuable), is_pinned: true }
  expect places(book, [pinned, pot(5, "2-A2", role: :valuable)]) == ["2-A1", "1-B4"]
}

test "after a repair nothing is proven, but a spot that used to be good is still the first guess" {
  var book = book_with([fired_pot("1-B4", :jade)])
  book.add_repair(day("2026-06-01"), "")
  expect prospects_of(book).all(it => it.verdict == :unknown)
  expect places(book, [pot(5, role: :valuable)]) == ["1-B4"]
}

test "after several repairs, the first guess comes from the last firings and not the first" {
  var book = book_with([fired_pot("1-B4", :jade)])
  book.add_firing(day("2026-07-01"), "", load_of([fired_pot("1-A2", :green)]))
  for date in ["2026-06-01", "2026-08-01", "2026-09-01"] { book.add_repair(day(date), "") }
  expect places(book, [pot(5, role: :valuable)]) == ["1-A2"]
}

test "a spot that harms its pots ranks below a duller one that doesn't" {
  for (origin, place) in [(Origin.firing, "1-B4"), (Origin.before, "1-A1")] {
    book = book_with([cracked_pot("1-A1", :jade, origin: origin), fired_pot("1-B4", :green)])
    expect places(book, [pot(20)]) == [place]
  }
}

test "a valuable piece takes a promising spot before one that has gone bad" {
  pots = run_of(12, :jade) + List.filled(4, cracked_pot("1-A1", :straw))
  expect places(daily_book(pots), [pot(5, role: :valuable)])[0] is "1-A2" | "1-B1" | "1-B2" | "2-A1"
}

test "a valuable piece still avoids a slipping spot once that has got worse" {
  book = daily_book(run_of(6, :jade) + run_of(each(2..=7), :olive))
  expect places(book, [pot(5, role: :valuable)])[0] is "1-A2" | "1-B1"
}

test "a valuable piece takes a spot that has gone bad only once the promising ones are held" {
  pots = run_of(12, :jade) + List.filled(4, cracked_pot("1-A1", :straw))
  expect places(daily_book(pots), List.filled(4, pot(20, role: :valuable)))
    == ["1-A2", "1-B1", "1-B2", "1-A1"]
}

type Low = Int where 1 <= it <= 4

test "with no valuable pieces, as many pots go in as any packing could manage" (
  headrooms: (Low, Low, Low),
  waiting: List<(Low, Bool)>,
) {
  kiln = Kiln { headrooms: [headrooms.0, headrooms.1, headrooms.2], rows: 1, columns: 2 }
  pots =
    waiting.map(((height, is_test)) => pot(height, role: if is_test { :test } else { :everyday }))

  most = most_that_fit(pots, kiln.spots(), kiln)
  expect places(Book(kiln), pots).count(place => place != "bench") == most
}

// The proof lets a test pass over a spot whenever a taller pot might need it. These two check that
// the spot really was needed.
test "a test only passes over an unknown spot that ends up with a pot which needed it" (seed: u32) {
  var book = made_up_book(seed)
  unknown = prospects_of(book).filter(it => it.verdict == :unknown).map(it => it.spot)
  recommend(edit book)
  load = book.next_load
  for _, tile in load.pots {
    own = tile.spot else continue
    if tile.role != :test or tile.is_pinned or unknown.has(own) { continue }
    for spot in unknown.filter(it => load.kiln.fits(tile.height, it)) {
      expect load.pot_at(spot).map(id => load.pots[id]) is some(holder)
        and (holder.is_pinned or holder.role != :everyday or not load.kiln.fits(holder.height, own))
    }
  }
}

test "tests don't stand together while a lonely unknown spot that they fit stays empty" (
  seed: u32,
) {
  var book = made_up_book(seed)
  unknown = prospects_of(book).filter(it => it.verdict == :unknown).map(it => it.spot)
  recommend(edit book)
  load = book.next_load
  tiles = load.pots.values().filter(it => it.role == :test)
  tested = tiles.filter_map(it => it.spot)
  for spot in unknown {
    if load.pot_at(spot) is not none or tested.any(it => nearness(it, spot) > 0) { continue }
    free_to_go = tiles.filter(it => not it.is_pinned and load.kiln.fits(it.height, spot))
    stands = free_to_go.filter_map(it => it.spot)
    expect stands.all(a => stands.all(b => a == b or nearness(a, b) == 0))
  }
}

// The best packing gives each spot, from the lowest up, the shortest pot that's left.
fn most_that_fit(pots: [Pot], spots: [Spot], kiln: Kiln) -> Int {
  var heights = pots.map(it => it.height).sorted(), most = 0
  for headroom in spots.map(spot => kiln.headrooms[spot.shelf]).sorted() {
    if heights.get(most) is some(height) and height <= headroom { most += 1 }
  }

  most
}

test "as many valuable pieces go in, and onto proven spots, as any packing could manage" (
  seed: u32,
) {
  var book = made_up_book(seed)
  pinned = book.next_load.pots.values().filter(it => it.is_pinned).filter_map(it => it.spot)
  free = prospects_of(book).filter(it => not pinned.has(it.spot))
  proven = free.filter(it => it.verdict == :proven).map(it => it.spot)
  recommend(edit book)
  kiln = book.next_load.kiln
  pieces = book.next_load.pots.values().filter(it => it.role == :valuable and not it.is_pinned)
  stands = pieces.filter_map(it => it.spot)
  expect stands.size == most_that_fit(pieces, free.map(it => it.spot), kiln)
  expect stands.count(spot => proven.has(spot)) == most_that_fit(pieces, proven, kiln)
}

test "no pot waits for a spot whose holder could move to an empty one and lose nothing" (
  seed: u32,
) {
  var book = made_up_book(seed)

  // Spots are most often equally good while a book is young.
  book.firings.truncate(each(0, 2, 12))
  prospects = prospects_of(book)
  recommend(edit book)
  load = book.next_load
  waiting = load.pots.values().filter(it => it.spot is none)
  empty = prospects.filter(it => load.pot_at(it.spot) is none)
  for held in prospects {
    holder = load.pots[load.pot_at(held.spot) else continue]
    if holder.is_pinned or not waiting.any(it => load.kiln.fits(it.height, held.spot)) { continue }
    for other in empty.filter(it => load.kiln.fits(holder.height, it.spot)) {
      expect holder.role == :valuable
      could_be_promising =
        prospects.any(it => it.verdict == :promising and load.kiln.fits(holder.height, it.spot))
      expect other.promise < held.promise
        or (held.verdict == :proven and other.verdict != :proven)
        or (other.verdict == :slipping and could_be_promising)
    }
  }
}

test "a shelf's crowding is what the best packing of the other pots would leave out" (seed: u32) {
  load = made_up_book(seed).next_load
  empty = load.kiln.spots().filter(spot => load.pot_at(spot) is none)
  waiting = load.pots.keys().filter(id => load.pots[id].spot is none)
  [id, ..] = waiting else return
  others = waiting[1..].map(other => load.pots[other])
  crowding = crowding_by_shelf(load, id)
  for taken in empty {
    most = most_that_fit(others, empty.filter(spot => spot != taken), load.kiln)
    expect crowding[taken.shelf] == others.size - most
  }
}
