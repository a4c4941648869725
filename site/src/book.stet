// The firing book: the load being prepared, the past firings, and the repairs between them.
import json { Json }
import time { Date }
import ./claims/standards { by_date, fired_in, is_refired }
import ./kiln { Kiln, Spot }
import ./loads { Load, PotId, Refusal, has_one_more, is_split }
import ./pots { Reason }

part proofs/book

pub type FiringId = Int
pub type RepairId = Int

// A firing's load has the shelves as they were stacked on that day.
pub data Firing { key id: FiringId, date: Date, note: Text, load: Load, set_aside: Reason? = none }
pub data Repair { key id: RepairId, date: Date, note: Text }

// Repairs cut the kiln's life into periods. A period's number is the count of repairs before it.
pub type Period = Int

// A pot with no batch has an empty name for it, which can't be set aside.
pub type BatchMarks = Map<Text, Reason> where not it.has("")

pub data Book {
  next_load: Load,
  firings: List<Firing> = [],
  repairs: List<Repair> = [],
  is_example: Bool = false,
  batches_set_aside: BatchMarks = Map(),
}

pub Book is Json

pub fn Book.new(kiln: Kiln) -> Book { Book { next_load: Load(kiln) } }

// The page only makes books like this, but a file may have been edited by hand.
pub fn Book.has_distinct_ids(self) -> Bool {
  Set.of(@firings.map(firing => firing.id)).size == @firings.size
    and Set.of(@repairs.map(repair => repair.id)).size == @repairs.size
}

pub fn Book.firing(self, id: FiringId) -> edit Firing? {
  @firings.first_where(firing => firing.id == id)
}

pub type WhichLoad = next | fired(FiringId)

pub fn Book.load(self, which: WhichLoad) -> edit Load? {
  match which {
    :next => @next_load
    :fired(id) => (try @firing(id)).load
  }
}

// Firings on the same day stay in the order in which they were logged.
pub fn Book.firings_by_date(self) -> List<Firing> { @firings.sorted_by(firing => firing.date) }

pub fn Book.repairs_by_date(self) -> List<Repair> { @repairs.sorted_by(repair => repair.date) }

pub fn Book.add_firing(edit self, date: Date, note: Str, load: Load) -> ignorable FiringId {
  claim identical(self, Book { ..old self, firings: @firings })
  claim identical(@firings, old @firings + [Firing { id: result, date, note, load }])
  claim every firing in old @firings { firing.id != result }

  id = (@firings.map(firing => firing.id).max() else 0) + 1
  @firings.push(Firing { id, date, note, load })
  id
}

// Makes a firing of the pots that have a spot. Those on the bench wait for the load after it.
pub fn Book.fire(edit self, date: Date, note: Str) -> FiringId? {
  // An empty kiln is never fired, and any other is.
  claim (result is none) == (every _, pot in old @next_load.pots { pot.spot is none })
  claim if result is none { identical(self, old self) }

  // The new firing is found by its id, and each pot in it is just as it was loaded.
  claim if result is some(id) {
    @firing(id) is some(firing)
      and firing.date == date
      and firing.note == note
      and firing.set_aside is none
      and is_split(old @next_load, firing.load, @next_load)
  }

  // The rest of the record stays as it was.
  claim if result is not none {
    @firings.size == old @firings.size + 1
      and identical(@firings[..@firings.size - 1], old @firings)
      and @repairs == old @repairs
      and identical(@batches_set_aside, old @batches_set_aside)
  }

  if @next_load.pots.all((_, pot) => pot.spot is none) { return none }
  placed = @next_load.take_placed()
  @add_firing(date, note, placed)
}

// Puts a fired pot on the bench, as a new entry that isn't linked to the old one.
pub fn Book.fire_again(edit self, firing: FiringId, id: PotId) -> ignorable PotId {
  spec found = (old self).firing(firing)?.load.pots.get(id)
  claim succeeds == (found is not none)
  claim if fails { identical(self, old self) }

  // The next load gains just that pot, and nothing else in the book changes.
  claim identical(self, Book { ..old self, next_load: @next_load })
  claim if succeeds and found is some(pot) {
    has_one_more(@next_load, old @next_load, result) and is_refired(@next_load.pots[result], pot)
  }

  fired = @firing(firing)?.load.pots.get(id) else fail Refusal.no_such_pot
  @next_load.add(fired.for_refiring())
}

pub fn Book.add_repair(edit self, date: Date, note: Str) -> ignorable RepairId {
  claim identical(self, Book { ..old self, repairs: @repairs })
  claim @repairs == old @repairs + [Repair { id: result, date, note }]
  claim every repair in old @repairs { repair.id != result }

  id = (@repairs.map(repair => repair.id).max() else 0) + 1
  @repairs.push(Repair { id, date, note })
  id
}

// A firing on the day of a repair counts as after it.
pub fn Book.period_of(self, date: Date) -> Period { @repairs.count(repair => repair.date <= date) }

pub fn Book.latest_period(self) -> Period { @repairs.size }

pub fn Book.firings_in(self, period: Period) -> List<Firing> {
  claim identical(result, fired_in(self, period))
  claim every i in 1..result.size { result[i - 1].date <= result[i].date }

  proof stable_sorts_agree(@firings_by_date(), by_date(self), @firings, (a, b) => a.date < b.date)
  @firings_by_date().filter(firing => @period_of(firing.date) == period)
}

// Lists the periods in which the kiln was fired, from the earliest on.
pub fn Book.fired_periods(self) -> List<Period> {
  claim every period: Period {
    result.has(period) == (any firing in @firings { @period_of(firing.date) == period })
  }

  claim every j in 0..result.size {
    every i in 0..j { result[i] < result[j] }
  }

  Set.of(@firings.map(firing => @period_of(firing.date))).keys().sorted()
}

// Gives shelves on which all of these firings can be drawn, with the headrooms of the last. Only if
// there are no firings does the next load have a say.
pub fn Book.kiln_for(self, firings: [Firing]) -> Kiln {
  claim every firing in firings {
    every spot: Spot {
      if firing.load.kiln.has(spot) { result.has(spot) }
    }
  }

  var kiln = firings.first()?.load.kiln else @next_load.kiln
  for firing in firings { kiln = firing.load.kiln.widened_to(kiln) }
  kiln
}

// A batch that's set aside stays listed, even once it has no pots.
pub fn Book.batches(self) -> List<Text> {
  Set.of(@batches_in_use() + @batches_set_aside.keys()).keys()
}

// Lists the glaze batches in the order of their first use.
pub fn Book.batches_in_use(self) -> List<Text> {
  var batches = Set<Text>()
  for load in @firings_by_date().map(firing => firing.load) + [@next_load] {
    for _, pot in load.pots { batches.add(pot.batch) }
  }

  batches.keys().filter(batch => not batch.is_empty())
}
