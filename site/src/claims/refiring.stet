// The harms that firing a pot again must never do: move a finding, or blame the pot's next spot for
// what happened in its last.
import ../book { Book, FiringId, Period, Repair }
import ../evidence { sample_of, samples_in }
import ../kiln { Spot }
import ../loads { PotId }
import ../pots { Pot, Shade }
import ../shifts { around }

fn after_firing_again(book: Book, firing: FiringId, id: PotId) -> Book {
  var changed = copy book
  changed.fire_again(firing, id)
  changed
}

pub proof fn no_map_moves(book: Book, firing: FiringId, id: PotId, period: Period, batch: Str?) {
  claim if after_firing_again(book, firing, id) returns changed {
    identical(samples_in(changed, period, batch: batch), samples_in(book, period, batch: batch))
  }
}

pub proof fn no_comparison_moves(book: Book, firing: FiringId, id: PotId, repair: Repair) {
  claim if after_firing_again(book, firing, id) returns changed {
    identical(around(changed, repair), around(book, repair))
  }
}

// Wherever it stands next, it's no evidence until it's logged, and brings no fault against the
// spot.
pub proof fn next_spot_is_not_blamed(
  fired: Pot,
  firing: FiringId,
  id: PotId,
  spot: Spot,
  shade: Shade?,
) {
  spec sample = sample_of(firing, id, Pot { ..fired.for_refiring(), spot, shade })
  claim (sample is none) == (shade is none)
  claim if sample is some(it) { it.faults.size == 0 }
}
