// The lemmas that evidence.stet's proofs use.
part of evidence

proof fn distant_pots_add_nothing(samples: [Sample], spot: Spot) {
  spec nearby = samples.filter(it => nearness(it.spot, spot) > 0)
  claim weight_near(nearby, spot) == weight_near(samples, spot)
  claim colored_weight_near(nearby, spot) == colored_weight_near(samples, spot)
  claim color_near(nearby, spot) == color_near(samples, spot)
  claim faults_near(nearby, spot) == faults_near(samples, spot)
  claim good_count(nearby, spot) == good_count(samples, spot)
  claim nearby.count(it => it.spot == spot) == samples.count(it => it.spot == spot)
  claim identical(nearby.filter(it => it.spot == spot), samples.filter(it => it.spot == spot))
}

pub proof fn results_are_pots(firings: [Firing], batch: Str?, spot: Spot) {
  claim (any it in results_in(firings, batch) { is_near(it.spot, spot) })
    == has_pot_near(firings, batch, spot)
}

pub proof fn good_results_are_good_pots(firings: [Firing], batch: Str?, spot: Spot) {
  claim good_count(results_in(firings, batch), spot) <= good_pots_at(firings, spot)

  if firings.last() is some(last) {
    good_results_are_good_pots(firings[..firings.size - 1], batch, spot)
    good_in_one_firing(last.id, last.load.pots.entry_list(), batch, spot)
  }
}

proof fn good_in_one_firing(
  firing: FiringId,
  pots: [MapEntry<PotId, Pot>],
  batch: Str?,
  spot: Spot,
) {
  spec results = pots.filter_map(it => {
    if batch is none or batch == it.value.batch {
      result_of(firing, it.key, it.value)
    } else {
      none
    }
  })

  claim good_count(results, spot)
    <= pots.count(it => it.value.spot == spot and came_out_well(it.value))

  if pots.last() is some(last) {
    good_in_one_firing(firing, pots[..pots.size - 1], batch, spot)
  }
}

proof fn faults_are_harmed_pots(firings: [Firing], batch: Str?, spot: Spot) {
  claim faults_near(results_in(firings, batch), spot) == 100 * harm_near(firings, batch, spot)

  if firings.last() is some(last) {
    faults_are_harmed_pots(firings[..firings.size - 1], batch, spot)
    harmed_in_one_firing(last.id, last.load.pots.entry_list(), batch, spot)
  }
}

proof fn harmed_in_one_firing(
  firing: FiringId,
  pots: [MapEntry<PotId, Pot>],
  batch: Str?,
  spot: Spot,
) {
  spec results = pots.filter_map(it => {
    if batch is none or batch == it.value.batch {
      result_of(firing, it.key, it.value)
    } else {
      none
    }
  })

  claim faults_near(results, spot) == 100 * pots.sum(it => harm_to(spot, it.value, batch))

  if pots.last() is some(last) {
    harmed_in_one_firing(firing, pots[..pots.size - 1], batch, spot)
  }
}
