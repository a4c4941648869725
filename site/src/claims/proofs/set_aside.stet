// The lemmas that set_aside.stet's proofs use.
part of set_aside

proof fn the_same_counts(a: Book, b: Book, batch: Str?) {
  require differ_only_aside(a, b, batch)
  claim identical(counted(a, batch: batch), counted(b, batch: batch))

  maps_go_by_entries()
  kept_firings_agree(a, a.firings, b.firings, batch)
  (first, second) =
    (a.firings.filter(it => it.set_aside is none), b.firings.filter(it => it.set_aside is none))
  (these, those) = (counted(a, batch: batch).firings, counted(b, batch: batch).firings)
  prove every i in 0..first.size { identical(these[i], those[i]) } by {
    kept_pots_agree(a, b, first[i].load.pots.entry_list(), second[i].load.pots.entry_list(), batch)
  }
}

proof fn kept_firings_agree(book: Book, a: [Firing], b: [Firing], batch: Str?) {
  require agree_on_firings(book, a, b, batch)
  claim agree_on_firings(
    book,
    a.filter(it => it.set_aside is none),
    b.filter(it => it.set_aside is none),
    batch,
  )

  if a.size > 0 {
    kept_firings_agree(book, a[..a.size - 1], b[..b.size - 1], batch)
  }
}

proof fn kept_pots_agree(
  a: Book,
  b: Book,
  these: [MapEntry<PotId, Pot>],
  those: [MapEntry<PotId, Pot>],
  batch: Str?,
) {
  require identical(a.batches_set_aside, b.batches_set_aside), agree_on_pots(a, these, those, batch)
  claim identical(
    these.filter(it => is_unmarked(a, it.value, batch)),
    those.filter(it => is_unmarked(b, it.value, batch)),
  )

  if these.size > 0 {
    kept_pots_agree(a, b, these[..these.size - 1], those[..those.size - 1], batch)
  }
}
