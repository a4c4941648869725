import ../made_up { made_up_book }

// Gives each pot every fault that the firing didn't cause, as one from before.
fn spoil(edit load: Load) {
  for id, pot in copy load.pots {
    var flawed = copy pot
    for fault in Fault.all {
      if not pot.faults.has(fault) { flawed.set_fault(fault, :before) }
    }

    load.update(id, flawed)
  }
}

test "faults from before, on fired pots or waiting ones, move no recommendation" (seed: u32) {
  book = made_up_book(seed)
  var spoiled = copy book
  spoil(edit spoiled.next_load)
  for edit firing in spoiled.firings { spoil(edit firing.load) }
  expect recommended(spoiled).pots.map((_, pot) => pot.spot)
    == recommended(book).pots.map((_, pot) => pot.spot)
}
