// A form can stay open while another tab changes the book, so it saves only what was changed in it.
// `opened` is what the form began with, `typed` is what it holds, and `current` is the book's.
import ./book { WhichLoad }
import ./kiln { Centimeters, Kiln, max_shelves }
import ./loads { Load, is_displaced }
import ./pots { Fault, Pot }

pub fn merged<T: Equal + Copy>(opened: T, typed: T, current: T) -> T {
  if typed == opened { current } else { typed }
}

pub fn merged_pot(opened: Pot, typed: Pot, current: Pot) -> Pot {
  var pot = Pot {
    ..current,
    name: merged(opened.name, typed.name, current.name),
    form: merged(opened.form, typed.form, current.form),
    height: merged(opened.height, typed.height, current.height),
    role: merged(opened.role, typed.role, current.role),
    batch: merged(opened.batch, typed.batch, current.batch),
  }

  for fault in Fault.all {
    origin = typed.faults.get(fault)
    if origin != opened.faults.get(fault) { pot.set_fault(fault, origin) }
  }

  pot
}

// What saving the Shelves form would come to.
pub type Restacking =
  | allowed(kiln: Kiln, to_bench: Int)
  | shelf_added_or_removed
  | would_not_fit(pots: Int)

// A fired pot has no bench to go back to, so a past firing's shelves have to hold all its pots.
pub fn restacking(which: WhichLoad, load: Load, opened: Kiln, typed: Kiln) -> Restacking {
  kiln = merged_kiln(opened, typed, load.kiln) else return :shelf_added_or_removed
  displaced = load.pots.count((_, pot) => is_displaced(pot, kiln))
  if which is :fired(_) and displaced > 0 { return :would_not_fit(displaced) }
  :allowed(kiln, displaced)
}

// Gives none if the form changed a shelf, and the book has gained or lost one meanwhile.
pub fn merged_kiln(opened: Kiln, typed: Kiln, current: Kiln) -> Kiln? {
  claim (result is none)
    == (typed.headrooms != opened.headrooms and current.headrooms.size != opened.headrooms.size)

  // A shelf that was changed, added or removed in the form is as the form has it. Any other is as
  // the book has it.
  claim if result is some(kiln) {
    every shelf in 0..max_shelves {
      if typed.headrooms.get(shelf) == opened.headrooms.get(shelf) {
        kiln.headrooms.get(shelf) == current.headrooms.get(shelf)
      } else {
        kiln.headrooms.get(shelf) == typed.headrooms.get(shelf)
      }
    }
  }

  Kiln {
    headrooms: try merged_headrooms(opened.headrooms, typed.headrooms, current.headrooms),
    rows: merged(opened.rows, typed.rows, current.rows),
    columns: merged(opened.columns, typed.columns, current.columns),
  }
}

fn merged_headrooms(
  opened: [Centimeters],
  typed: [Centimeters],
  current: [Centimeters],
) -> List<Centimeters>? {
  if typed == opened { return current }
  if current.size != opened.size { return none }
  List.filled_by(typed.size, shelf => if shelf < opened.size {
    merged(opened[shelf], typed[shelf], current[shelf])
  } else {
    typed[shelf]
  })
}

test "if nothing else has changed, all that was typed is saved" (opened: Pot, typed: Pot) {
  saved = merged_pot(opened, typed, opened)
  expect Fault.all.all(fault => saved.faults.get(fault) == typed.faults.get(fault))
  expect Pot { ..saved, faults: typed.faults } == Pot {
    ..typed,
    spot: opened.spot,
    is_pinned: opened.is_pinned,
    shade: opened.shade,
    set_aside: opened.set_aside,
  }
}
