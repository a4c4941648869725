// A pot, and the words that the studio has for how one comes out.
import json { Json }
import ./kiln { Centimeters, Spot }

pub table Form | label: Str  | usual_height: Centimeters {
  maebyeong    | "Maebyeong" | 32
  bottle       | "Bottle"    | 26
  jar          | "Jar"       | 20
  teapot       | "Teapot"    | 14
  bowl         | "Bowl"      | 8
  cup          | "Cup"       | 7
  tile         | "Test tile" | 5
}

// What a pot is in the kiln for, which decides where it's recommended to stand.
pub table Role | label: Str {
  valuable     | "Valuable"
  everyday     | "Everyday"
  test         | "Test"
}

pub type Score = Int where 0 <= it <= 100

// Celadon needs both heat and a lack of oxygen, so a poor color says which of the two it missed.
pub type Trouble = air | cold

pub table Shade | label: Str   | score: Score | trouble: Trouble? | meaning: Str {
  jade          | "Jade"       | 100          | none              | "Bisaek, the prized green"
  green         | "Soft green" | 80           | none              | "Hot and well reduced"
  olive         | "Olive"      | 45           | :air              | "Some air got in"
  straw         | "Straw"      | 10           | :air              | "Oxidized"
  gray          | "Gray"       | 45           | :cold             | "A little too cool"
  milky         | "Milky"      | 10           | :cold             | "Underfired"
}

pub table Fault | label: Str {
  crack         | "Crack"
  warp          | "Warping"
  crawl         | "Crawling"
  pinholes      | "Pinholes"
  run           | "Glaze run"
  debris        | "Debris"
}

// Whether a fault came from the firing, or was present before it.
pub type Origin = firing | before

// Why a pot, a firing or a glaze batch was set aside.
pub type Reason = Text where not it.is_blank()

pub data Pot {
  name: Text,
  form: Form,
  height: Centimeters,
  role: Role,
  batch: Text,
  spot: Spot? = none,

  // A pot that someone placed by hand stays there when places are recommended.
  is_pinned: Bool = false,

  // This is none until the pot has been fired and looked at.
  shade: Shade? = none,
  faults: Map<Fault, Origin> = Map(),

  // This is the pot's own reason. Its firing or its batch may be set aside as well.
  set_aside: Reason? = none,
}

pub Pot is Json

// With no origin, this takes the fault off the pot.
pub fn Pot.set_fault(edit self, fault: Fault, origin: Origin?) {
  claim @faults.get(fault) == origin
  claim every other: Fault {
    other == fault or @faults.get(other) == (old @faults).get(other)
  }

  if origin is some(known) { @faults[fault] = known } else { _ = @faults.swap_remove(fault) }
}

pub fn Pot.faults_from(self, origin: Origin) -> List<Fault> {
  claim every fault: Fault { result.has(fault) == (@faults.get(fault) == origin) }

  Fault.all.filter(fault => @faults.get(fault) == origin)
}

pub fn Pot.is_harmed(self) -> Bool { not @faults_from(:firing).is_empty() }

// A broken pot often gets no color, so a fault from the firing is enough.
pub fn Pot.is_logged(self) -> Bool { @shade is not none or @is_harmed() }

// The same pot, ready for another firing. Whatever harmed it is now from before that firing, and
// the reason for setting its last result aside says nothing of its next.
pub fn Pot.for_refiring(self) -> Pot {
  faults = Map.of(@faults.keys(), fault => (fault, Origin.before))
  Pot { name: @name, form: @form, height: @height, role: @role, batch: @batch, faults }
}

// Makes several pots like this one, and numbers their names. A single pot keeps its name.
pub fn Pot.series(self, count: Int) -> List<Pot> {
  if count == 1 { return [self] }
  List.filled_by(count, index => Pot { ..self, name: "{@name} {index + 1}" })
}
