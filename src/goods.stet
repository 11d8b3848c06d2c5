// Vials of one vaccine, and the supplies that it takes to use them.
import json { Json }
import sql { Row }

pub type Count = Int where 0 <= it <= 1_000_000_000

// A diluent is one ampoule of mixing liquid, which is enough for one vial.
pub type Item = vials | syringes | diluents | mixing_syringes

pub data Goods is Json, Row {
  vials: Count = 0,
  syringes: Count = 0,
  diluents: Count = 0,
  mixing_syringes: Count = 0,
}

pub fn Goods.count(self, item: Item) -> Count {
  match item {
    :vials => @vials
    :syringes => @syringes
    :diluents => @diluents
    :mixing_syringes => @mixing_syringes
  }
}

pub fn Goods.is_empty(self) -> Bool { self == Goods {} }

pub fn Goods.covers(self, other: Goods) -> Bool {
  @vials >= other.vials
    and @syringes >= other.syringes
    and @diluents >= other.diluents
    and @mixing_syringes >= other.mixing_syringes
}

pub fn Goods.plus(self, other: Goods) -> Goods {
  claim every item: Item { result.count(item) == @count(item) + other.count(item) }

  Goods {
    vials: @vials + other.vials,
    syringes: @syringes + other.syringes,
    diluents: @diluents + other.diluents,
    mixing_syringes: @mixing_syringes + other.mixing_syringes,
  }
}

pub fn Goods.minus(self, other: Goods) -> Goods {
  require @covers(other)
  claim every item: Item { result.count(item) == @count(item) - other.count(item) }

  Goods {
    vials: @vials - other.vials,
    syringes: @syringes - other.syringes,
    diluents: @diluents - other.diluents,
    mixing_syringes: @mixing_syringes - other.mixing_syringes,
  }
}

pub type DosesPerVial = Int where 1 <= it <= 100

// The room that one vial takes in a refrigerator, with its packaging, in cubic centimeters.
pub type VialVolume = Int where 1 <= it <= 10_000

pub const max_open_days = 28

// How many days after it's opened a vial may still be used. With 0, nothing is kept.
pub type OpenDays = Int where 0 <= it <= max_open_days

// What a vaccine's vials are like.
pub data Vial is Json, Row {
  doses_per_vial: DosesPerVial,
  vial_cm3: VialVolume,
  is_injected: Bool,   // Each dose takes a syringe.
  needs_mixing: Bool,  // Each vial takes a diluent and a mixing syringe.
  keeps_open_days: OpenDays = 0,
} where keeps_open_days == 0 or not needs_mixing, "keeps_open_days must be 0 if it needs mixing"

// A number of vials that one clinic could need or open.
pub type Vials = Int where 0 <= it <= 1_000_000

// A number of vials or doses in one session's report.
pub type SessionCount = Int where 0 <= it <= 5000

// The doses in an open vial, which is never full.
pub type OpenDoses = Int where 0 <= it <= 99

// Returns what's used up by opening these vials, and giving these doses from them.
pub fn Vial.used_by(self, vials: Vials, doses: Count) -> Goods {
  mixed = if @needs_mixing { vials } else { 0 }
  Goods {
    vials,
    syringes: if @is_injected { doses } else { 0 },
    diluents: mixed,
    mixing_syringes: mixed,
  }
}

// How many of this item it takes to give every dose in one vial.
pub spec fn per_vial(vial: Vial, item: Item) -> Int {
  match item {
    :vials => 1
    :syringes => if vial.is_injected { vial.doses_per_vial } else { 0 }
    :diluents | :mixing_syringes => if vial.needs_mixing { 1 } else { 0 }
  }
}

// The same for these sealed vials and an open one, which is never mixed.
pub spec fn taken_by(vial: Vial, open_doses: Int, vials: Int, item: Item) -> Int {
  vials * per_vial(vial, item) + if item == :syringes and vial.is_injected { open_doses } else { 0 }
}

// Whether there are these vials, and the supplies to give every dose in them and in the open one.
pub spec fn can_use(vial: Vial, goods: Goods, open_doses: Int, vials: Int) -> Bool {
  goods.vials >= vials
    and (not vial.is_injected or goods.syringes >= open_doses + vials * vial.doses_per_vial)
    and (not vial.needs_mixing or (goods.diluents >= vials and goods.mixing_syringes >= vials))
}

// Returns how many of the sealed vials have all of their supplies. An open vial takes its own
// first.
pub fn Vial.usable(self, goods: Goods, open_doses: OpenDoses) -> Count {
  claim result == 0 or can_use(self, goods, open_doses, result)
  claim not can_use(self, goods, open_doses, result + 1)

  var usable = goods.vials
  if @is_injected {
    usable = min(usable, max(goods.syringes - open_doses, 0) / @doses_per_vial)
  }

  if @needs_mixing {
    usable = min(usable, min(goods.diluents, goods.mixing_syringes))
  }

  usable
}

// Whether every dose in these vials and in the open one has its supplies.
pub fn Vial.is_supplied(self, goods: Goods, open_doses: OpenDoses) -> Bool {
  @usable(goods, open_doses) == goods.vials and (not @is_injected or goods.syringes >= open_doses)
}

// Returns the least that has to be added to `held`, to use the open vial and this many others.
pub fn Vial.shortfall(self, held: Goods, open_doses: OpenDoses, vials: Vials) -> Goods {
  wanted = @used_by(vials, open_doses + vials * @doses_per_vial)
  Goods {
    vials: max(wanted.vials - held.vials, 0),
    syringes: max(wanted.syringes - held.syringes, 0),
    diluents: max(wanted.diluents - held.diluents, 0),
    mixing_syringes: max(wanted.mixing_syringes - held.mixing_syringes, 0),
  }
}

// Whether the vials in `kept`, and the open one beside them, lack a supply that `other` has to
// spare.
pub fn Vial.relies_on(self, kept: Goods, open_doses: OpenDoses, other: Goods) -> Bool {
  claim result == any item: Item {
    kept.count(item) < taken_by(self, open_doses, kept.vials, item)
      and other.count(item) > other.vials * per_vial(self, item)
  }

  // If the two together have the supplies for all of their vials, then this says just whether a
  // vial would be of no use without `other`.
  spec is_supplied = every item: Item {
    kept.count(item) + other.count(item)
      >= taken_by(self, open_doses, kept.vials + other.vials, item)
  }

  claim if is_supplied { result == not can_use(self, kept, open_doses, kept.vials) }

  (own, offered) = (@surplus(kept), @surplus(other))
  (own.syringes < open_doses and offered.syringes > 0)
    or (own.diluents < 0 and offered.diluents > 0)
    or (own.mixing_syringes < 0 and offered.mixing_syringes > 0)
}

// How many of each supply there are beyond what the vials take. It's 0 if they take none.
data Surplus { syringes: Int, diluents: Int, mixing_syringes: Int }

fn Vial.surplus(self, goods: Goods) -> Surplus {
  Surplus {
    syringes: if @is_injected { goods.syringes - goods.vials * @doses_per_vial } else { 0 },
    diluents: if @needs_mixing { goods.diluents - goods.vials } else { 0 },
    mixing_syringes: if @needs_mixing { goods.mixing_syringes - goods.vials } else { 0 },
  }
}
