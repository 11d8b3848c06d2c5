// Vials of one vaccine, and the supplies that it takes to use them.
import json { Json }
import sql { Row }

pub type Count = Int where 0 <= it <= 1_000_000_000

// A diluent is one ampoule of mixing liquid, which is enough for one vial.
pub type Item = vials | syringes | diluents | mixing_syringes

pub data Goods is Json, Row {
  vials: Count = 0,
  syringes: Count = 0,
  diluents: Count = 0,
  mixing_syringes: Count = 0,
}

pub fn Goods.count(self, item: Item) -> Count {
  match item {
    :vials => @vials
    :syringes => @syringes
    :diluents => @diluents
    :mixing_syringes => @mixing_syringes
  }
}

pub fn Goods.is_empty(self) -> Bool { self == Goods {} }

pub fn Goods.covers(self, other: Goods) -> Bool {
  @vials >= other.vials
    and @syringes >= other.syringes
    and @diluents >= other.diluents
    and @mixing_syringes >= other.mixing_syringes
}

pub fn Goods.plus(self, other: Goods) -> Goods {
  claim every item: Item { result.count(item) == @count(item) + other.count(item) }

  Goods {
    vials: @vials + other.vials,
    syringes: @syringes + other.syringes,
    diluents: @diluents + other.diluents,
    mixing_syringes: @mixing_syringes + other.mixing_syringes,
  }
}

pub fn Goods.minus(self, other: Goods) -> Goods {
  require @covers(other)
  claim every item: Item { result.count(item) == @count(item) - other.count(item) }

  Goods {
    vials: @vials - other.vials,
    syringes: @syringes - other.syringes,
    diluents: @diluents - other.diluents,
    mixing_syringes: @mixing_syringes - other.mixing_syringes,
  }
}

pub type DosesPerVial = Int where 1 <= it <= 100

// The room that one vial takes in a refrigerator, with its packaging, in cubic centimeters.
pub type VialVolume = Int where 1 <= it <= 10_000

// What a vaccine's vials are like.
pub data Vial is Json, Row {
  doses_per_vial: DosesPerVial,
  vial_cm3: VialVolume,
  is_injected: Bool,   // Each dose takes a syringe.
  needs_mixing: Bool,  // Each vial takes a diluent and a mixing syringe.
}

// A number of vials that one clinic could need or open.
pub type Vials = Int where 0 <= it <= 1_000_000

// Returns what's used up by opening these vials, and giving these doses from them.
pub fn Vial.used_by(self, vials: Vials, doses: Count) -> Goods {
  mixed = if @needs_mixing { vials } else { 0 }
  Goods {
    vials,
    syringes: if @is_injected { doses } else { 0 },
    diluents: mixed,
    mixing_syringes: mixed,
  }
}

// Whether there are these vials, and the supplies to give every dose in them.
pub spec fn can_use(vial: Vial, goods: Goods, vials: Int) -> Bool {
  goods.vials >= vials
    and (not vial.is_injected or goods.syringes >= vials * vial.doses_per_vial)
    and (not vial.needs_mixing or (goods.diluents >= vials and goods.mixing_syringes >= vials))
}

// Returns how many of the vials have all of their supplies.
pub fn Vial.usable(self, goods: Goods) -> Count {
  claim can_use(self, goods, result) and not can_use(self, goods, result + 1)

  var usable = goods.vials
  if @is_injected { usable = min(usable, goods.syringes / @doses_per_vial) }
  if @needs_mixing {
    usable = min(usable, min(goods.diluents, goods.mixing_syringes))
  }

  usable
}

// Returns the least that has to be added to `held`, for this many vials to be usable.
pub fn Vial.shortfall(self, held: Goods, vials: Vials) -> Goods {
  wanted = @used_by(vials, vials * @doses_per_vial)
  Goods {
    vials: max(wanted.vials - held.vials, 0),
    syringes: max(wanted.syringes - held.syringes, 0),
    diluents: max(wanted.diluents - held.diluents, 0),
    mixing_syringes: max(wanted.mixing_syringes - held.mixing_syringes, 0),
  }
}
