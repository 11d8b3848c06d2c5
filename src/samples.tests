// Vials and goods that several files' tests use.
import ./goods { Goods, Vial, Vials }

pub const measles_vial = Vial {
  doses_per_vial: 10,
  vial_cm3: 25,
  is_injected: true,
  needs_mixing: true,
}

pub const penta_vial = Vial { ..measles_vial, needs_mixing: false, keeps_open_days: 28 }

pub const polio_vial = Vial {
  doses_per_vial: 20,
  vial_cm3: 20,
  is_injected: false,
  needs_mixing: false,
}

pub const rota_vial = Vial { ..polio_vial, doses_per_vial: 10, vial_cm3: 10 }

// Vials of measles vaccine, with all of their supplies.
pub fn bundles(vials: Vials) -> Goods {
  Goods { vials, syringes: 10 * vials, diluents: vials, mixing_syringes: vials }
}
