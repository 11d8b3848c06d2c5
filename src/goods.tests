const measles = Vial { doses_per_vial: 10, vial_cm3: 25, is_injected: true, needs_mixing: true }
const polio = Vial { doses_per_vial: 20, vial_cm3: 20, is_injected: false, needs_mixing: false }

test "a vial is usable only with all of its supplies" {
  full = Goods { vials: 3, syringes: 30, diluents: 3, mixing_syringes: 3 }
  expect measles.usable(full) == 3
  expect measles.usable(Goods { ..full, syringes: 29 }) == 2
  expect measles.usable(Goods { ..full, diluents: 1 }) == 1
  expect measles.usable(Goods { ..full, mixing_syringes: 0 }) == 0
  expect polio.usable(Goods { vials: 3 }) == 3
}

test "a shortfall counts the spares that are held" {
  held = Goods { vials: 1, syringes: 45, diluents: 2 }
  expect measles.shortfall(held, 3) == Goods { vials: 2, diluents: 1, mixing_syringes: 3 }
  expect polio.shortfall(Goods {}, 3) == Goods { vials: 3 }
}

test "a shortfall is enough, and has nothing to spare" (vial: Vial, held: Goods, vials: Vials) {
  missing = vial.shortfall(held, vials)
  filled = held.plus(missing)
  expect vial.usable(filled) >= vials

  ones = [
    Goods { vials: 1 },
    Goods { syringes: 1 },
    Goods { diluents: 1 },
    Goods { mixing_syringes: 1 },
  ]
  for one in ones {
    if missing.covers(one) { expect vial.usable(filled.minus(one)) < vials }
  }
}
