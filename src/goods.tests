import ./samples { measles_vial, penta_vial, polio_vial }

test "a vial is usable only with all of its supplies" {
  full = Goods { vials: 3, syringes: 30, diluents: 3, mixing_syringes: 3 }
  expect measles_vial.usable(full, 0) == 3
  expect measles_vial.usable(Goods { ..full, syringes: 29 }, 0) == 2
  expect measles_vial.usable(Goods { ..full, diluents: 1 }, 0) == 1
  expect measles_vial.usable(Goods { ..full, mixing_syringes: 0 }, 0) == 0
  expect polio_vial.usable(Goods { vials: 3 }, 0) == 3
}

test "a shortfall counts the spares that are held" {
  held = Goods { vials: 1, syringes: 45, diluents: 2 }
  expect measles_vial.shortfall(held, 0, 3) == Goods { vials: 2, diluents: 1, mixing_syringes: 3 }
  expect polio_vial.shortfall(Goods {}, 0, 3) == Goods { vials: 3 }
}

test "an open vial's doses take syringes before sealed vials do" {
  (syringes, usable) = each((5, 0), (15, 0), (16, 1), (26, 2))
  expect penta_vial.usable(Goods { vials: 2, syringes }, 6) == usable
  expect polio_vial.usable(Goods { vials: 2 }, 6) == 2
}

fn is_enough(vial: Vial, goods: Goods, open_doses: OpenDoses, vials: Vials) -> Bool {
  vial.usable(goods, open_doses) >= vials and (not vial.is_injected or goods.syringes >= open_doses)
}

test "a shortfall is enough, and has nothing to spare" (
  vial: Vial,
  held: Goods,
  open_doses: OpenDoses,
  vials: Vials,
) {
  missing = vial.shortfall(held, open_doses, vials)
  filled = held.plus(missing)
  expect is_enough(vial, filled, open_doses, vials)

  ones = [
    Goods { vials: 1 },
    Goods { syringes: 1 },
    Goods { diluents: 1 },
    Goods { mixing_syringes: 1 },
  ]
  for one in ones {
    if missing.covers(one) {
      expect not is_enough(vial, filled.minus(one), open_doses, vials)
    }
  }
}
