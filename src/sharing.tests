import ./samples { bundles, measles_vial, penta_vial }

fn needing(need: Vials, held: Goods = Goods {}, free_cm3: Size = 100_000) -> Candidate {
  Candidate { need, held, open_doses: 0, open_doses_used: 0, free_cm3 }
}

fn Division.vials(self) -> List<Int> { @shares.map(share => Int(share.sent.vials)) }
fn Division.limits(self, at: Int) -> List<Limit> { @shares[at].limits(measles_vial, @left) }

test "scarce vials give clinics the same days of supply" {
  division = divide(measles_vial, bundles(20), [needing(10), needing(30)])
  expect division.vials() == [5, 15] and division.left.is_empty()
}

test "the worst supplied clinic is raised first" {
  expect divide(measles_vial, bundles(8), [needing(10, bundles(6)), needing(10)]).vials() == [1, 7]
}

test "a tie goes to the greater need, and then to the earlier clinic" {
  expect divide(measles_vial, bundles(1), [needing(2), needing(9), needing(9)]).vials() == [0, 1, 0]
}

test "open doses count toward days of supply" {
  opened = Candidate { ..needing(2, Goods { syringes: 9 }), open_doses: 9, open_doses_used: 9 }
  expect divide(measles_vial, bundles(1), [opened, needing(1)]).vials() == [0, 1]

  // Each has a third of its doses, so the greater need wins.
  level = [
    needing(6, bundles(2)),
    Candidate { ..needing(1, Goods { syringes: 5 }), open_doses: 5, open_doses_used: 5 },
  ]
  expect divide(measles_vial, bundles(1), level.reversed()).vials() == [0, 1]
}

test "nobody gets more than they need" {
  division = divide(measles_vial, bundles(50), [needing(4), needing(0), needing(3, bundles(7))])
  expect division.vials() == [4, 0, 0] and division.left == bundles(46)
  expect division.limits(each(0..3)).is_empty()
  expect divide(measles_vial, bundles(5), []).left == bundles(5)
}

test "what doesn't fit in one refrigerator goes to the other clinics" {
  division = divide(measles_vial, bundles(10), [needing(10, free_cm3: 74), needing(8)])
  expect division.vials() == [2, 8]
  expect division.limits(0).has(:cold_space) and division.limits(1).is_empty()
}

test "without the depot's supplies, vials go only to a clinic that has its own" {
  division = divide(measles_vial, Goods { ..bundles(10), syringes: 9 }, [
    needing(10),
    needing(10, Goods { syringes: 31 }),
  ])
  expect division.vials() == [0, 4] and division.shares[1].sent.syringes == 9
  expect division.limits(0) == [:depot_syringes]
}

test "vials that a clinic can't use get their supplies, even if its refrigerator is full" {
  division = divide(measles_vial, bundles(10), [needing(5, Goods { vials: 3, diluents: 3 }, 0)])
  expect division.shares[0].sent == Goods { syringes: 30, mixing_syringes: 3 }
  expect division.limits(0) == [:cold_space]
}

test "an open vial's missing syringes are a step of their own, for a clinic that has a session" {
  lacking = Candidate { ..needing(1, Goods { syringes: 2 }), open_doses: 6 }
  idle = Candidate { ..lacking, need: 0 }
  half_supplied = needing(2, Goods { vials: 1, syringes: 10 })
  division = divide(penta_vial, Goods { vials: 5, syringes: 13 }, [idle, half_supplied, lacking])
  expect division.shares.map(share => share.sent) == [Goods {}, Goods {}, Goods { syringes: 4 }]

  refused = divide(penta_vial, Goods { syringes: 3 }, [idle, lacking])
  expect refused.left.syringes == 3
  expect refused.shares.map(share => share.limits(penta_vial, refused.left))
    == [[], [:depot_syringes]]
}

test "each shortage is named" {
  plenty = bundles(9)
  (stock, limit) = each(
    (Goods { ..plenty, vials: 2 }, Limit.depot_vials),
    (Goods { ..plenty, syringes: 29 }, Limit.depot_syringes),
    (Goods { ..plenty, diluents: 2 }, Limit.depot_diluents),
    (Goods { ..plenty, mixing_syringes: 2 }, Limit.depot_mixing_syringes),
  )
  division = divide(measles_vial, stock, [needing(5)])
  expect division.vials() == [2] and division.limits(0) == [limit]
}

// ## A plain model
// It follows the spec's words, looks at every clinic for every vial, and calls nothing of the
// code's.

type Few = Int where 0 <= it <= 12
type Doses = Int where 1 <= it <= 3
data Site { need: Few, held: [Few; 4], free_cm3: Few, open_doses: Few, open_doses_used: Few }

fn model_usable(per_vial: [Int; 4], held: [Int; 4]) -> Int {
  var vials = 0
  while [0, 1, 2, 3].all(item => held[item] >= (vials + 1) * per_vial[item]) { vials += 1 }
  vials
}

fn model(
  per_vial: [Int; 4],
  doses: Int,
  vial_cm3: Int,
  stock: [Few; 4],
  sites: [Site],
) -> List<[Int; 4]> {
  var sent: List<[Int; 4]> = List.filled(sites.size, [0; 4])
  loop {
    var offers = List<(F64, Int, Int, [Int; 4])>()
    for at, site in sites {
      var held = [0; 4], step = [0; 4], is_in_stock = true
      for item in 0..4 { held[item] = site.held[item] + sent[at][item] }
      if per_vial[1] > 0 { held[1] -= site.open_doses }
      needed = site.need * doses + site.open_doses_used
      if held[1] < 0 {
        if needed > 0 and sent.sum(goods => goods[1]) - held[1] <= stock[1] {
          offers.push((0.0, -site.need, at, [0, -held[1], 0, 0]))
        }

        continue
      }

      usable = model_usable(per_vial, held)
      for item in 0..4 {
        step[item] = max((usable + 1) * per_vial[item] - held[item], 0)
        if sent.sum(goods => goods[item]) + step[item] > stock[item] { is_in_stock = false }
      }

      fits = (sent[at][0] + step[0]) * vial_cm3 <= site.free_cm3
      if usable < site.need and fits and is_in_stock {
        days = F64(28 * (usable * doses + site.open_doses_used)) / F64(needed)
        offers.push((days, -site.need, at, step))
      }
    }

    (_, _, chosen, step) = offers.min_by(offer => (offer.0, offer.1, offer.2)) else return sent
    for item in 0..4 { sent[chosen][item] += step[item] }
  }
}

fn goods_of(counts: [Few; 4]) -> Goods {
  Goods { vials: counts[0], syringes: counts[1], diluents: counts[2], mixing_syringes: counts[3] }
}

test "the shares are those of the plain model" (
  doses: Doses,
  vial_cm3: Doses,
  is_injected: Bool,
  needs_mixing: Bool,
  stock: [Few; 4],
  drawn: List<Site>,
) {
  keeps_open_days = if needs_mixing { 0 } else { each(0, 28) }
  vial = Vial { doses_per_vial: doses, vial_cm3, is_injected, needs_mixing, keeps_open_days }
  sites = drawn.map(site => {
    open_doses = if keeps_open_days > 0 { site.open_doses % doses } else { 0 }
    Site { ..site, open_doses, open_doses_used: site.open_doses_used % (open_doses + 1) }
  })

  candidates = sites.map(site => Candidate {
    ..needing(site.need, goods_of(site.held), site.free_cm3),
    open_doses: site.open_doses,
    open_doses_used: site.open_doses_used,
  })

  sent = divide(vial, goods_of(stock), candidates).shares.map(share => share.sent)

  mixed = if needs_mixing { 1 } else { 0 }
  expected =
    model([1, if is_injected { doses } else { 0 }, mixed, mixed], doses, vial_cm3, stock, sites)
  expect sent == expected.map(counts => {
    Goods { vials: counts[0], syringes: counts[1], diluents: counts[2], mixing_syringes: counts[3] }
  })
}
