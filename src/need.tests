fn held(planned: SessionSize?, opened: SessionCount, given: SessionCount) -> PastSession {
  PastSession {
    day: 0,
    planned_doses: planned,
    vials_opened: opened,
    doses_given: given,
    ran_out: false,
  }
}

fn vial_of(doses_per_vial: DosesPerVial, keeps_open_days: goods.OpenDays = 0) -> Vial {
  Vial { doses_per_vial, vial_cm3: 10, is_injected: false, needs_mixing: false, keeps_open_days }
}

fn daily(sizes: [SessionSize]) -> List<PlannedSession> {
  List.filled_by(sizes.size, day => PlannedSession { day, doses: sizes[day] })
}

// The need for a vaccine that doesn't keep.
fn unkept(sizes: [SessionSize], past: [PastSession], per_vial: DosesPerVial) -> Need {
  estimate(daily(sizes), past, vial_of(per_vial), OpenVial {})
}

test "small sessions need more vials than one large one with the same doses" {
  expect unkept([20], [], 20).vials_needed == 1
  expect unkept([5, 5, 5, 5], [], 20) == Need {
    planned_sessions: 4,
    planned_doses: 20,
    turnout_percent: 100,
    expected_doses: 20,
    open_doses_used: 0,
    doses_left_in_vials: 60,
    extra_loss_percent: 0,
    vials_needed: 4,
  }

  expect unkept([21], [], 20).vials_needed == 2
  expect unkept([5, 5, 5, 5], [], 1).vials_needed == 20
}

test "a clinic with no plans needs nothing" {
  expect unkept([], List.filled(5, held(10, 2, 10)), 10).vials_needed == 0
}

test "plans are marked down by the turnout, once three sessions show it" {
  half = held(40, 2, 20)
  expect unkept([40, 40], [half, half], 10).vials_needed == 8
  expect unkept([40, 40], [half, half, held(none, 2, 20)], 10).vials_needed == 8

  need = unkept([40, 40], [half, half, half], 10)
  expect need.turnout_percent == 50 and need.expected_doses == 40 and need.vials_needed == 4
}

test "a busy day makes up for one quiet day, and never raises a plan" {
  (quiet, busy) = (held(10, 1, 1), held(10, 9, 90))
  expect turnout_percent([quiet, quiet, busy]) == 74
  expect unkept([10], [busy, busy, busy], 10).vials_needed == 1
  expect unkept([50, 50], List.filled(3, held(5000, 1, 1)), 10).vials_needed == 2
}

test "a session that wasn't held is left out of turnout, and still counts toward spills" {
  (full, called_off) = (held(100, 10, 100), held(100, 2, 0))
  expect turnout_percent([full, full, full, called_off]) == 100
  expect unkept([100], [full, full, called_off], 10).vials_needed == 11
}

test "a session that ran out counts as fully attended" {
  (half, short) = (held(40, 2, 20), PastSession { ..held(40, 1, 10), ran_out: true })
  expect turnout_percent([short, short, short]) == 100
  expect turnout_percent([half, half, short]) == 100
  expect turnout_percent([half, half, half, short]) == 63
}

// Returns the turnout, and the doses and vials for a plan of 200.
fn plan_of_200(past: [PastSession]) -> (Int, Int, Int) {
  need = unkept([200], past, 10)
  (need.turnout_percent, need.expected_doses, need.vials_needed)
}

test "quiet small sessions don't outweigh full large ones" {
  past = List.filled(3, held(200, 20, 200)) + List.filled(3, held(5, 1, 1))
  expect plan_of_200(past) == (99, 198, 20)
}

test "busy small sessions don't hide quiet large ones" {
  past = List.filled(3, held(200, 1, 10)) + List.filled(3, held(5, 1, 10))
  expect plan_of_200(past) == (10, 20, 2)
}

test "a session counts at most twice its plan, and at least its plan if it ran out" {
  cut_short = PastSession { ..held(200, 2, 20), ran_out: true }
  past = List.filled(3, held(100, 5, 50)) + [cut_short, held(10, 4, 40)]
  expect plan_of_200(past) == (73, 146, 15)
  expect plan_of_200(past + [held(none, 9, 90)]) == (73, 146, 15)
}

test "extra vials that were opened are allowed for, up to a quarter" {
  (spilled, wasteful) = (held(100, 11, 100), held(100, 30, 100))
  expect unkept([100, 100], [spilled, spilled], 10).vials_needed == 20
  expect unkept([100, 100], [spilled, spilled, spilled], 10).vials_needed == 22
  expect unkept([100, 100], [wasteful, wasteful, wasteful], 10).vials_needed == 25
  expect spill_rate(List.filled(3, held(none, 1, 0)), vial_of(10)).extra_vials(100) == 0
}

test "spills of under one percent can still add a vial" {
  need = unkept([3000], [held(none, 100, 1000), held(none, 100, 1000), held(none, 101, 1000)], 10)
  expect need.vials_needed == 301 and need.extra_loss_percent == 0
}

test "the largest plans have an estimate" {
  past = List.filled(history_days + 1, held(1000, 5000, 1000))
  expect unkept(List.filled(max_cover_days, 5000), past, 1).vials_needed == 562_500
}

test "small sessions share a vial for as long as it keeps" {
  (keeps, vials) = each((0, 4), (1, 2), (2, 2), (3, 1))
  expect estimate(daily([5, 5, 5, 5]), [], vial_of(20, keeps), OpenVial {}).vials_needed == vials
}

test "a clinic that began the 90 days with an open vial is allowed nothing for spills" {
  past = List.filled_by(3, day => PastSession { ..held(none, 0, 5), day })
  expect spill_rate(past, vial_of(20, 28)).extra_vials(100) == 0
}

type Small = Int where 0 <= it <= 6

test "need is what giving one dose at a time opens" (
  spare_doses: Small,
  keeps: Small,
  kept: Small,
  days_left: Small,
  steps: List<(Small, Small)>,
) {
  vial = vial_of(1 + spare_doses, keeps)
  open = OpenVial { doses: if keeps > 0 { min(kept, spare_doses) } else { 0 }, use_by: days_left }

  var planned = List<PlannedSession>(), day = -1, opened = 0, used = 0, given = 0
  var in_vial = Int(open.doses), use_by = open.use_by
  for (gap, more_doses) in steps.first_items(max_cover_days) {
    day += 1 + gap
    planned.push(PlannedSession { day, doses: 1 + more_doses })
    for _ in 0..=more_doses {
      if in_vial == 0 or day > use_by {
        (in_vial, use_by) = (vial.doses_per_vial, day + keeps)
        opened += 1
      }

      in_vial -= 1
      if opened == 0 { used += 1 } else { given += 1 }
    }
  }

  need = estimate(planned, [], vial, open)
  expect need.vials_needed == opened and need.open_doses_used == used
  expect need.doses_left_in_vials == opened * vial.doses_per_vial - given
}
