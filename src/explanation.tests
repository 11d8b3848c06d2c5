import ./need { PastSession, PlannedSession, SessionSize }
import ./open_vials { OpenVial }
import ./samples { measles_vial }

fn share_for(planned: [SessionSize], past: [PastSession] = []) -> ShareRecord {
  sessions = List.filled_by(planned.size, day => PlannedSession { day, doses: planned[day] })
  ShareRecord {
    clinic_id: Id<Clinics>(1),
    clinic_name: "Kinigi",
    need: need.estimate(sessions, past, measles_vial, OpenVial {}),
    free_cm3: 1000,
    open_syringes_missing: 0,
    usable_before: 0,
    usable_after: 0,
    sent: Goods {},
    limited_by: [],
    unreported_sessions: 0,
    overdue_deliveries: 0,
  }
}

test "a clinic with no plans has no days of supply" {
  shown = view(share_for([]), measles_vial, 28)
  expect shown.explanation == "It has no sessions planned for these days."
  expect shown.before.days is none and shown.after.days is none
}

test "a share that's short says by how much, and gives every reason" {
  share = ShareRecord {
    ..share_for([4, 4, 4]),
    usable_before: 1,
    usable_after: 2,
    sent: Goods { vials: 1 },
    limited_by: [:cold_space, :depot_diluents],
  }

  shown = view(share, measles_vial, 28)
  expect shown.before.days == 9 and shown.after.days == 18
  expect shown.explanation
    == [
      "It needs 3 vials to give 12 doses in 3 sessions.",
      "18 doses will be left in opened vials.",
      "It has 1 usable vial in stock or on the way, and gets 1 vial.",
      "It's still 1 vial short.",
      "Its refrigerator has no room for another vial.",
      "The depot has no mixing liquid left.",
    ].join(" ")
}

test "a share says how past sessions changed it, and when it's only supplies" {
  half = PastSession {
    day: 0,
    planned_doses: 100,
    vials_opened: 6,
    doses_given: 50,
    ran_out: false,
  }

  share = ShareRecord {
    ..share_for([100], [half, half, half]),
    usable_after: 6,
    sent: Goods { syringes: 60 },
  }

  expect explain(share)
    == [
      "It needs 6 vials to give 50 doses in 1 session.",
      "It planned 100 doses, but its turnout is 50%.",
      "It's allowed 20% more vials for other losses.",
      "It has 0 usable vials in stock or on the way, and gets 0 vials.",
      "It gets the supplies for 6 vials that it couldn't use.",
      "Its need is met.",
    ].join(" ")
}

test "each reason has its own sentence" {
  (limit, sentence) = each(
    (Limit.cold_space, "Its refrigerator has no room for another vial."),
    (Limit.depot_vials, "The depot has no vials left."),
    (Limit.depot_syringes, "The depot has too few syringes for another vial."),
    (Limit.depot_diluents, "The depot has no mixing liquid left."),
    (Limit.depot_mixing_syringes, "The depot has no mixing syringes left."),
  )
  expect explain(ShareRecord { ..share_for([4]), limited_by: [limit] })
    .ends_with("short. {sentence}")
}

test "both counts are given, even if the clinic is short or has no plans" {
  doubts =
    "It has 1 unreported session and 2 overdue deliveries, so it may have less than the books show."
  for share in [share_for([]), ShareRecord { ..share_for([4]), limited_by: [:depot_vials] }] {
    doubted = ShareRecord { ..share, unreported_sessions: 1, overdue_deliveries: 2 }
    expect explain(doubted) == "{explain(share)} {doubts}"
  }
}
