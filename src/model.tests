// Sends random requests to the server, and to a plain model that only lists what has happened. The
// model keeps no totals, and works each figure out from NOTES.md when it's asked for.
//
// This is what checks the statements that read and write the books. The estimate and the division
// are proved, so the model calls those two, on its own figures.
import json
import keys
import random
import server/scenarios { move_clock }
import ./goods { Goods, OpenDays, Vial }
import ./need { PastSession, PlannedSession, SessionSize }
import ./open_vials { OpenVial }
import ./scenes {
  Site, add_site, add_vaccine, date_of, enter, manager, stock_at, test_keys, with_server,
}
import ./sharing

with scenarios
with Keys, keys.KeyChecks = test_keys()

// ## The model

// Vials, syringes, diluents and mixing syringes. A loss is negative.
type Counts = [Int; 4]

fn total(parts: [Counts]) -> Counts {
  var sum = [0; 4]
  for item in 0..4 { sum[item] = parts.sum(part => part[item]) }
  sum
}

fn negated(counts: Counts) -> Counts { [-counts[0], -counts[1], -counts[2], -counts[3]] }
fn is_possible(counts: Counts) -> Bool { counts.all(count => count >= 0) }

fn goods_of(counts: Counts) -> Goods {
  Goods { vials: counts[0], syringes: counts[1], diluents: counts[2], mixing_syringes: counts[3] }
}

// One store's stock of one vaccine, by their ids. The depot is store 0.
data Shelf { store: Int, vaccine: Int }

data Entry { shelf: Shelf, counts: Counts }

// Day 0 is the day that the scene begins on.
data Plan { shelf: Shelf, day: Int, doses: SessionSize }

data Report {
  shelf: Shelf,
  day: Int,
  opened: Int,
  given: Int,
  kept: Int,
  ran_out: Bool,
  ended_on: Int? = none,  // the last day of the vial that it opened, once that day is over
}

type Status = on_the_way | received | canceled
data Delivery { shelf: Shelf, counts: Counts, status: Status, allocated_on: Int }

data Model {
  sites: List<Site>,
  cold_spaces: List<Int>,
  vials: List<Vial>,
  changes_keeping: Bool,
  today: Int = 0,
  entries: List<Entry> = [],
  plans: List<Plan> = [],
  reports: List<Report> = [],
  deliveries: List<Delivery> = [],
}

fn Model.vial(self, shelf: Shelf) -> Vial { @vials[shelf.vaccine - 1] }

fn Model.taken_by(self, shelf: Shelf, opened: Int, given: Int) -> Counts {
  mixed = if @vial(shelf).needs_mixing { opened } else { 0 }
  [opened, if @vial(shelf).is_injected { given } else { 0 }, mixed, mixed]
}

// Returns what's left after every dose in this many vials has been given.
fn Model.after_using(self, shelf: Shelf, counts: Counts, vials: Int) -> Counts {
  total([counts, negated(@taken_by(shelf, vials, vials * @vial(shelf).doses_per_vial))])
}

fn Model.used(self, shelf: Shelf) -> Counts {
  reports = @reports.filter(report => report.shelf == shelf)
  total(reports.map(report => @taken_by(shelf, report.opened, report.given)))
}

fn Model.stock(self, shelf: Shelf) -> Counts {
  var parts = @entries.filter(entry => entry.shelf == shelf).map(entry => entry.counts)
  parts.push(negated(@used(shelf)))
  for sent in @deliveries {
    if shelf == (Shelf { ..sent.shelf, store: 0 }) and sent.status != :canceled {
      parts.push(negated(sent.counts))
    }
  }

  total(parts)
}

fn Model.promised(self, shelf: Shelf) -> Counts {
  coming = @deliveries.filter(sent => sent.shelf == shelf and sent.status == :on_the_way)
  total([@stock(shelf), total(coming.map(sent => sent.counts))])
}

fn Model.report_on(self, shelf: Shelf, day: Int) -> Report? {
  @reports.first_where(report => report.shelf == shelf and report.day == day)
}

// What a session on this day starts with: the doses that the report before it kept, if the vial
// that was opened last is still in date.
fn Model.open_before(self, shelf: Shelf, day: Int) -> OpenVial {
  @open_on(shelf, day, @reports.filter(report => report.shelf == shelf and report.day < day))
}

fn Model.open_vial(self, shelf: Shelf) -> OpenVial {
  @open_on(shelf, @today, @reports.filter(report => report.shelf == shelf))
}

fn Model.open_on(self, shelf: Shelf, day: Int, reports: [Report]) -> OpenVial {
  keeps = @vial(shelf).keeps_open_days
  openings = reports.filter(report => report.opened > 0)
  newest = openings.max_by(report => report.day) else return OpenVial {}
  if newest.ended_on is some(ended) and day > ended { return OpenVial {} }

  use_by = newest.day + keeps
  doses = reports.max_by(report => report.day)?.kept else 0
  if keeps > 0 and doses > 0 and day <= use_by { OpenVial { doses, use_by } } else { OpenVial {} }
}

// The doses that the session had, and didn't give.
fn Model.not_given(self, report: Report) -> Int {
  @open_before(report.shelf, report.day).doses
    + report.opened * @vial(report.shelf).doses_per_vial
    - report.given
}

fn Model.could_be_true(self, report: Report) -> Bool {
  report.kept < @vial(report.shelf).doses_per_vial and report.kept <= @not_given(report)
}

// The day on which the last vial before this session was opened, and the doses that were kept in
// it.
fn vial_before(session: Report, reports: [Report]) -> (Int?, Int) {
  earlier = reports.filter(report => report.shelf == session.shelf and report.day < session.day)
  openings = earlier.filter(report => report.opened > 0).map(report => report.day)
  (openings.max(), earlier.max_by(report => report.day)?.kept else 0)
}

// A report that still has the vial that it had `before` only needs enough doses in it.
fn Model.is_consistent(self, before: [Report]) -> Bool {
  @reports.all(report => {
    (opened_on, doses) = vial_before(report, @reports)
    at_hand = doses + report.opened * @vial(report.shelf).doses_per_vial
    @could_be_true(report)
      or (opened_on == vial_before(report, before).0 and report.given + report.kept <= at_hand)
  })
}

fn Model.estimate(self, shelf: Shelf, cover_days: Int) -> need.Need {
  plans = @plans.filter(plan => plan.shelf == shelf).sorted_by(plan => plan.day)
  to_come = plans.filter(plan => {
    @today <= plan.day < @today + cover_days and @report_on(shelf, plan.day) is none
  })

  recent = @reports.filter(report => report.shelf == shelf and @today - report.day <= 90)
  past = recent.sorted_by(report => report.day).map(report => PastSession {
    day: report.day,
    planned_doses: plans.first_where(plan => plan.day == report.day)?.doses,
    vials_opened: report.opened,
    doses_given: report.given,
    ran_out: report.ran_out,
  })

  planned = to_come.map(plan => PlannedSession { day: plan.day, doses: plan.doses })
  need.estimate(planned, past, @vial(shelf), @open_vial(shelf))
}

fn Model.unreported_sessions(self, shelf: Shelf) -> Int {
  @plans.count(plan => {
    plan.shelf == shelf and 1 <= @today - plan.day <= 90 and @report_on(shelf, plan.day) is none
  })
}

fn Model.days_of_supply(self, shelf: Shelf, held: Goods, cover_days: Int) -> Int? {
  (vial, open, needed) = (@vial(shelf), @open_vial(shelf), @estimate(shelf, cover_days))
  if needed.planned_sessions == 0 { return none }
  if vial.is_injected and held.syringes < open.doses { return 0 }

  doses = vial.usable(held, open.doses) * vial.doses_per_vial + needed.open_doses_used
  cover_days * doses / (needed.vials_needed * vial.doses_per_vial + needed.open_doses_used)
}

// It's negative if the refrigerator would be overfull.
fn Model.room_cm3(self, store: Int) -> Int {
  var free = @cold_spaces[store - 1]
  for at, vial in @vials {
    shelf = Shelf { store, vaccine: at + 1 }
    free -= @promised(shelf)[0] * vial.vial_cm3
    if @open_vial(shelf).doses > 0 { free -= vial.vial_cm3 }
  }

  free
}

// Returns what's left after every dose in these goods and in the clinic's open vial has been given.
fn Model.after_using_all(self, shelf: Shelf, counts: Counts) -> Counts {
  open = @taken_by(shelf, 0, @open_vial(shelf).doses)
  total([@after_using(shelf, counts, counts[0]), negated(open)])
}

fn Model.is_overdue(self, sent: Delivery) -> Bool {
  sent.status == :on_the_way and @today - sent.allocated_on > 14
}

fn Model.warnings(self, sent: Delivery) -> List<Text> {
  var warnings = List<Text>()
  if sent.status == :on_the_way and sent.counts[0] > 0 {
    promised = @promised(sent.shelf)
    if @room_cm3(sent.shelf.store) < 0 { warnings.push("cold_space") }
    if not is_possible(@after_using_all(sent.shelf, promised)) { warnings.push("supplies") }
  }

  if @is_overdue(sent) { warnings.push("overdue") }
  warnings
}

// ## Requests
// Each says whether the server has to accept it, so one that's wrongly refused is caught too.

fn Model.path(self, store: Int) -> Text {
  if store == 0 { "/depot" } else { @sites[store - 1].path }
}

fn Model.enter(edit self, shelf: Shelf, kind: Str, counts: Counts) {
  entry = Entry { shelf, counts: if kind == "lost" { negated(counts) } else { counts } }
  is_in_stock = is_possible(total([@stock(shelf), entry.counts]))
  status = if counts == [0; 4] { 400 } else if is_in_stock { 201 } else { 409 }
  reply = enter(manager(), @path(shelf.store), shelf.vaccine, kind, goods_of(counts))
  expect reply.status() == status
  if status == 201 { @entries.push(entry) }
}

// Leaves the clinic this much room beside its vials, so that exact fits are tried.
fn Model.set_room(edit self, store: Int, room_cm3: Int) {
  space = max(@cold_spaces[store - 1] - @room_cm3(store) + room_cm3, 0)
  body = json.object().put("cold_space_cm3", space)
  expect manager().patch(@path(store), body.finish()).status() == 200
  @cold_spaces[store - 1] = space
}

fn Model.set_keeps(edit self, vaccine: Int, days: OpenDays) {
  is_allowed = days == 0 or not @vials[vaccine - 1].needs_mixing
  body = json.object().put("keeps_open_days", days).finish()
  expect manager().patch("/vaccines/{vaccine}", body).status() == if is_allowed { 200 } else { 400 }
  if is_allowed { @vials[vaccine - 1].keeps_open_days = days }
  for site in @sites { @check_open_vial(Shelf { store: site.id, vaccine }) }
}

// With no doses, it drops the plan.
fn Model.plan(edit self, shelf: Shelf, day: Int, doses: Int) {
  site = @sites[shelf.store - 1]
  reply = if doses == 0 {
    site.drop_plan(shelf.vaccine, day)
  } else {
    site.plan(shelf.vaccine, day, doses)
  }

  if day < @today or @report_on(shelf, day) is not none {
    expect reply.status() == 409
    return
  }

  earlier = @plans.find_where(plan => plan.shelf == shelf and plan.day == day)
  expect reply.status() == if doses > 0 { 200 } else if earlier is none { 404 } else { 204 }
  if earlier is some(at) { _ = @plans.remove(at) }
  if doses > 0 { @plans.push(Plan { shelf, day, doses }) }
}

fn Model.path_of(self, report: Report) -> Text {
  "{@path(report.shelf.store)}/reports/{report.shelf.vaccine}/{date_of(report.day)}"
}

fn Model.report(edit self, new: Report) {
  (shelf, site) = (new.shelf, @sites[new.shelf.store - 1])
  var body = json.object().put("vials_opened", new.opened).put("doses_given", new.given)
  if @vial(shelf).keeps_open_days > 0 { body = body.put("doses_kept", new.kept) }
  reply = site.nurse.put(@path_of(new), body.put("ran_out", new.ran_out).finish())
  if not @could_be_true(new) {
    expect reply.status() == 400
    return
  }

  last_day = new.day + @vial(shelf).keeps_open_days
  var ended_on: Int? = if last_day < @today { last_day } else { none }
  if @report_on(shelf, new.day) is some(stored) and stored.opened > 0 and stored.kept > 0 {
    ended_on = stored.ended_on
  }

  before = @reports
  @reports.retain(report => report.shelf != shelf or report.day != new.day)
  @reports.push(Report { ..new, ended_on })

  is_consistent = @is_consistent(before)
  is_allowed = is_consistent and is_possible(@stock(shelf))
  expect reply.status() == if is_allowed { 200 } else { 409 }
  if is_allowed { return }

  expect reply.text_at("code") == if is_consistent { "not_in_stock" } else { "later_report" }
  @reports = before
}

fn Model.report_without_ran_out(self, new: Report) {
  body = json.object().put("vials_opened", new.opened).put("doses_given", new.given)
  expect manager().put(@path_of(new), body.finish()).status() == 400
}

fn Model.withdraw(edit self, at: Size) {
  before = @reports
  report = @reports.remove(at)
  reply = manager().delete(@path_of(report))
  if @is_consistent(before) {
    expect reply.status() == 204
  } else {
    expect reply.status() == 409 and reply.text_at("code") == "later_report"
    @reports.insert(at, report)
  }
}

// The receipt has no number for the items that are `left_out`.
fn Model.receive(edit self, at: Size, missing: Counts, left_out: [Int]) {
  sent = @deliveries[at]
  var arrived = sent.counts
  for item in 0..4 { arrived[item] = max(arrived[item] - missing[item], 0) }

  var numbers = json.object()
  for item, name in ["vials", "syringes", "diluents", "mixing_syringes"] {
    if not left_out.has(item) { numbers = numbers.put(name, arrived[item]) }
  }

  body = json.object().object("goods", numbers).finish()
  reply = @sites[sent.shelf.store - 1].receive(at + 1, body)
  is_complete = left_out.all(item => sent.counts[item] == 0)
  status = if sent.status != :on_the_way { 409 } else if is_complete { 201 } else { 400 }
  expect reply.status() == status
  if status != 201 { return }

  @deliveries[at].status = :received
  @entries.push(Entry { shelf: sent.shelf, counts: arrived })
}

fn Model.cancel(edit self, at: Size) {
  sent = @deliveries[at]
  later = @deliveries[at + 1..].filter(other => other.shelf == sent.shelf and other.counts[0] > 0)
  kept = total([@promised(sent.shelf), negated(sent.counts)])
  is_needed = [1, 2, 3].any(item => {
    @after_using_all(sent.shelf, kept)[item] < 0
      and @after_using(sent.shelf, sent.counts, sent.counts[0])[item] > 0
  })

  is_allowed = sent.status == :on_the_way
    and not later.any(
      other => other.status == :on_the_way or (other.status == :received and is_needed)
    )
  expect manager().post("/deliveries/{at + 1}/cancel", "").status()
    == if is_allowed { 200 } else { 409 }
  if is_allowed { @deliveries[at].status = :canceled }
}

fn Model.allocate(edit self, vaccine: Int, cover_days: Int) {
  shelves = @sites.map(site => Shelf { store: site.id, vaccine })
  candidates = shelves.map(shelf => sharing.Candidate {
    need: @estimate(shelf, cover_days).vials_needed,
    held: goods_of(@promised(shelf)),
    open_doses: @open_vial(shelf).doses,
    open_doses_used: @estimate(shelf, cover_days).open_doses_used,
    free_cm3: max(@room_cm3(shelf.store), 0),
  })

  vial = @vials[vaccine - 1]
  division = sharing.divide(vial, goods_of(@stock(Shelf { store: 0, vaccine })), candidates)
  body = json.object().put("vaccine_id", vaccine).put("cover_days", cover_days)
  made = manager().post("/allocations", body.finish())
  expect made.json_at("left_at_depot") == json.encode(division.left)
  expect manager().get("/allocations/{made.int_at("id")}").body == made.body

  for at, share in division.shares {
    expect made.json_at("shares.{at}.need") == json.encode(@estimate(shelves[at], cover_days))
    expect made.int_at("shares.{at}.free_cm3") == share.candidate.free_cm3
    expect made.int_at("shares.{at}.after.usable_vials") == share.usable
    for (when, counts) in [
      ("before", share.candidate.held),
      ("after", share.candidate.held.plus(share.sent)),
    ] {
      expect json.parse(made.json_at("shares.{at}.{when}")).at("days").opt_int()
        == @days_of_supply(shelves[at], counts, cover_days)
    }

    expect made.json_at("shares.{at}.send") == json.encode(share.sent)
    expect made.json_at("shares.{at}.limited_by") == json.encode(share.limits(vial, division.left))
    @check_doubts(shelves[at], made.json_at("shares.{at}"))

    sent = share.sent
    counts: Counts = [sent.vials, sent.syringes, sent.diluents, sent.mixing_syringes]
    if counts != [0; 4] {
      delivery = Delivery { shelf: shelves[at], counts, status: :on_the_way, allocated_on: @today }
      @deliveries.push(delivery)
      expect @warnings(delivery).is_empty()
    }
  }
}

// A need is only said to be met if nothing limited the share, and its books aren't in doubt.
fn Model.check_doubts(self, shelf: Shelf, share_json: Str) {
  share = json.parse(share_json)
  words = share.at("explanation").text()
  unreported = @unreported_sessions(shelf)
  overdue = @deliveries.count(sent => sent.shelf == shelf and @is_overdue(sent))
  is_in_doubt = unreported > 0 or overdue > 0
  is_covered =
    share.at("need").at("planned_sessions").int() > 0 and share.at("limited_by").json() == "[]"
  expect words.contains("Its need is met") == (is_covered and not is_in_doubt)
  expect words.contains("may have less than the books show") == is_in_doubt

  expect share.at("unreported_sessions").int() == unreported
  expect words.contains(" {unreported} unreported session") == (unreported > 0)
  expect share.at("overdue_deliveries").int() == overdue
  expect words.contains(" {overdue} overdue deliver") == (overdue > 0)
}

// ## Random runs

fn some_goods(edit rng: random.Rng, most: Int) -> Counts {
  [rng.below(most + 1), rng.below(3 * most + 1), rng.below(most + 1), rng.below(most + 1)]
}

// Sessions gather at the first clinic and the first vaccine, so that they have a history.
fn favor_first(edit rng: random.Rng, count: Int) -> Int { min(rng.below(count), rng.below(count)) }

// If the vaccine keeps, this mostly puts back all that's left, and sometimes a dose more or less.
fn Model.some_report(self, edit rng: random.Rng, take drawn: Report) -> Report {
  vial = @vial(drawn.shelf)
  if vial.keeps_open_days == 0 { return drawn }

  var report = drawn
  carried = @open_before(report.shelf, report.day).doses
  if carried > 0 and rng.below(2) == 0 { report = Report { ..report, opened: 0, given: 0 } }
  report.given += rng.below(carried + 1)
  most = min(@not_given(report), vial.doses_per_vial - 1)
  report.kept = max(most + [-1, 0, 0, 0, 0, 1][rng.below(6)], 0)
  report
}

fn Model.maybe_set_keeps(edit self, edit rng: random.Rng) {
  if not @changes_keeping or rng.below(8) > 0 { return }
  @set_keeps(1 + favor_first(edit rng, @vials.size), [0, 1, 2, 4, 28][rng.below(5)])
}

fn Model.act(edit self, edit rng: random.Rng) {
  @maybe_set_keeps(edit rng)
  shelf = Shelf { store: 1 + favor_first(edit rng, 3), vaccine: 1 + favor_first(edit rng, 2) }
  depot = Shelf { ..shelf, store: 0 }
  recent = Size.of(@deliveries.size - 1 - rng.below(6))
  opened = rng.below(3)
  given = rng.below(opened * @vial(shelf).doses_per_vial + 1)
  report = Report { shelf, day: @today, opened, given, kept: 0, ran_out: rng.below(4) == 0 }

  match rng.below(26) {
    0..=1 => @enter(depot, "received", some_goods(edit rng, 12))
    2..=3 => @enter(shelf, "received", some_goods(edit rng, 4))
    4 => @enter(if rng.below(4) == 0 { depot } else { shelf }, "lost", some_goods(edit rng, 2))
    5..=8 => @plan(shelf, @today + rng.below(6) - 1, rng.below(10))
    9..=10 => {
      @plan(shelf, @today, 1 + rng.below(6))
      @report(@some_report(edit rng, report))
    }
    11..=12 => {
      late = Report { ..report, day: @today - rng.below(4) }
      @report(@some_report(edit rng, late))
    }
    13 => if not @reports.is_empty() { @withdraw(rng.below(@reports.size)) }
    14..=15 => if recent is some(at) {
      left_out = List.filled_by(favor_first(edit rng, 3), _ => Int(rng.below(4)))
      @receive(at, some_goods(edit rng, opened / 2), left_out)
    }
    16..=17 => if recent is some(at) { @cancel(at) }
    18..=21 => @allocate(shelf.vaccine, 1 + rng.below(5))
    22 => @report_without_ran_out(Report { ..report, day: @today - rng.below(4) })
    23 => @set_room(shelf.store, [-1, 0, 15, 40][rng.below(4)])
    else => @skip(1)
  }

  for checked in [shelf, depot] {
    expect stock_at(@path(checked.store), checked.vaccine) == goods_of(@stock(checked))
  }

  // Whatever has happened since, each report shows what its clinic last said.
  listed = json.parse(manager().get("{@path(shelf.store)}/reports").body)
  shown = listed.at("items").items().filter(item => item.at("vaccine_id").int() == shelf.vaccine)
  expected = @reports.filter(other => other.shelf == shelf).sorted_by(other => -other.day)
  expect shown.map(item => item.at("ran_out").bool()) == expected.map(other => other.ran_out)
  expect shown.map(item => item.at("doses_kept").int()) == expected.map(other => other.kept)
  @check_open_vial(shelf)

  own = @deliveries.filter(sent => sent.shelf.store == shelf.store)
  @check_warnings("/deliveries", @deliveries)
  @check_warnings("{@path(shelf.store)}/deliveries", own)

  // What's on its way counts, even if the page leaves it out.
  @check_warnings("/deliveries?limit=1", @deliveries.last_items(1))
}

fn Model.check_open_vial(self, shelf: Shelf) {
  open = @open_vial(shelf)
  expect @sites[shelf.store - 1].open_vial(shelf.vaccine)
    == if open.doses > 0 { some((Int(open.doses), date_of(open.use_by))) } else { none }
}

fn Model.check_warnings(self, path: Str, expected: [Delivery]) {
  listed = json.parse(manager().get(path).body)
  shown = listed.at("items").items().map(item => item.at("warnings").decode<List<Text>>())
  expect shown.reversed() == expected.map(sent => @warnings(sent))
  days = listed.at("items").items().map(item => item.at("allocated_on").decode<Text>())
  expect days.reversed() == expected.map(sent => date_of(sent.allocated_on))
}

fn Model.skip(edit self, days: Int) {
  for at in 0..@reports.size {
    last_day = max(@reports[at].day + @vial(@reports[at].shelf).keeps_open_days, @today)
    if @reports[at].ended_on is none and last_day < @today + days {
      @reports[at].ended_on = last_day
    }
  }

  move_clock(24h * days)
  @today += days
}

// Each run takes about a second. In the first 48 no vaccine keeps, and in the last 48 a manager
// changes how long they do.
type Seed = u8 where it < 144

test "the books and every allocation are those of the plain model" (seed: Seed) {
  set_time_limit(5m)
  with_server(() => {
    var rng = random.new(seed)
    cold_spaces = List.filled_by(3, _ => Int(10 + rng.below(60)))
    var vials = List.filled_by(2, at => Vial {
      doses_per_vial: 2 + at,
      vial_cm3: 3 - at,
      is_injected: rng.below(4) > 0,
      needs_mixing: rng.below(4) > 0,
    })

    if seed >= 48 {
      for at in 0..=rng.below(2) {
        keeps_open_days = [1, 2, 3, 28][rng.below(4)]
        vials[at] = Vial { ..vials[at], doses_per_vial: 5, needs_mixing: false, keeps_open_days }
      }
    }

    for at, vial in vials { _ = add_vaccine("Vaccine {at + 1}", vial) }
    sites = List.filled_by(3, at => add_site("Clinic {at + 1}", cold_spaces[at]))
    var model = Model { sites, cold_spaces, vials, changes_keeping: seed >= 96 }

    // In half of the runs it's just after midnight in Rwanda, and still the day before in UTC.
    if seed % 2 == 1 {
      move_clock(13h)
      model.today = 1
    }

    for _ in 0..120 { model.act(edit rng) }

    // The first deliveries now become overdue.
    model.skip(10)
    for _ in 0..40 { model.act(edit rng) }

    // The first sessions now pass out of the 90 days that count.
    model.skip(90 - model.today)
    for _ in 0..80 { model.act(edit rng) }
  })
}

// The runs above have too few reports to build long chains of them.
test "open vials are those of the plain model, in whatever order reports come and go" (seed: Seed) {
  set_time_limit(5m)
  with_server(() => {
    var rng = random.new(seed)
    vial = Vial {
      doses_per_vial: 20,
      vial_cm3: 1,
      is_injected: false,
      needs_mixing: false,
      keeps_open_days: 1 + seed % 4,
    }

    (site, vaccine) = (add_site("Kinigi"), add_vaccine("Polio", vial))
    shelf = Shelf { store: site.id, vaccine }
    var model = Model {
      sites: [site],
      cold_spaces: [100_000],
      vials: [vial],
      changes_keeping: seed >= 96,
    }

    model.enter(shelf, "received", [100, 0, 0, 0])
    for _ in 0..100 {
      model.maybe_set_keeps(edit rng)
      (day, opened) = (model.today - rng.below(8), rng.below(2))
      report = Report { shelf, day, opened, given: opened, kept: 0, ran_out: false }
      match rng.below(16) {
        0 => model.skip(1)
        1..=4 => if not model.reports.is_empty() { model.withdraw(rng.below(model.reports.size)) }
        else => model.report(model.some_report(edit rng, report))
      }

      model.check_open_vial(shelf)
    }
  })
}
