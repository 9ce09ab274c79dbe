// Plays generated runs against the real server and against the model in plain_model.tests. Each
// request has to be accepted or refused as the model says, and then every figure has to agree.
import calls { Edit, ExportCall, Seen }
import extra/data_table { Query }
import server/scenarios { TestClient, kill, start, wait }
import ../share/pipe { Half, Standing, Work }
import ../share/status { Status }
import ./contractors
import ./helpers {
  Crew, add_home, form_for, hired, line_in_report, lines_in, ordering, returning, row_of, saw,
  signed_in,
}
import ./home_record
import ./homes { Place }
import ./imports
import ./inventory
import ./lines { Fields, Version }
import ./main { play }
import ./orders { Reason }
import ./our_orders
import ./overview
import ./plain_model { Firm, HalfLeft, House, Model, ModelLine, ModelOrder, OrderStatus, Visit }
import ./reports
import ./review
import ./warnings { Earlier, Warning }
import ./work_left

with scenarios

type Pick = Int where 0 <= it <= 5  // counts back from the newest line
type Sheet = List<Visit> where it.size <= 3
type Halves = List<(House, Half)> where 1 <= it.size <= 3
type DaysAhead = Int where -1 <= it <= 1
type Fate = draft | waiting | accepted | accepted_and_returned

table Move  | leads_to: Status? {
  hand_in   | :waiting
  withdraw  | :withdrawn
  delete    | none
  accept    | :accepted
  send_back | :returned
}

type Step =
  | report(Firm, Visit, Fate)
  | finish(Firm, Visit)  // the same as an accepted report, so that most runs have some
  | import_sheet(Firm, Sheet)
  | import_again(Firm, Pick)  // all that a line has ever said, whoever's it is
  | correct(Pick, Visit)
  | move(Pick, Move)
  | hand_in_all(Firm)
  | accept_all(Firm)
  | remove_or_add(House)
  | order(Firm, Halves, DaysAhead)
  | order_all(Firm)
  | cancel(Pick)  // These count back from the newest order.
  | reopen(Pick)
  | cancel_and_reopen(Pick)  // so that most runs have some
  | next_day
  | restart

type Steps = List<Step> where it.size <= 30

// `home_ids` keeps a removed home's id, so that requests go on naming it.
data Run { admin: TestClient, crews: List<Crew>, home_ids: List<Text>, model: Model }

fn new_run() -> Run {
  admin = signed_in("admin")
  Run {
    crews: Firm.all.map(firm => hired(firm.label, firm.name)),
    home_ids: House.all.map(house => add_home(admin, house.address, house.neighborhood)),
    model: Model {},
    admin,
  }
}

// ## Requests

fn Run.crew(self, firm: Firm) -> Crew { @crews[Int(firm)] }

fn work_of(visit: Visit) -> Work {
  Work { ..saw(visit.half, visit.material, visit.day.date), is_replaced: visit.is_replaced }
}

fn Run.form(self, visit: Visit) -> Fields { form_for(@home_ids[Int(visit.house)], work_of(visit)) }

// This comes from the model, so the server refuses it if its own line differs in any way.
fn Run.version(self, line: ModelLine) -> Version {
  Version { id: line.id, status: line.status, steps: line.history.size, fields: @form(line.visit) }
}

fn send<T: Owned>(client: TestClient, call: ExportCall<T>, is_allowed: Bool) -> T? {
  if is_allowed { return client.send(call) }
  expect client.post_call(call).status() is 400 | 403 | 404
  none
}

fn Run.take_step(edit self, step: Step) {
  match step {
    :report(firm, visit, fate) => @report(firm, visit, fate)
    :finish(firm, visit) => @report(firm, visit, :accepted)
    :import_sheet(firm, visits) => @import_sheet(firm, visits)
    :import_again(firm, pick) => if @picked(pick) is some(i) {
      @import_sheet(firm, @model.lines[i].history + [@model.lines[i].visit])
    }
    :correct(pick, visit) => if @picked(pick) is some(i) { @correct(i, visit) }
    :move(pick, move) => if @picked(pick) is some(i) { @move([i], move) }
    :hand_in_all(firm) => @move(@model.places_of(firm, :draft), :hand_in)
    :accept_all(firm) => @move(@model.places_of(firm, :waiting), :accept)
    :remove_or_add(house) => @remove_or_add(house)
    :order(firm, halves, ahead) => @order(firm, halves, @model.today + ahead)
    :order_all(firm) => @order(
      firm,
      House.all.flat_map(
        house => Half.all.filter(half => @model.may_order(house, half)).map(half => (house, half))
      ),
      @model.today,
    )
    :cancel(pick) => if @picked_order(pick) is some(i) { @cancel(i) }
    :reopen(pick) => if @picked_order(pick) is some(i) { @reopen(i) }
    :cancel_and_reopen(pick) => if @picked_order(pick) is some(i) {
      @cancel(i)
      @reopen(i)
    }
    :next_day => {
      wait(24h)
      @model.today += 1
    }
    :restart => {
      kill()
      start([])
    }
  }
}

fn Run.picked(self, pick: Pick) -> Int? {
  size = @model.lines.size
  if size == 0 { none } else { size - 1 - pick % size }
}

fn Run.report(edit self, firm: Firm, visit: Visit, fate: Fate) {
  writing = Server.lines.write(visit.house.other_spelling, @form(visit))
  id = send(@crew(firm).client, writing, @model.may_say(firm, visit)) else return
  @model.lines.push(ModelLine { id, firm, visit })
  for move in [Move.hand_in, :accept, :send_back][..Int(fate)] {
    @move([@model.lines.size - 1], move)
  }
}

fn Run.import_sheet(edit self, firm: Firm, visits: [Visit]) {
  rows = visits.map(
    it => "{it.house.other_spelling},{it.half.name},{it.material.name},{it.is_replaced},{it.day.date}"
  )
  crew = @crew(firm)
  importing = Server.imports.drafts("Address,Half,Material,Replaced,Day\n{rows.join("\n")}")
  outcome = send(crew.client, importing, not visits.is_empty()) else return
  unlisted = visits.count(visit => @model.removed.has(visit.house))
  var added = 0
  for visit in visits {
    if unlisted > 0 or not @model.may_say(firm, visit) or @model.has_handed_in(firm, visit) {
      continue
    }

    fields = @form(visit)
    shown = lines_in(crew, fields.day.year_month())
    draft = shown.first_where(it => it.version.status is :draft and it.version.fields == fields)
      else panic("it wasn't imported")
    @model.lines.push(ModelLine { id: draft.version.id, firm, visit })
    added += 1
  }

  skipped = if unlisted > 0 { 0 } else { visits.size - added }
  expect (outcome.added, outcome.skipped, outcome.problems.size) == (added, skipped, unlisted)
}

fn Run.correct(edit self, i: Int, visit: Visit) {
  line = copy @model.lines[i]
  is_allowed = line.status is :draft | :waiting | :returned
    and (visit == line.visit or @model.may_say(line.firm, visit))
  correcting = Server.lines.correct(
    Seen.of(@version(line)),
    visit.house.address,
    Edit.of(@form(line.visit), @form(visit)),
  )
  if send(@crew(line.firm).client, correcting, is_allowed) is none { return }
  @model.lines[i].visit = visit
  if line.status is :returned or (line.status is :waiting and visit != line.visit) {
    @model.lines[i].move_to(:waiting)
  }
}

// `places` are one firm's lines. Only handing in and accepting take more than one.
fn Run.move(edit self, places: [Int], move: Move) {
  lines = places.map(i => @model.lines[i])
  first = lines.first() else return
  (crew, seen) = (@crew(first.firm), lines.map(line => @version(line)))
  is_allowed = match move {
    :hand_in | :delete => first.status is :draft
    :withdraw => first.status is :waiting | :returned
    :accept => first.status is :waiting
      and @model.may_credit(lines)
      and (lines.size == 1 or @warnings(crew, seen).is_empty())
    :send_back => first.status is :waiting | :accepted
  }

  call = match move {
    :hand_in => Server.lines.hand_in(Seen.of(seen))
    :delete => Server.lines.delete(Seen.of(seen[0]))
    :withdraw => Server.lines.withdraw(Seen.of(seen[0]))
    :send_back => returning(seen[0], "No.", @model.clearing(first))
    :accept => Server.review.accept(Seen.of(seen), @warnings(crew, seen))
  }

  if move is :send_back and @model.clearing(first) is not none {
    expect @admin.post_call(returning(seen[0], "No.")).status() == 400
  }

  client = if move is :accept | :send_back { @admin } else { crew.client }
  warnings_before = if move is :hand_in { @warnings_beside(lines) } else { [] }
  if send(client, call, is_allowed) is none { return }
  if not warnings_before.is_empty() {
    warnings_after = @warnings_beside(lines)
    expect warnings_before.all(it => warnings_after.has(it))
  }

  for i in places {
    if move.leads_to is some(next) {
      @model.lines[i].move_to(next)
    } else {
      _ = @model.lines.remove(i)
    }
  }

  @model.mark_done()
}

fn Run.warnings(self, crew: Crew, seen: [Version]) -> List<Warning> {
  seen
    .filter(it => it.status is :waiting)
    .flat_map(it => line_in_report(@admin, crew, it.id, it.fields.day.year_month()).warnings)
}

// Gives each warning that an officer sees at these lines' homes, with the id of its line.
fn Run.warnings_beside(self, lines: [ModelLine]) -> List<(Text, Warning)> {
  House.all
    .filter(house => lines.any(line => line.visit.house == house))
    .flat_map(house => @admin.send(Server.home_record.get(@home_ids[Int(house)])).lines)
    .flat_map(shown => shown.warnings.map(it => (shown.version.id, it)))
}

fn Run.remove_or_add(edit self, house: House) {
  if @model.removed.has(house) {
    @home_ids[Int(house)] = add_home(@admin, house.address, house.neighborhood)
    @model.removed.retain(it => it != house)
    return
  }

  place = Place { address: house.address, neighborhood: house.neighborhood }
  removing = Server.homes.remove(@home_ids[Int(house)], Seen.of(place))
  is_free = not @model.names(house) and Half.all.all(half => @model.open_order(house, half) is none)
  if send(@admin, removing, is_free) is none { return }
  @model.removed.push(house)
  for edit order in @model.orders {
    if order.house == house { order.is_home_gone = true }
  }
}

fn day_of_march(day: Int) -> Text {
  if day == 0 { "2027-02-28" } else { "2027-03-{day.zero_pad(2)}" }
}

fn Run.order(edit self, firm: Firm, halves: [(House, Half)], due: Int) {
  picks = halves.map(((house, half)) => orders.Pick {
    home_id: @home_ids[Int(house)],
    address: house.address,
    half,
    condition: @model.condition(house, half),
  })

  is_allowed = due >= @model.today
    and halves.all(it => @model.may_order(it.0, it.1) and halves.count(other => other == it) == 1)
  if send(@admin, ordering(picks, @crew(firm), day_of_march(due)), is_allowed) is none { return }
  for i, (house, half) in halves {
    id = row_of(@admin, picks[i].home_id, half)?.order?.id else panic("it wasn't ordered")
    @model.orders.push(ModelOrder {
      id,
      firm,
      house,
      half,
      is_to_replace: picks[i].condition is :lead,
      due,
    })
  }
}

fn Run.picked_order(self, pick: Pick) -> Int? {
  size = @model.orders.size
  if size == 0 { none } else { size - 1 - pick % size }
}

fn Run.cancel(edit self, i: Int) {
  order = copy @model.orders[i]
  reason = Reason.of("Reason {order.steps.size}") else panic("that's a reason")
  seen = Seen.of(order.times_reopened())
  cancelling = Server.orders.cancel(@home_ids[Int(order.house)], order.half, order.id, seen, reason)
  if send(@admin, cancelling, order.status is :open) is none { return }
  @model.orders[i].status = :cancelled
  @model.orders[i].steps.push(reason)
}

// Every older screen tries first.
fn Run.reopen(edit self, i: Int) {
  order = copy @model.orders[i]
  for seen in 0..=order.times_reopened() {
    call = Server.orders.reopen(@home_ids[Int(order.house)], order.half, order.id, Seen.of(seen))
    is_allowed = seen == order.times_reopened() and @model.may_reopen(order)
    if send(@admin, call, is_allowed) is none { continue }
    @model.orders[i].status = :open
    @model.orders[i].steps.push("reopened")
  }
}

// ## Figures

fn Run.compare(self) {
  houses = @model.houses()
  for reader in [copy @admin, copy @crews[1].client] {
    rows = reader.send(Server.homes.list(Query {})).rows
    expect rows.map(row => row.standing) == houses.map(house => @model.standing(house))
    expect reader.send(Server.inventory.as_csv()).lines()[1..].join("\n")
      == houses.map(house => @model.sheet_row(house)).join("\n")

    shown = reader.send(Server.overview.get())
    expect shown.tally == @model.tally(houses)
    expect shown.halves_left == @model.halves_left(houses, Half.all)
    expect shown.pace == @model.pace()
    expect shown.trend.map(it => ("{it.month}", it.homes_left)) == @model.trend()
    expect shown.neighborhoods.sum(area => area.tally.homes) == houses.size
    for area in shown.neighborhoods {
      expect area.tally == @model.tally(houses.filter(house => house.neighborhood == area.name))
    }
  }

  listed = @admin.send(Server.contractors.list())
  for firm in Firm.all {
    (crew, lines) = (@crew(firm), @model.lines.filter(line => line.firm == firm))
    reports = crew.client.send(Server.reports.all(crew.id))
    expect reports.totals == plain_model.counts(lines)
    expect listed[Int(firm)].counts
      == plain_model.counts(lines.filter(it => it.status is not :draft))
    expect reports.months.size == Set.of(lines.map(line => line.visit.day.month())).size
    for row in reports.months {
      in_month = lines.filter(line => line.visit.day.month() == "{row.month}")
      report = crew.client.send(Server.reports.month(crew.id, row.month))
      expect row.counts == plain_model.counts(in_month) and report.counts == row.counts
      expect report.lines.map(it => it.version).sorted_by(it => it.id)
        == in_month.map(line => @version(line)).sorted_by(it => it.id)
      for shown in @admin.send(Server.reports.month(crew.id, row.month)).lines {
        line = in_month.first_where(it => it.id == shown.version.id) else panic("no such line")
        expect shown.would_clear == @model.clearing(line)
        expect shown.warnings.filter_map(ordered_firm).first() == @model.sent_instead(line)?.label
        expect shown.warnings.first_where(it => it is :corrected(_)) == @correction_warning(line)
      }

      expect report.lines.all(shown => shown.warnings.filter_map(ordered_firm).is_empty())
    }
  }

  for house in houses { @compare_history(house) }
  @compare_orders()
}

fn address_unless_at(house: House, visit: Visit) -> Text? {
  if visit.house == house { none } else { Text(visit.house.address) }
}

fn Run.correction_warning(self, line: ModelLine) -> Warning? {
  was = try line.corrected_from()
  :corrected(Earlier {
    home_id: @home_ids[Int(was.house)],
    work: work_of(was),
    elsewhere: address_unless_at(line.visit.house, was),
  })
}

fn Run.compare_history(self, house: House) {
  for reader in [none, some(Firm.acme), some(Firm.brook)] {
    client = if reader is some(firm) { @crew(firm).client } else { @admin }
    shown = client.send(Server.home_record.get(@home_ids[Int(house)])).events
      .map(it => (it.contractor, it.work, it.elsewhere))
    due = @model.steps_in_record(house, reader)
      .map(((firm, visit)) => (Text(firm.label), work_of(visit), address_unless_at(house, visit)))
    expect shown.size == due.size
    for step in due {
      expect shown.count(it => it == step) == due.count(it => it == step)
    }
  }
}

fn ordered_firm(warning: Warning) -> Text? {
  if warning is :ordered_from(firm, _) { firm } else { none }
}

fn Run.compare_orders(self) {
  left = @model.work_left()
  expect left == @admin.send(Server.work_left.list(Query {})).page.rows.map(row => HalfLeft {
    address: row.pick.address,
    half: row.pick.half,
    group: Int(row.group) + 1,
    days_since: row.days_since,
    is_waiting: row.has_waiting_line,
    is_returned: row.has_returned_line,
    order_id: row.order?.id,
  })

  expect @admin.send(Server.work_left.urgent()) == work_left.Urgent {
    partial_replacements: left.count(it => it.group == 1),
    overdue_orders: @model.orders.count(it => @model.is_overdue(it)),
  }

  for firm in Firm.all {
    theirs = @model.orders.filter(it => it.firm == firm)
    rows = @crew(firm).client.send(Server.our_orders.list(Query { page_size: 1000 })).rows
    open =
      theirs.filter(it => it.status is :open).sorted_by(it => (it.due, Int(it.house), Int(it.half)))
    expect rows.size == theirs.size
      and rows[..open.size].map(it => it.order.id) == open.map(it => it.id)
    for order in theirs {
      row = rows.first_where(it => it.order.id == order.id) else panic("it isn't shown")
      expect row.our_lines == @model.our_lines(order)
      shown = row.order
      status: OrderStatus = match shown.ending {
        none => :open
        some(:done(_)) => :done
        some(:cancelled(_, _, _)) => :cancelled
      }

      var steps: List<Text> = shown.reopenings.flat_map(it => [Text(it.reason), "reopened"])
      if shown.ending is some(:cancelled(_, _, reason)) { steps.push(reason) }
      expect steps == order.steps
      expect (shown.address, shown.half, shown.job is :replace)
        == (order.house.address, order.half, order.is_to_replace)
      expect (status, "{shown.due}", shown.is_overdue)
        == (order.status, day_of_march(order.due), @model.is_overdue(order))
    }
  }
}

test "the server agrees with a plain model" (steps: Steps) {
  set_time_limit(5m)
  play(() => {
    var run = new_run()
    for step in steps { run.take_step(step) }
    run.compare()
  })
}

// Generated runs are mostly short, so this one takes every kind of step, and compares after each.
test "the server and the plain model agree all through a year's work" {
  set_time_limit(2m)
  lead = Visit { house: :elm, half: :street, material: :lead, is_replaced: false, day: :long_ago }
  dug = Visit { ..lead, is_replaced: true, day: :december }
  steps: List<Step> = [
    :order(:brook, [(:elm, :street), (:fir, :private)], 0),
    :finish(:acme, lead),                                   // which gets that inspection done
    :order(:acme, [(:elm, :street), (:fir, :private)], 1),  // refused, since Brook has one of them
    :order(:brook, [(:elm, :street)], 1),
    :remove_or_add(:fir),  // refused, since it has an open order
    :next_day,
    :cancel_and_reopen(1),  // which leaves it overdue
    :cancel(1),
    :reopen(1),
    :cancel(1),
    :order(:acme, [(:fir, :private)], 0),
    :reopen(2),  // refused, since Acme now has that half
    :cancel(0),
    :reopen(3),  // refused, since it's done
    :report(:acme, dug, :waiting),
    :report(:brook, Visit { ..dug, day: :january }, :accepted),
    :accept_all(:acme),  // refused, since Brook has the credit
    :move(0, :send_back),
    :accept_all(:acme),
    :correct(0, Visit { ..dug, house: :oak, day: :february }),
    :correct(0, Visit { ..dug, half: :private, day: :february }),
    :import_again(:brook, 0),  // adds nothing, though the line has left the other address
    :remove_or_add(:oak),      // refused, since that line's history names it
    :remove_or_add(:fir),
    :import_sheet(:brook, [Visit { ..lead, house: :fir }, lead]),
    :remove_or_add(:fir),
    :reopen(0),  // refused, since that's a new home
    :import_sheet(:brook, [
      Visit { ..dug, house: :fir, day: :november },
      Visit { ..dug, house: :ash, day: :today },
      Visit { ..dug, house: :ash, day: :today },
    ]),
    :hand_in_all(:brook),
    :order_all(:brook),
    :restart,
    :accept_all(:brook),  // refused, since the corrected line has a warning
    :move(2, :accept),
    :accept_all(:brook),  // which makes three of those orders done
    :finish(:acme, Visit {
      ..lead,
      house: :ash,
      half: :private,
      material: :copper,
      day: :february,
    }),
    :report(:acme, Visit { ..lead, day: :today }, :accepted_and_returned),
    :correct(0, Visit { ..lead, day: :today }),
    :move(0, :accept),
    :order(:brook, [(:elm, :street)], 0),
    :move(0, :send_back),  // with a warning, since it's the only lead that's left there
    :correct(0, Visit { ..lead, day: :today }),
    :move(0, :accept),
    :report(:acme, Visit { ..dug, house: :oak, material: :copper }, :waiting),
    :report(:acme, Visit { ..lead, house: :oak }, :waiting),
    :accept_all(:acme),  // refused, since they have warnings
    :move(0, :withdraw),
    :import_again(:acme, 0),
    :import_again(:brook, 0),
    :report(:acme, Visit { ..lead, house: :oak }, :draft),
    :move(0, :delete),
    :report(:brook, Visit { ..lead, house: :oak, half: :private }, :waiting),
    :report(
      :acme,
      Visit { ..lead, house: :oak, half: :private, material: :iron, day: :today },
      :waiting,
    ),
    // which lifts no warning
    :report(:acme, Visit { ..dug, house: :oak, half: :private }, :waiting),
  ]

  play(() => {
    var run = new_run()
    for step in steps {
      run.take_step(step)
      run.compare()
    }

    expect run.model.houses().map(house => run.model.standing(house))
      == [Standing.finished, :half_done, :half_done, :unknown]
  })
}
