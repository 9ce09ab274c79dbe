// The program as NOTES.md describes it, on plain lists. It shares only its types with the server.
import ../share/pipe { Condition, Half, Material, Standing }
import ../share/status { Status }
import ./overview { Pace }
import ./reports { Counts }
import ./tally { Remaining, Tally }
import ./warnings { Clearing }

pub table Firm | label: Str {
  acme         | "Acme"
  brook        | "Brook"
}

// These are in walking order.
pub table House | address: Str  | other_spelling: Str       | neighborhood: Str {
  ash           | "3 Ash St"    | "3 ash street"            | "Hill"
  elm           | "1 Elm St NW" | "1 Elm Street North West" | "Mill"
  fir           | "4 Fir Ave"   | "4 Fir Av."               | "Hill"
  oak           | "2 Oak St"    | "2 OAK ST"                | "Mill"
}

// A scene starts on 2027-03-01, so the pace is December's to February's, and the trend can go back
// to April.
pub table Day | date: Str    | days_before_march: Int {
  february    | "2027-02-28" | 1
  today       | "2027-03-01" | 0
  january     | "2027-01-31" | 29
  december    | "2026-12-01" | 90
  november    | "2026-11-30" | 91
  long_ago    | "2026-02-14" | 380
}

pub fn Day.month(self) -> Text { @date.first_bytes(7) }

// What a line says: where its crew went, and its work there.
pub data Visit { house: House, half: Half, material: Material, is_replaced: Bool, day: Day }

// `history` has what it said at each step.
pub data ModelLine {
  id: Text,
  firm: Firm,
  visit: Visit,
  status: Status = :draft,
  history: List<Visit> = [],
}

pub fn ModelLine.move_to(edit self, status: Status) {
  @status = status
  @history.push(@visit)
}

pub type OrderStatus = open | done | cancelled

// `due` is a day of March. `steps` has each cancellation's reason, or "reopened".
pub data ModelOrder {
  id: Text,
  firm: Firm,
  house: House,
  half: Half,
  is_to_replace: Bool,
  due: Int,
  status: OrderStatus = :open,
  steps: List<Text> = [],
  is_home_gone: Bool = false,
}

pub fn ModelOrder.times_reopened(self) -> Int { @steps.count(step => step == "reopened") }

// `today` is a day of March too.
pub data Model {
  lines: List<ModelLine> = [],
  removed: List<House> = [],
  orders: List<ModelOrder> = [],
  today: Int = 1,
}

pub fn Model.houses(self) -> List<House> { House.all.filter(house => not @removed.has(house)) }

pub fn Model.places_of(self, firm: Firm, status: Status) -> List<Int> {
  var places = List<Int>()
  for i, line in @lines {
    if line.firm == firm and line.status == status { places.push(i) }
  }

  places
}

// ## What's allowed

pub fn Model.may_say(self, firm: Firm, visit: Visit) -> Bool {
  not @removed.has(visit.house)
    and not @lines.any(it => it.firm == firm and it.visit == visit and it.status is not :withdrawn)
}

pub fn Model.has_handed_in(self, firm: Firm, visit: Visit) -> Bool {
  @lines.any(it => it.firm == firm and it.history.has(visit))
}

pub fn Model.may_credit(self, more: [ModelLine]) -> Bool {
  dug = (@accepted() + more).filter(line => line.visit.is_replaced)
  Set.of(dug.map(line => (line.visit.house.name, line.visit.half.name))).size == dug.size
}

pub fn Model.names(self, house: House) -> Bool {
  @lines.any(line => line.visit.house == house or line.history.any(visit => visit.house == house))
}

// ## What's shown

fn Model.accepted(self) -> List<ModelLine> { @lines.filter(line => line.status is :accepted) }

// Follows one half through time.
pub fn Model.condition(self, house: House, half: Half) -> Condition {
  var known = Condition.unknown
  for visit in @accepted().map(line => line.visit).sorted_by(it => (it.day.date, it.is_replaced)) {
    if visit.house != house or visit.half != half { continue }
    if visit.is_replaced {
      known = :replaced
    } else if visit.material is :lead | :galvanized {
      known = :lead
    } else if visit.material is not :unknown and known is :unknown {
      known = :lead_free
    }
  }

  known
}

fn Model.has_lead(self, house: House) -> Bool {
  Half.all.any(half => @condition(house, half) is :lead)
}

pub fn Model.standing(self, house: House) -> Standing {
  match Half.all.count(half => @condition(house, half) is :replaced | :lead_free) {
    2 => :finished
    1 => :half_done
    else => if @has_lead(house) { :lead } else { :unknown }
  }
}

// Gives the earlier version that a line's warning has.
pub fn ModelLine.corrected_from(self) -> Visit? {
  var found: Visit? = none
  for visit in @history {
    if @status is :waiting and visit != @visit { found = visit }
  }

  found
}

// Gives every step in a house's record. `reader` is none for an officer.
pub fn Model.steps_in_record(self, house: House, reader: Firm?) -> List<(Firm, Visit)> {
  @lines
    .filter(line => reader is none or reader == line.firm)
    .filter(line => line.history.any(visit => visit.house == house))
    .flat_map(line => line.history.map(visit => (line.firm, visit)))
}

// Tries returning the line, and sees what becomes of its house.
pub fn Model.clearing(self, line: ModelLine) -> Clearing? {
  after = Model { ..self, lines: @lines.filter(it => it.id != line.id) }
  house = line.visit.house
  half = try Half.all.first_where(
    it => @condition(house, it) is :lead and after.condition(house, it) is :replaced | :lead_free
  )
  Clearing { half, finishes_home: after.standing(house) is :finished }
}

pub fn Model.halves_left(self, houses: [House], halves: [Half]) -> Remaining {
  found = houses.flat_map(house => halves.map(half => @condition(house, half)))
  Remaining {
    best: found.count(it => it is :lead),
    worst: found.count(it => it is :lead | :unknown),
  }
}

pub fn Model.tally(self, houses: [House]) -> Tally {
  standings = houses.map(house => @standing(house))
  Tally {
    homes: houses.size,
    finished: standings.count(it => it is :finished),
    half_done: standings.count(it => it is :half_done),
    lead: standings.count(it => it is :lead),
    unknown: standings.count(it => it is :unknown),
    half_done_with_lead: houses.count(house => @standing(house) is :half_done and @has_lead(house)),
    homes_left: Remaining {
      best: houses.count(house => @has_lead(house)),
      worst: standings.count(it => it is not :finished),
    },
    street_left: @halves_left(houses, [:street]),
    private_left: @halves_left(houses, [:private]),
  }
}

const months: [Str] = [
  "2026-04", "2026-05", "2026-06", "2026-07", "2026-08", "2026-09", "2026-10", "2026-11", "2026-12",
  "2027-01", "2027-02", "2027-03",
]

// It begins with the last month before any work, and always has last month.
pub fn Model.trend(self) -> List<(Text, Remaining)> {
  var trend = List<(Text, Remaining)>()
  for month in months {
    then = Model { ..self, lines: @accepted().filter(line => line.visit.day.month() <= month) }
    if then.lines.is_empty() and month != "2027-03" { trend.clear() }
    trend.push((month, then.tally(@houses()).homes_left))
  }

  trend
}

pub fn Model.pace(self) -> Pace? {
  replaced = @accepted()
    .count(it => it.visit.is_replaced and it.visit.day is :december | :january | :february)
  left = @halves_left(@houses(), Half.all)
  if replaced == 0 or left.worst == 0 { return none }
  months_left = Remaining {
    best: months_for(left.best, replaced),
    worst: months_for(left.worst, replaced),
  }

  Pace { replaced, months_left }
}

fn months_for(halves: Int, in_three_months: Int) -> Int {
  var needed = 0
  while needed * in_three_months < halves * 3 { needed += 1 }
  needed
}

pub fn Model.sheet_row(self, house: House) -> Text {
  var row = "{house.address},{house.neighborhood},{@standing(house).label}"
  for half in Half.all {
    dug = @accepted()
      .first_where(it => it.visit.is_replaced and (it.visit.house, it.visit.half) == (house, half))
    row.add(
      ",{@condition(house, half).label},{dug?.firm.label else ""},{dug?.visit.day.date else ""}"
    )
  }

  row
}

pub fn counts(lines: [ModelLine]) -> Counts {
  dug = lines.filter(line => line.status is :accepted and line.visit.is_replaced)
  Counts {
    drafts: lines.count(line => line.status is :draft),
    waiting: lines.count(line => line.status is :waiting),
    returned: lines.count(line => line.status is :returned),
    accepted: lines.count(line => line.status is :accepted),
    street_credits: dug.count(line => line.visit.half is :street),
    private_credits: dug.count(line => line.visit.half is :private),
  }
}

// ## Work left and orders

pub fn Model.open_order(self, house: House, half: Half) -> ModelOrder? {
  @orders.first_where(it => (it.house, it.half, it.status) == (house, half, :open))
}

pub fn Model.may_order(self, house: House, half: Half) -> Bool {
  not @removed.has(house)
    and @condition(house, half) is :lead | :unknown
    and @open_order(house, half) is none
}

// Tries reopening it, and sees if it would stay open.
pub fn Model.may_reopen(self, order: ModelOrder) -> Bool {
  var tried = Model { ..self, orders: [ModelOrder { ..order, status: :open }] }
  tried.mark_done()
  order.status is :cancelled
    and not order.is_home_gone
    and @open_order(order.house, order.half) is none
    and tried.orders[0].status is :open
}

pub fn Model.mark_done(edit self) {
  for i in 0..@orders.size {
    order = copy @orders[i]
    known = @condition(order.house, order.half)
    is_done = known is :replaced | :lead_free or (known is :lead and not order.is_to_replace)
    if order.status is :open and is_done { @orders[i].status = :done }
  }
}

pub fn Model.is_overdue(self, order: ModelOrder) -> Bool {
  order.status is :open and order.due < @today
}

pub fn Model.our_lines(self, order: ModelOrder) -> List<Status> {
  var found = Set<Text>()
  for line in @lines {
    if (line.firm, line.visit.house, line.visit.half) == (order.firm, order.house, order.half) {
      found.add(line.status.name)
    }
  }

  ["draft", "waiting", "returned"]
    .filter(word => order.status is :open and found.has(word))
    .filter_map(word => Status.from_name(word))
}

// Gives the firm whose order an officer is warned of, beside this line.
pub fn Model.sent_instead(self, line: ModelLine) -> Firm? {
  order = try @open_order(line.visit.house, line.visit.half)
  if line.status is :waiting and line.visit.is_replaced and order.firm != line.firm {
    order.firm
  } else {
    none
  }
}

// `group` counts from 1.
pub data HalfLeft {
  address: Text,
  half: Half,
  group: Int,
  days_since: Int?,
  is_waiting: Bool,
  is_returned: Bool,
  order_id: Text?,
}

// Fills each group in turn, and the first of them a day at a time.
pub fn Model.work_left(self) -> List<HalfLeft> {
  all = @houses().flat_map(house => Half.all.filter_map(half => @half_left(house, half)))
  var listed = List<HalfLeft>()
  for days in reverse 0..500 { listed.append(all.filter(it => it.days_since == days)) }
  for group in 2..=4 { listed.append(all.filter(it => it.group == group)) }
  listed
}

fn Model.half_left(self, house: House, half: Half) -> HalfLeft? {
  other = @condition(house, if half is :street { :private } else { :street })
  group = match @condition(house, half) {
    :lead => if other is :replaced { 1 } else { 2 }
    :unknown => if other is :lead | :replaced { 3 } else { 4 }
    else => return none
  }

  here = @lines.filter(it => it.visit.house == house)
  dug = here.first_where(
    it => it.status is :accepted and it.visit.is_replaced and it.visit.half != half
  )
  HalfLeft {
    address: house.address,
    half,
    group,
    days_since: if group == 1 {
      dug.map(it => it.visit.day.days_before_march + @today - 1)
    } else {
      none
    },
    is_waiting: here.any(it => it.visit.half == half and it.status is :waiting),
    is_returned: here.any(it => it.visit.half == half and it.status is :returned),
    order_id: @open_order(house, half)?.id,
  }
}
