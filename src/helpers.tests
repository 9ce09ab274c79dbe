// What the scenes share, apart from `play` in main.tests.
//
// `Server.FILE.NAME(…)` makes the call that the page would. A client's `send` sends it and returns
// the result, or fails as it would on the page. `post_call` returns the whole reply. A helper whose
// name ends in -ing only makes such a call, and the rest send theirs.
import calls { Edit, ExportCall, Seen }
import test_tabs { BrowserTab, css }
import time
import extra/data_table { Query }
import server/scenarios {
  Checkpoint, Reply, TestClient, anonymous, as_user, becomes_true, checkpoint, last_as_reply, wait,
}
import ../share/pipe { Half, Material, Work }
import ./account
import ./contractors
import ./home_record
import ./homes { Place }
import ./imports { Outcome }
import ./inventory
import ./lines { Fields, Note, Version }
import ./orders { Pick }
import ./overview
import ./people
import ./reports
import ./reset
import ./review { Returning }
import ./roles { Role }
import ./shown_line { ShownLine }
import ./shown_order { ShownOrder }
import ./warnings { Clearing }
import ./work_left { HalfRow }

// ## Towns

// `elm` is the id of 1 Elm St, and `elm_ids` has that and any that follow it along the street.
pub data Town { admin: TestClient, acme: Crew, brook: Crew, elm: Text, elm_ids: List<Text> }

// Ann works for Acme and Bo for Brook, and 1 Elm St is the only home.
pub fn small_town() -> Town {
  admin = signed_in("admin")
  (acme, brook) = (hired("Acme", "ann"), hired("Brook", "bo"))
  elm = add_home(admin, "1 Elm St")
  Town { admin, acme, brook, elm_ids: [copy elm], elm }
}

// Adds homes of each kind to the small town. Elm is finished, and Yew only has lines that aren't
// accepted.
pub fn busy_town() -> Town {
  town = small_town()
  Town { admin, acme, brook, elm, .. } = town
  (oak, ash) = (add_home(admin, "2 Oak St"), add_home(admin, "3 Ash St", "Hill"))
  (fir, yew) = (add_home(admin, "4 Fir St", " hill "), add_home(admin, "5 Yew St", "Hill"))
  _ = accepted(admin, acme, elm, replaced(:street, "2026-12-10"))
  _ = accepted(admin, brook, elm, replaced(:private))
  _ = accepted(admin, acme, oak, replaced(:street, "2027-01-31"))
  _ = accepted(admin, brook, oak, saw(:private, :galvanized))
  _ = accepted(admin, acme, ash, saw(:street, :lead, "2026-12-01"))
  _ = accepted(admin, brook, fir, saw(:private, :copper))
  _ = accepted(admin, brook, fir, saw(:street, :unknown))
  _ = handed_in(acme, yew, replaced(:street))
  _ = drafted(acme, yew, replaced(:private))
  town
}

// Six homes with seven halves left, of every group. 6 Elm St is finished, and 5 has no lines.
pub fn elm_street() -> Town {
  var town = small_town()
  for number in 2..=6 {
    neighborhood = if number <= 3 { "Mill" } else { "Hill" }
    town.elm_ids.push(add_home(town.admin, "{number} Elm St", neighborhood))
  }

  day = "2026-09-01"
  for (number, work) in [
    (1, replaced(:street, "2026-12-01")),
    (1, saw(:private, :lead, day)),
    (2, saw(:street, :galvanized, day)),
    (2, replaced(:private, "2026-10-01")),
    (3, saw(:street, :copper, day)),
    (3, saw(:private, :lead, day)),
    (4, saw(:street, :lead, day)),
    (6, saw(:street, :copper, day)),
    (6, saw(:private, :copper, day)),
  ] {
    _ = accepted(town.admin, town.acme, town.home(number), work)
  }

  town
}

// Acme has a draft for November at each of these. A report takes over ten to get a search box.
pub fn town_with_drafts(addresses: [Text]) -> Town {
  town = small_town()
  _ = import_addresses(town.admin, addresses)
  _ = import_work(town.acme, addresses, replaced(:street, "2026-11-10"), "Dog in yard")
  town
}

pub fn Town.home(self, number: Int) -> Text { @elm_ids[number - 1] }

pub fn Town.pick(self, number: Int, half: Half) -> Pick { pick_of(@admin, @home(number), half) }

// As in "Acme replace 1 Elm St private", in the order of the work left.
pub fn Town.open_orders(self) -> List<Text> {
  @admin.send(Server.work_left.list(Query {})).page.rows
    .filter_map(row => row.order)
    .map(it => "{it.contractor} {it.job.name} {it.address} {it.half.name}")
}

pub fn Town.figures(self) -> (overview.Overview, Text) {
  (@admin.send(Server.overview.get()), @admin.send(Server.inventory.as_csv()))
}

// ## People

// The settings in `play` add an admin, who is `signed_in("admin")`.
pub fn signed_in(name: Str) -> TestClient {
  signing_in = Server.account.sign_in("{name}@example.com", "a-password")
  as_user(name).with_login(anonymous().post_call(signing_in))
}

pub fn joined(name: Str) -> TestClient {
  since = checkpoint()
  _ = post_join(name, none)
  as_user(name).with_login(post_join(name, mailed_code(name, since)))
}

pub fn post_join(name: Str, code: Text?) -> Reply {
  anonymous().post_call(Server.account.join(name, "{name}@example.com", "a-password", code))
}

// Returns the code in the newest mail to them, which starts with that or with a link that ends in
// it.
pub fn mailed_code(name: Str, since: Checkpoint) -> Text {
  to_them: Text = "MAIL {name.lower_ascii()}@example.com"
  expect becomes_true(20s, () => not since.outgoing_calls(to_them).is_empty())
  line = copy last_as_reply(since.outgoing_calls(to_them)).body.lines()[0]
  Text(line.cut('#').1 else line)
}

// Returns someone whom the admin has invited, and their account's id.
pub fn invited(
  name: Str,
  role: Role = :contractor,
  contractor_id: Text? = none,
) -> (TestClient, Text) {
  (admin, since) = (signed_in("admin"), checkpoint())
  admin.send(Server.people.invite(role, name, "{name}@example.com", contractor_id))
  anonymous().send(Server.reset.set_password(mailed_code(name, since), "a-password"))
  (signed_in(name), id_of(admin, name))
}

pub fn id_of(staff: TestClient, name: Str) -> Text {
  everyone = staff.send(Server.people.list())
  copy (everyone.first_where(it => it.email == "{name}@example.com") else panic("not listed")).id
}

// A contractor, and a client for the one person who works there.
pub data Crew { id: Text, client: TestClient, user_id: Text }

pub fn hired(contractor: Str, person: Str) -> Crew {
  id = signed_in("admin").send(Server.contractors.add(contractor))
  (client, user_id) = invited(person, contractor_id: some(copy id))
  Crew { id, client, user_id }
}

// ## Addresses

pub fn add_home(officer: TestClient, street_address: Str, neighborhood: Str = "Mill") -> Text {
  officer.send(Server.homes.add(Place { address: street_address, neighborhood }))
}

fn place_at(viewer: TestClient, home_id: Str) -> Place {
  viewer.send(Server.home_record.get(home_id)).place
}

pub fn change_address(officer: TestClient, home_id: Str, address: homes.Address) -> Place {
  was = place_at(officer, home_id)
  officer.send(Server.homes.change(home_id, Edit.of(was, Place { ..was, address })))
}

pub fn change_neighborhood(
  officer: TestClient,
  home_id: Str,
  neighborhood: homes.Neighborhood,
) -> Place {
  was = place_at(officer, home_id)
  officer.send(Server.homes.change(home_id, Edit.of(was, Place { ..was, neighborhood })))
}

pub fn remove_home(officer: TestClient, home_id: Str) {
  officer.send(Server.homes.remove(home_id, Seen.of(place_at(officer, home_id))))
}

// ## Sheets

// They're all in Mill.
pub fn import_addresses(officer: TestClient, addresses: [Text]) -> Outcome {
  rows = addresses.map(it => "\"{it}\",Mill\n").join("")
  officer.send(Server.imports.addresses("Address,Neighborhood\n{rows}"))
}

// Gives a sheet of lines, with a row for each address and its work.
pub fn sheet_of(lines: [(Text, Work)], note: Str = "") -> Text {
  var sheet = "Address,Half,Material,Replaced,Day,Note\n"
  for (address, work) in lines {
    replaced = if work.is_replaced { "yes" } else { "no" }
    sheet.add("{address},{work.half.name},{work.material.name},{replaced},{work.day},{note}\n")
  }

  sheet
}

// Imports the same work at each of these addresses.
pub fn import_work(crew: Crew, addresses: [Text], work: Work, note: Str = "") -> Outcome {
  crew.client.send(Server.imports.drafts(sheet_of(addresses.map(it => (it, work)), note)))
}

// ## Lines

pub fn saw(half: Half, material: Material, day: Str = "2027-02-10") -> Work {
  Work { half, material, is_replaced: false, day: time.Date.parse(day) else panic("not a date") }
}

pub fn replaced(half: Half, day: Str = "2027-02-10") -> Work {
  Work { ..saw(half, :lead, day), is_replaced: true }
}

pub const february = time.YearMonth { year: 2027, month: 2 }
pub const november = time.YearMonth { year: 2026, month: 11 }

pub fn form_for(home_id: Str, work: Work, note: Note = "") -> Fields {
  Work { half, material, is_replaced, day } = work
  Fields { home_id, half, material, is_replaced, day, note }
}

// Gives a contractor's report as they see it.
pub fn lines_in(crew: Crew, month: time.YearMonth) -> List<ShownLine> {
  crew.client.send(Server.reports.month(crew.id, month)).lines
}

// Gives a line as `viewer` sees it in its contractor's report.
pub fn line_in_report(
  viewer: TestClient,
  crew: Crew,
  id: Str,
  month: time.YearMonth = february,
) -> ShownLine {
  report = viewer.send(Server.reports.month(crew.id, month))
  report.lines.first_where(it => it.version.id == id) else panic("it isn't in that report")
}

// Gives the address as `writer` would pick it now.
fn address_of(writer: TestClient, home_id: Text?) -> Text {
  id = home_id else panic("no address was picked")
  place_at(writer, id).address
}

pub fn drafted(crew: Crew, home_id: Str, work: Work, note: Note = "") -> Version {
  id = crew.client.send(
    Server.lines.write(address_of(crew.client, home_id), form_for(home_id, work, note))
  )
  Version { id, status: :draft, steps: 0, fields: form_for(home_id, work, note) }
}

pub fn handed_in(crew: Crew, home_id: Str, work: Work, note: Note = "") -> Version {
  draft = drafted(crew, home_id, work, note)
  crew.client.send(Server.lines.hand_in(Seen.of([copy draft])))
  Version { ..draft, status: :waiting, steps: 1 }
}

pub fn correct_as(writer: TestClient, seen: Version, fields: Fields) -> Fields {
  picked = address_of(writer, fields.home_id)
  writer.send(Server.lines.correct(Seen.of(seen), picked, Edit.of(seen.fields, fields)))
}

// Accepts a line as it now stands, whatever its warnings.
pub fn accept_anyway(officer: TestClient, crew: Crew, sent: Version) -> Version {
  shown = line_in_report(officer, crew, sent.id, sent.fields.day.year_month())
  officer.send(Server.review.accept(Seen.of([copy shown.version]), shown.warnings))
  Version { ..shown.version, status: :accepted, steps: shown.version.steps + 1 }
}

pub fn accepted(officer: TestClient, crew: Crew, home_id: Str, work: Work) -> Version {
  accept_anyway(officer, crew, handed_in(crew, home_id, work))
}

pub fn returning(
  version: Version,
  reason: review.Reason,
  warning: Clearing? = none,
) -> ExportCall<()> {
  Server.review.send_back(Seen.of(Returning { version, warning }), reason)
}

// Returns one of Acme's lines, which they hand in again as `fields`.
pub fn returned_and_corrected(town: Town, line: Version, reason: review.Reason, fields: Fields) {
  town.admin.send(returning(line, reason))
  returned = Version { ..line, status: :returned, steps: line.steps + 1 }
  _ = correct_as(town.acme.client, returned, fields)
}

// ## Orders

pub fn row_of(officer: TestClient, home_id: Str, half: Half) -> HalfRow? {
  officer.send(Server.work_left.list(Query { page_size: 1000 })).page.rows
    .first_where(row => row.pick.home_id == home_id and row.pick.half == half)
}

pub fn pick_of(officer: TestClient, home_id: Str, half: Half) -> Pick {
  row_of(officer, home_id, half)?.pick else panic("that half isn't left")
}

pub fn ordering(picks: [Pick], crew: Crew, due: Str = "2027-03-10") -> ExportCall<()> {
  Server.orders.make(picks, crew.id, time.Date.parse(due) else panic("not a date"))
}

pub fn ordered(
  officer: TestClient,
  crew: Crew,
  home_id: Str,
  half: Half,
  due: Str = "2027-03-10",
) -> ShownOrder {
  officer.send(ordering([pick_of(officer, home_id, half)], crew, due))
  row_of(officer, home_id, half)?.order else panic("it wasn't ordered")
}

pub fn cancelling(order: ShownOrder, reason: orders.Reason) -> ExportCall<()> {
  Server.orders.cancel(order.home_id, order.half, order.id, Seen.of(order.reopenings.size), reason)
}

pub fn reopening(order: ShownOrder) -> ExportCall<()> {
  Server.orders.reopen(order.home_id, order.half, order.id, Seen.of(order.reopenings.size))
}

// ## Screens

pub fn join_by_form(tab: BrowserTab, name: Str) {
  tab.click("Create an account")
  tab.type("Email", "{name}@example.com")
  tab.type("Name", name)
  tab.type("Password", "a-password")
  since = checkpoint()
  tab.click("Join")
  tab.type("Code", mailed_code(name, since))
  tab.click("Join")
}

pub fn sign_in_by_form(tab: BrowserTab, name: Str, password: Str) {
  tab.type("Email", "{name}@example.com")
  tab.type("Password", password)
  tab.click("Sign in")
}

// Clicks it among those that a line's form offers, once most of it has been typed.
pub fn pick_address(tab: BrowserTab, address: Str) {
  tab.type("Address", address[..address.size - 1])
  tab.click(css("[role=option]", text: address))
}

// Searches a table, and gives the addresses on its page.
pub fn search(tab: BrowserTab, words: Str) -> List<Text> {
  tab.type(css("input[type=search]"), words)
  wait(1s)
  tab.texts(css("tbody .address"))
}

pub fn warnings_shown(tab: BrowserTab) -> List<Text> { tab.texts(css(".remarks .warning")) }

// Reads the table's halves, as in "2 street, 1 private".
pub fn halves_shown(tab: BrowserTab) -> Text {
  tab.texts(css("tbody .address"))
    .map(it => it.replace(" Elm St", "").replace(" half", "").lower_ascii())
    .join(", ")
}
