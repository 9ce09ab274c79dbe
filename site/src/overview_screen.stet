// The first screen: how many homes are finished, and how much work may be left.
import icons { Icon }
import extra/data_table
import extra/data_table { Query }
import ../../share/pipe { Standing }
import ../../src/account { Me }
import ../../src/overview { Area, Overview }
import ../../src/tally { Tally }
import ../../src/work_left
import ./charts { RangeRow, StandingBar, Trend }
import ./layout { Shell }
import ./words

view OverviewScreen() at "/" in Shell {
  live me = await Server.account.me()
  live totals = await Server.overview.get()
  live tally = @totals.tally

  <title>"Overview"</title>
  <main class="flow">
    if @tally.homes == 0 {
      <GettingStarted is_officer={@me.employer is none}/>
    } else {
      <header>
        <hgroup>
          <h1>"{@tally.finished.with_commas()} of {words.homes(@tally.homes)} finished"</h1>
          <p>
            "A home is finished only when accepted lines show both halves replaced or free of lead."
          </p>
        </hgroup>
        <NextJob me={@me}/>
      </header>
      <Standings tally={@tally}/>
      if @me.employer is none { <UrgentLinks/> }
      <div class="panels">
        <WorkLeft totals={@totals}/>
        <div class="card stack">
          <h2>"Homes left, month by month"</h2>
          <Trend months={@totals.trend} homes={@tally.homes}/>
          <p class="row legend">
            <span class="half-tag"><span class="fill is-lead"></span>"Best case: known lead"</span>
            <span class="half-tag">
              <span class="fill is-unknown"></span>"Worst case: the unknown too"
            </span>
          </p>
        </div>
      </div>
      <Neighborhoods areas={@totals.neighborhoods}/>
    }
  </main>
}

view NextJob(me: Me) {
  if me.lines_to_answer == 0 { return }

  lines = me.lines_to_answer.with_noun("line", "lines")

  if me.employer is some(employer) {
    <a class="button primary" href="/contractors/{employer.id}">
      <Icon name={icons.undo_2}/>"{lines} returned to you"
    </a>
  } else {
    <a class="button primary" href="/review"><Icon name={icons.inbox}/>"Review {lines}"</a>
  }
}

view UrgentLinks() {
  live urgent = Server.work_left.urgent()

  <div class="row urgent">
    if @urgent is some(counts) {
      <a class="button" href="/work?filter=group:partial">
        <Icon name={icons.triangle_alert}/>
        {counts.partial_replacements.with_noun("partial replacement", "partial replacements")}
      </a>
      <a class="button" href="/work?filter=order:overdue">
        <Icon name={icons.calendar_clock}/>
        {counts.overdue_orders.with_noun("overdue order", "overdue orders")}
      </a>
    }
  </div>
}

view Standings(tally: Tally) {
  <div class="stack">
    <StandingBar tally={tally} style.height="1.75rem"/>
    <div class="tiles">
      for standing in Standing.all {
        <a class="tile" href="/addresses?filter=standing:{standing.name}">
          <span class="half-tag">
            <span class="fill is-{standing.name}"></span>{standing.label}
          </span>
          <strong>{charts.homes_with(tally, standing).with_commas()}</strong>
          <small>
            match standing {
              :finished => "Both halves are clear"
              :half_done => "One half is clear. {tally.half_done_with_lead.with_commas()} with lead in the other"
              :lead => "Lead seen, and neither half clear"
              :unknown => "Nothing known of either half"
            }
          </small>
        </a>
      }
    </div>
  </div>
}

view WorkLeft(totals: Overview) {
  tally = totals.tally

  <div class="card stack">
    <h2>"Halves left to replace"</h2>
    <dl class="cases">
      <div>
        <dt>"Best case"</dt>
        <dd class="figure">{totals.halves_left.best.with_commas()}</dd>
        <dd class="muted">"if no unknown half is lead"</dd>
      </div>
      <div>
        <dt>"Worst case"</dt>
        <dd class="figure">{totals.halves_left.worst.with_commas()}</dd>
        <dd class="muted">"if every unknown half is"</dd>
      </div>
    </dl>
    <dl class="stack ranges">
      <RangeRow label="Street halves" left={tally.street_left} homes={tally.homes}/>
      <RangeRow label="Private halves" left={tally.private_left} homes={tally.homes}/>
      <RangeRow label="Homes to dig at" left={tally.homes_left} homes={tally.homes}/>
    </dl>
    if totals.pace is some(pace) {
      <p class="muted pace">
        "At the pace of the last three whole months, with {pace.replaced.with_commas()} replaced, that's "
        <strong>
          "{words.between(pace.months_left)} "
          if pace.months_left.worst == 1 { "month" } else { "months" }
        </strong>
        " of digging."
      </p>
    }
  </div>
}

view Neighborhoods(areas: List<Area>) {
  live columns = [
    data_table.column("name", "Neighborhood"),
    data_table.column("progress", "Progress", cell_class: "wide-only", has_data: false),
    data_table.column("tally.finished", "Finished"),
    data_table.column("tally.half_done", "Half done"),
    data_table.column("tally.lead", "Lead"),
    data_table.column("tally.unknown", "Unknown"),
    data_table.column("tally.homes_left.worst", "Homes to dig at"),
  ]
  live table = data_table.table(areas, area => area.name, @columns, default_sort: "name")

  <section>
    <h2>"By neighborhood"</h2>
    <data_table.Table table={@table} label="Neighborhoods">
      view cell(area, field) {
        filter = Query {}.with_filter("neighborhood", area.name, true).filter
        match field {
          "name" => <a class="row-link" href="/addresses?filter={filter}">{area.name}</a>
          "progress" => <StandingBar tally={area.tally} style.min-width="16rem"/>
          "tally.homes_left.worst" => "{words.between(area.tally.homes_left)}"
          else => "{@table.cell_text(area, field)}"
        }
      }
    </data_table.Table>
    if @table.page_count > 1 { <data_table.Footer table={@table}/> }
  </section>
}

view GettingStarted(is_officer: Bool) {
  <h1>"No addresses are listed yet"</h1>
  if is_officer {
    <ol class="list card steps">
      <li>
        <div>
          <a href="/addresses">"List the addresses"</a>
          <small>"Each starts out unknown, until a line about it is accepted."</small>
        </div>
      </li>
      <li>
        <div>
          <a href="/contractors">"Add the contractors"</a>
          <small>"Credit for a replacement goes to a contractor, and not to a person."</small>
        </div>
      </li>
      <li>
        <div>
          <a href="/people">"Invite their people"</a>
          <small>"They hand in each month's lines, and you accept or return each one."</small>
        </div>
      </li>
    </ol>
  } else {
    <p class="muted">"You can start reporting once a program officer has listed them."</p>
  }
}
