// One address: its pipe, the evidence for each half, and the lines that this person may see.
import calls
import icons { Icon }
import locale
import router
import widgets/dialog
import ../../share/pipe { Condition, Half }
import ../../src/account
import ../../src/home_record { Event, Evidence }
import ../../src/homes { Place }
import ./address_field { ChosenHome }
import ./address_forms { ChangeAddressDialog }
import ./layout { BackLink, Shell }
import ./line_forms { NewLineDialog }
import ./line_table { LineTable }
import ./order_views { OrderHistory }
import ./pipe_drawing { PipeDrawing }
import ./pipe_views { HalfTag, StandingBadge }
import ./words

view AddressScreen(id: Text) at "/addresses/{id}" in Shell {
  live me = await Server.account.me()
  live record = await Server.home_record.get(id)
  live listed = line_table.listing(@record.lines, is_one_address: true)

  <title>{@record.place.address}</title>
  <main class="flow">
    <header>
      <hgroup>
        <BackLink href="/addresses">"Addresses"</BackLink>
        <div class="row">
          <h1>{@record.place.address}</h1><StandingBadge standing={@record.standing}/>
        </div>
        <p>{@record.place.neighborhood}</p>
      </hgroup>
      if @me.employer is none {
        <OfficerButtons id={id} place={@record.place} has_history={not @record.events.is_empty()}/>
      } else {
        <ReportButton home={ChosenHome { id, address: @record.place.address }}/>
      }
    </header>
    <PipeDrawing pipe={@record.pipe}/>
    <div class="halves">
      for half in Half.all {
        <HalfCard
          half={half}
          condition={@record.pipe.condition(half)}
          evidence={@record.evidence.filter(it => it.work.half == half)}
        />
      }
    </div>
    if not @record.orders.is_empty() {
      <OrderHistory
        orders={@record.orders}
        address={@record.place.address}
        is_officer={@me.employer is none}
      />
    }
    if not @record.lines.is_empty() {
      <section>
        <h2>
          if @me.employer is none { "Lines handed in" } else { "Your lines" }
        </h2>
        <LineTable listed={@listed} label="Lines"/>
      </section>
    }
    if not @record.events.is_empty() { <History events={@record.events}/> }
  </main>
}

view HalfCard(half: Half, condition: Condition, evidence: [Evidence]) {
  <div class="card stack half {half.name}">
    <div class="row">
      <h2>{half.label}</h2>
      <strong class="end"><HalfTag condition={condition}/></strong>
    </div>
    if evidence.is_empty() {
      <p class="muted">
        "No line about this half has been accepted, so it doesn't count as clear."
      </p>
    } else {
      <ul class="list">
        for item in evidence {
          <li>
            <div>
              {words.deed(item.work)} " "
              <small>"{item.contractor}, {locale.date(item.work.day)}"</small>
            </div>
            if item.work.is_replaced { <span class="badge success">"Credited"</span> }
          </li>
        }
      </ul>
    }
    if condition is :lead
        and evidence.any(it => it.work.is_replaced or it.work.material.shows is :lead_free) {
      <p class="alert warning">
        "These lines disagree. Lead stands until it's replaced, or an officer returns the line that's wrong."
      </p>
    }
  </div>
}

view History(events: [Event]) {
  <section>
    <h2>"History"</h2>
    <ol class="list history">
      for i, event in events key i {
        <li>
          <div>
            {words.happening(event)}
            if not event.step.reason.is_empty() { <small>"“{event.step.reason}”"</small> }
          </div>
          <span class="muted">{locale.date_time(event.step.at)}</span>
        </li>
      }
    </ol>
  </section>
}

view ReportButton(home: ChosenHome) {
  var is_adding = false

  <button class="primary" on.click={@is_adding = true}>
    <Icon name={icons.plus}/>"Add a line"
  </button>
  if @is_adding {
    <NewLineDialog home={home} on.save={@is_adding = false} on.close={@is_adding = false}/>
  }
}

view OfficerButtons(id: Text, place: Place, has_history: Bool) {
  live decision = calls.deciding_on(place)
  var is_changing = false

  action remove() {
    skip if running

    detail = "It will no longer count in the program's totals."
    if await dialog.confirm(
      "Remove {place.address}?",
      detail: detail,
      accept: "Remove it",
      is_destructive: true,
    ) {
      await Server.homes.remove(id, @decision.seen)
      router.push("/addresses")
    }
  }

  <button on.click={@is_changing = true}><Icon name={icons.pencil}/>"Change"</button>
  if not has_history {
    <button class="ghost" on.click={remove()}>"Remove"</button>
  }
  if @is_changing {
    <ChangeAddressDialog id={id} place={place} on.close={@is_changing = false}/>
  }
}
