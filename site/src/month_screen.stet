// One contractor's report for one month. They write it here, and officers decide on it here.
import calls
import icons { Icon }
import router
import time { YearMonth }
import widgets/toasts
import ../../share/batch { max_batch }
import ../../src/account
import ../../src/lines { Version }
import ../../src/reports
import ../../src/shown_line { ShownLine }
import ./decision_buttons { AcceptAllButton }
import ./import_dialog { ImportButton }
import ./layout { BackLink, Shell }
import ./line_forms { NewLineDialog }
import ./line_table { LineTable }
import ./words

view MonthScreen(id: Text, month: YearMonth) at "/contractors/{id}/{month}" in Shell {
  live me = await Server.account.me()
  live report = await Server.reports.month(id, month)
  live listed = line_table.listing(@report.lines)
  live drafts = batch(@listed.matching.filter(line => line.allowed.has(:hand_in)))
  live plain =
    batch(@listed.matching.filter(line => line.allowed.has(:accept) and line.warnings.is_empty()))
  var is_adding = false

  <title>"{words.month_name(month)}, {@report.contractor}"</title>
  <main class="flow">
    <header>
      <hgroup>
        <BackLink href="/contractors/{id}">{@report.contractor}</BackLink>
        <h1>"Report for {words.month_name(month)}"</h1>
      </hgroup>
      if @me.employer is not none {
        <ImportButton kind={:lines}/>
        <button on.click={@is_adding = true}><Icon name={icons.plus}/>"Add a line"</button>
        <HandInButton drafts={@drafts}/>
      } else {
        <AcceptAllButton lines={@plain}/>
      }
    </header>
    <dl class="stats brief">
      if @me.employer is not none {
        <div><dt>"Drafts"</dt><dd>"{@report.counts.drafts}"</dd></div>
      }
      <div><dt>"Waiting"</dt><dd>"{@report.counts.waiting}"</dd></div>
      <div><dt>"Returned"</dt><dd>"{@report.counts.returned}"</dd></div>
      <div><dt>"Accepted"</dt><dd>"{@report.counts.accepted}"</dd></div>
    </dl>
    <LineTable listed={@listed} label="Lines" empty="There are no lines for this month."/>
  </main>
  if @is_adding {
    <NewLineDialog
      on.save={
        @is_adding = false
        if value != month { router.push("/contractors/{id}/{value}") }
      }
      on.close={@is_adding = false}
    />
  }
}

fn batch(lines: [ShownLine]) -> List<Version> {
  lines[..min(lines.size, max_batch)].map(line => line.version)
}

view HandInButton(drafts: List<Version>) {
  live decision = calls.deciding_on(drafts)

  if drafts.is_empty() { return }
  <button
    class="primary"
    on.click={
      await Server.lines.hand_in(@decision.seen)
      toasts.show("Handed in. An officer will accept or return each line.", kind: :success)
    }
  >
    <Icon name={icons.send}/>"Hand in {drafts.size.with_noun("draft", "drafts")}"
  </button>
}
