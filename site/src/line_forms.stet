// The dialogs in which a contractor writes a line or corrects one.
import calls
import editing { Draft }
import time
import widgets/dialog
import widgets/toasts
import ../../share/pipe { Half, Material }
import ../../src/lines { Fields }
import ../../src/shown_line { ShownLine }
import ./address_field { AddressField, ChosenHome, home_choice }
import ./layout { Field }
import ./words

// `home` and `half` are those to start with. `on.save` gets the month whose report the line went
// into.
pub view NewLineDialog(
  home: ChosenHome? = none,
  half: Half? = none,
  on.save: time.YearMonth,
  on.close,
) {
  live choice = home_choice(home)
  var draft = Draft<Fields>.blank().preset((edit new) => {
    new.home_id.set(home?.id)
    if half is some(given) { new.half.set(given) }
  })

  var adds_another = false

  <dialog.Dialog aria-label="New line" class="roomy" on.close={on.close()}>
    <h2>"New line"</h2>
    <form
      edits={edit @draft}
      key={1}
      on.submit={
        day = @draft.day.value()
        _ = await Server.lines.write(@choice.address_in(@draft.home_id), form)
        month = day?.year_month() else return
        toasts.show("Saved as a draft in the report for {words.month_name(month)}.", kind: :success)
        @choice.start_over()
        form.reset()
        if not @adds_another { on.save(month) }
      }
    >
      <LineFields line={edit @draft} choice={@choice}/>
      <footer>
        <label class="start">
          <input type="checkbox" checked={edit @adds_another} data-never-store=""/>
          "Add another next"
        </label>
        <button type="button" on.click={on.close()}>"Cancel"</button>
        <button class="primary">"Save draft"</button>
      </footer>
    </form>
  </dialog.Dialog>
}

pub view CorrectionDialog(line: ShownLine, on.close) {
  var draft = Draft.of(line.version.fields)
  live choice = home_choice(ChosenHome { id: line.home_id, address: line.address })
  live decision = calls.deciding_on(line.version)
  var at_start = line.version

  // It takes two steps for a line to leave its status and come back.
  live is_only_reworded = line.version.fields != @at_start.fields
    and line.version.status == @at_start.status
    and line.version.steps <= @at_start.steps + 1

  <dialog.Dialog aria-label="Edit a line" class="roomy" on.close={on.close()}>
    <h2>"Edit a line"</h2>
    if line.last_step is some(step) and step.status is :returned {
      <p class="alert warning">"{step.by} returned it: {step.reason}"</p>
    }
    <form
      edits={edit @draft}
      key={line.version.id}
      on.submit={
        // allow(unchecked-edit): the form itself stops a press after a rewording, and once is enough.
        seen = if @is_only_reworded { calls.Seen.of(line.version) } else { @decision.seen }
        await Server.lines.correct(seen, @choice.address_in(@draft.home_id), form)
        on.close()
      }
    >
      <LineFields line={edit @draft} choice={@choice}/>
      <footer>
        <button type="button" on.click={on.close()}>"Cancel"</button>
        <button class="primary">
          if line.version.status is :draft { "Save draft" } else { "Hand in again" }
        </button>
      </footer>
    </form>
  </dialog.Dialog>
}

view LineFields(edit line: Draft<Fields>, choice: home_choice) {
  <AddressField field={edit @line.home_id} choice={choice}/>
  <fieldset class="choices">
    <legend>"Which half did you see?"</legend>
    for half in Half.all {
      <label><input type="radio" value={half.name} checked={edit @line.half}/>{half.label}</label>
    }
  </fieldset>
  <fieldset class="choices">
    <legend>"What was it made of when you found it?"</legend>
    for material in Material.all {
      <label>
        <input type="radio" value={material.name} checked={edit @line.material}/>
        {material.label}
      </label>
    }
  </fieldset>
  <label>
    <input type="checkbox" role="switch" checked={edit @line.is_replaced}/>"We replaced this half"
  </label>
  <Field label="Day of the work" type="date" value={edit @line.day} required/>
  <div>
    <label>"Note for the officer" <textarea rows="2" value={edit @line.note}></textarea></label>
  </div>
}
