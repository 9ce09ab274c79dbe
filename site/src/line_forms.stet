// The dialogs in which a contractor writes a line or corrects one.
import calls
import editing { Draft }
import time
import widgets/combobox
import widgets/dialog
import widgets/toasts
import ../../share/address
import ../../share/pipe { Half, Material }
import ../../src/homes
import ../../src/lines { Fields }
import ../../src/shown_line { ShownLine }
import ./layout { Field }
import ./words

// `home` and `half` are those to start with. `on.save` gets the month whose report the line went
// into.
pub view NewLineDialog(
  home: combobox.Option? = none,
  half: Half? = none,
  on.save: time.YearMonth,
  on.close,
) {
  var first_home = home  // This stays as it was, even if an officer changes that address.
  var draft = Draft<Fields>.blank().preset((edit new) => {
    new.home_id.set(@first_home?.value)
    if half is some(given) { new.half.set(given) }
  })

  var adds_another = false

  <dialog.Dialog aria-label="New line" class="roomy" on.close={on.close()}>
    <h2>"New line"</h2>
    <form
      edits={edit @draft}
      key={1}
      on.submit={
        day = @draft.day.value()
        picked = picked_in(@draft, @first_home)?.label else ""
        _ = await Server.lines.write(picked, form)
        month = day?.year_month() else return
        toasts.show("Saved as a draft in the report for {words.month_name(month)}.", kind: :success)
        @first_home = home
        form.reset()
        if not @adds_another { on.save(month) }
      }
    >
      <LineFields line={edit @draft} home={@first_home}/>
      <footer>
        <label class="start">
          <input type="checkbox" checked={edit @adds_another} data-never-store=""/>
          "Add another next"
        </label>
        <button type="button" on.click={on.close()}>"Cancel"</button>
        <button class="primary">"Save draft"</button>
      </footer>
    </form>
  </dialog.Dialog>
}

pub view CorrectionDialog(line: ShownLine, on.close) {
  var draft = Draft.of(line.version.fields)
  var opened = line
  live home = combobox.Option {
    value: line.home_id,
    label: if line.home_id == @opened.home_id { @opened.address } else { line.address },
  }

  live decision = calls.deciding_on(line.version)

  // It takes two steps for a line to leave its status and come back.
  live is_only_reworded = line.version.fields != @opened.version.fields
    and line.version.status == @opened.version.status
    and line.version.steps <= @opened.version.steps + 1

  <dialog.Dialog aria-label="Edit a line" class="roomy" on.close={on.close()}>
    <h2>"Edit a line"</h2>
    if line.last_step is some(step) and step.status is :returned {
      <p class="alert warning">"{step.by} returned it: {step.reason}"</p>
    }
    <form
      edits={edit @draft}
      key={line.version.id}
      on.submit={
        // allow(unchecked-edit): the form itself stops a press after a rewording, and once is enough.
        seen = if @is_only_reworded { calls.Seen.of(line.version) } else { @decision.seen }
        picked = picked_in(@draft, @home)?.label else ""
        await Server.lines.correct(seen, picked, form)
        on.close()
      }
    >
      <LineFields line={edit @draft} home={@home}/>
      <footer>
        <button type="button" on.click={on.close()}>"Cancel"</button>
        <button class="primary">
          if line.version.status is :draft { "Save draft" } else { "Hand in again" }
        </button>
      </footer>
    </form>
  </dialog.Dialog>
}

// Gives a form's home, with its address as that read when it was chosen. A pick leaves that in the
// draft, which until then has just the id of `home`, the one that the form began with.
fn picked_in(line: Draft<Fields>, home: combobox.Option?) -> combobox.Option? {
  id = try line.home_id.value()
  if line.home_id.text() == home?.value { return home }
  combobox.Option { value: id, label: line.home_id.text() }
}

view LineFields(edit line: Draft<Fields>, home: combobox.Option?) {
  var typed = ""
  live found = Server.homes.suggest(@typed)
  live picked = picked_in(@line, home)

  // The field goes by the labels of its options, so the picked one keeps its own until a new
  // search.
  live kept = if @typed.is_empty() or @typed == @picked?.label { @picked } else { none }
  live options = @found.map(all => all.map(it => combobox.Option {
    value: it.id,
    label: if @kept is some(kept) and kept.value == it.id { kept.label } else { it.address },
  }))

  // A search also finds neighbors, so Enter only picks by itself if this is the very home.
  live is_listed =
    @found?.first() is some(best) and address.key(best.address) == address.key(@typed)

  <div>
    <label>
      "Address"
      <combobox.SelectField
        value={edit @line.home_id}
        options={@options}
        saved={@picked}
        mode={if @is_listed { :auto_highlight } else { :suggest }}
        no_options="That isn't on the program's list. An officer can add it."
        not_an_option="Pick an address from the program's list."
        placeholder="Start typing a number or a street"
        required
        on.search={@typed = value}
      />
    </label>
  </div>
  <fieldset class="choices">
    <legend>"Which half did you see?"</legend>
    for half in Half.all {
      <label><input type="radio" value={half.name} checked={edit @line.half}/>{half.label}</label>
    }
  </fieldset>
  <fieldset class="choices">
    <legend>"What was it made of when you found it?"</legend>
    for material in Material.all {
      <label>
        <input type="radio" value={material.name} checked={edit @line.material}/>
        {material.label}
      </label>
    }
  </fieldset>
  <label>
    <input type="checkbox" role="switch" checked={edit @line.is_replaced}/>"We replaced this half"
  </label>
  <Field label="Day of the work" type="date" value={edit @line.day} required/>
  <div>
    <label>"Note for the officer" <textarea rows="2" value={edit @line.note}></textarea></label>
  </div>
}
