// The button and dialog for importing addresses or lines from a spreadsheet.
import calls
import icons { Icon }
import uploads
import widgets/dialog
import widgets/toasts
import ../../src/imports { Outcome }

pub type Kind = addresses | lines

table example(kind: Kind) -> Str {
  :addresses => "Address,Neighborhood\n412 Alder St,Old Town"
  :lines     => "Address,Half,Material,Replaced,Day,Note\n412 Alder St,street,lead,yes,2026-11-09,"
}

table hint(kind: Kind) -> Str {
  :addresses => "Each row needs an address and a neighborhood. Addresses that are already listed are skipped."
  :lines     => "The half is street or private. The material is lead, galvanized, copper, plastic, iron or unknown. Each row becomes a draft in the report for its month, and any that you already have, or have ever handed in, are skipped."
}

// The server takes 2 MB, and text grows as it's encoded.
const max_bytes = 1_500_000
const problems_shown = 20

pub view ImportButton(kind: Kind) {
  var is_open = false
  var to_read: Outcome? = none

  fn finish(outcome: Outcome) {
    @is_open = false
    if outcome.notices.is_empty() {
      toasts.show(summary(kind, outcome), kind: :success)
    } else {
      @to_read = outcome
    }
  }

  <button on.click={@is_open = true}><Icon name={icons.upload}/>"Import"</button>
  if @is_open {
    <ImportDialog kind={kind} on.finish={finish(value)} on.close={@is_open = false}/>
  }
  if @to_read is some(outcome) {
    <NoticesDialog kind={kind} outcome={outcome} on.close={@to_read = none}/>
  }
}

view ImportDialog(kind: Kind, on.finish: Outcome, on.close) {
  var text = ""
  var problems = List<Text>()

  action load(file: File) {
    queue if running

    if await Files.read_text(file) is some(contents) {
      (@text, @problems) = (contents, [])
    } else {
      @problems = ["That file isn't text. In your spreadsheet, save it as “CSV UTF-8”."]
    }
  }

  action send() {
    skip if running

    @problems = []
    if @text.size > max_bytes {
      fail calls.invalid("That's too much at once. Import it in parts.")
    }

    outcome = if kind is :addresses {
      await Server.imports.addresses(@text)
    } else {
      await Server.imports.drafts(@text)
    }

    @problems = outcome.problems
    if outcome.problems.is_empty() { await on.finish(outcome) }
  }

  <dialog.Dialog aria-label="Import {kind.name}" class="roomy" on.close={on.close()}>
    <h2>"Import {kind.name}"</h2>
    <form on.submit={send()}>
      <p>
        "Paste rows from a spreadsheet, with their headings, or choose a CSV file. {hint(kind)}"
      </p>
      <pre>{example(kind)}</pre>
      <div>
        <label>
          "Rows"
          <textarea
            class="sheet"
            value={edit @text}
            wrap="off"
            required
            autofocus
            data-never-store=""
          ></textarea>
        </label>
      </div>
      if not @problems.is_empty() { <Problems problems={@problems}/> }
      <footer>
        <uploads.FileButton
          class="start"
          accept=".csv,.tsv,.txt"
          multiple={false}
          on.files={for file in value { load(file) }}
        >
          "Choose a file"
        </uploads.FileButton>
        <button type="button" on.click={on.close()}>"Cancel"</button>
        <button class="primary">"Import the rows"</button>
      </footer>
    </form>
  </dialog.Dialog>
}

view Problems(problems: [Text]) {
  <div class="alert danger problems" role="alert">
    <strong>"Nothing was imported."</strong>
    <ul>
      for i, problem in problems[..min(problems.size, problems_shown)] key i { <li>{problem}</li> }
      if problems.size > problems_shown {
        <li>"And {(problems.size - problems_shown).with_commas()} more."</li>
      }
    </ul>
  </div>
}

// This has every notice, however many, since each may be about a home or a line that's missing.
view NoticesDialog(kind: Kind, outcome: Outcome, on.close) {
  <dialog.AlertDialog aria-label="What was imported" class="roomy" on.close={on.close()}>
    <h2>{summary(kind, outcome)}</h2>
    <div class="alert warning notices" tabindex="0" role="group" aria-label="What was left out">
      <ul>
        for i, notice in outcome.notices key i { <li>{notice}</li> }
      </ul>
    </div>
    <footer><button class="primary" on.click={on.close()} autofocus>"Close"</button></footer>
  </dialog.AlertDialog>
}

fn summary(kind: Kind, outcome: Outcome) -> Text {
  added = if kind is :addresses {
    outcome.added.with_noun("address", "addresses")
  } else {
    outcome.added.with_noun("draft", "drafts")
  }

  if outcome.skipped == 0 { return "Added {added}." }
  "Added {added}, and skipped {outcome.skipped.with_noun("repeat", "repeats")}."
}
