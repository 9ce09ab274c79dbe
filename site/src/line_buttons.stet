// The buttons for one line. The server says which of them this person gets.
import calls
import widgets/dialog
import ../../src/lines
import ../../src/shown_line { ShownLine }
import ./decision_buttons { DecisionButtons }
import ./line_forms { CorrectionDialog }
import ./words

pub view LineButtons(line: ShownLine) {
  live decision = calls.deciding_on(line.version)
  live name = words.line_name(line)
  var is_correcting = false

  action delete() {
    skip if running

    if await dialog.confirm(
      "Delete this draft?",
      detail: @name,
      accept: "Delete",
      is_destructive: true,
    ) {
      await Server.lines.delete(@decision.seen)
    }
  }

  action withdraw() {
    skip if running

    detail: Text = "{@name}. It stays on record, and never counts."
    if await dialog.confirm(
      "Withdraw this line?",
      detail: detail,
      accept: "Withdraw",
      is_destructive: true,
    ) {
      await Server.lines.withdraw(@decision.seen)
    }
  }

  <div class="line-buttons">
    <DecisionButtons line={line}/>
    if line.allowed.has(:correct) {
      <button class="small" aria-label="Edit {@name}" on.click={@is_correcting = true}>
        "Edit"
      </button>
    }
    if line.allowed.has(:delete) {
      <button class="small ghost" aria-label="Delete {@name}" on.click={delete()}>"Delete"</button>
    }
    if line.allowed.has(:withdraw) {
      <button class="small ghost" aria-label="Withdraw {@name}" on.click={withdraw()}>
        "Withdraw"
      </button>
    }
  </div>
  if @is_correcting {
    <CorrectionDialog line={line} on.close={@is_correcting = false}/>
  }
}
