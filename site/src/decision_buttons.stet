// An officer's buttons, which accept or return lines.
import calls
import icons { Icon }
import widgets/dialog
import widgets/toasts
import ../../src/lines { Version }
import ../../src/review { Returning }
import ../../src/shown_line { ShownLine }
import ./words

pub view DecisionButtons(line: ShownLine) {
  live accepting = calls.deciding_on(List.filled(1, line.version))
  live name = words.line_name(line)
  live is_credit_taken = line.warnings.any(it => it is :also_replaced(other) and other.is_accepted)
  var is_returning = false

  // Only the dialog shows this warning, so a press is only stopped by a change while that's open.
  live warning = if @is_returning { line.would_clear } else { none }
  live returning = calls.deciding_on(Returning { version: line.version, warning: @warning })

  action accept() {
    skip if running

    known = copy line.warnings
    warnings = known.map(words.warning).join(" ")
    if known.is_empty()
        or await dialog.confirm(
          "Accept it despite this?",
          detail: warnings,
          accept: "Accept anyway",
        ) {
      await Server.review.accept(@accepting.seen, known)
    }
  }

  if line.allowed.has(:accept) and not @is_credit_taken {
    <button class="small" aria-label="Accept {@name}" on.click={accept()}>
      <Icon name={icons.check}/>"Accept"
    </button>
  }
  if line.allowed.has(:send_back) {
    <button class="small ghost" aria-label="Return {@name}" on.click={@is_returning = true}>
      "Return"
    </button>
  }
  if @is_returning {
    <dialog.Dialog aria-label="Return a line" on.close={@is_returning = false}>
      <h2>"Return to {line.contractor}"</h2>
      <form
        on.submit={
          await Server.review.send_back(@returning.seen, form)
          @is_returning = false
        }
      >
        <p>"{@name}: {words.deed(words.work_in(line.version.fields)).lower_ascii()}."</p>
        if line.version.status is :accepted {
          <p class="alert warning">
            "This line has been accepted. Once it's returned it stops counting, and any credit goes with it."
          </p>
        }
        if @warning is some(clearing) {
          <p class="alert danger clearing" role="alert">{words.clearing(clearing)}</p>
        }
        <div>
          <label>
            "What's wrong?" <textarea name="reason" rows="3" required autofocus></textarea>
          </label>
        </div>
        <footer>
          <button type="button" on.click={@is_returning = false}>"Cancel"</button>
          <button class="primary">"Return the line"</button>
        </footer>
      </form>
    </dialog.Dialog>
  }
}

// `lines` are those that have no warnings. Each of the rest has to be decided by itself.
pub view AcceptAllButton(lines: List<Version>) {
  live decision = calls.deciding_on(lines)
  live counted = lines.size.with_noun("line", "lines")

  action accept_all() {
    skip if running

    done: Text = "Accepted {@counted}."
    detail = "They start counting at once. Lines that have a warning are left for you to decide."
    if await dialog.confirm("Accept {@counted}?", detail: detail, accept: "Accept them") {
      await Server.review.accept(@decision.seen, [])
      toasts.show(done, kind: :success)
    }
  }

  if lines.is_empty() { return }
  <button class="primary" on.click={accept_all()}>
    <Icon name={icons.check_check}/>"Accept {@counted} with no warnings"
  </button>
}
