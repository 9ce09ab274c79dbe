// The dialog in which an officer orders the halves that they've picked.
import icons { Icon }
import widgets/dialog
import widgets/toasts
import ../../src/contractors { Choice }
import ../../src/orders { Pick }
import ./layout { Field }
import ./words

pub fn id_of(pick: Pick) -> Text { "{pick.home_id}/{pick.half.name}" }

// `picks` are as the officer saw them, and don't follow the screen behind. Any that a refusal names
// can be left out here, even one that's no longer on that screen.
pub view OrderDialog(picks: List<Pick>, contractors: [Choice], on.save, on.close) {
  var kept = picks
  live lead = @kept.count(pick => pick.condition is :lead)

  <dialog.Dialog aria-label="Order work" class="ordering" on.close={on.close()}>
    <h2>"Order {words.halves(@kept.size)}"</h2>
    <form
      on.submit={
        done: Text = "Ordered {words.halves(@kept.size)}."
        await Server.orders.make(@kept, form)
        toasts.show(done, kind: :success)
        on.save()
      }
    >
      <p>
        "{@lead.with_commas()} to replace, and {(@kept.size - @lead).with_commas()} to inspect."
      </p>
      <ul class="list picks">
        for pick in @kept key id_of(pick) {
          name = words.half_name(pick.address, pick.half)
          <li>
            <div>{name}</div>
            <button
              type="button"
              class="ghost icon small"
              aria-label="Leave out {name}"
              on.click={@kept.retain(other => other != pick)}
            >
              <Icon name={icons.x}/>
            </button>
          </li>
        }
      </ul>
      <div>
        <label>
          "From"
          <select name="contractor_id" required autofocus>
            <option value="">"Pick a contractor"</option>
            for contractor in contractors {
              <option value={contractor.id}>{contractor.name}</option>
            }
          </select>
        </label>
      </div>
      <Field label="Due day" name="due" type="date" required/>
      <footer>
        <button type="button" on.click={on.close()}>"Cancel"</button>
        <button class="primary" disabled={@kept.is_empty()}>"Make the orders"</button>
      </footer>
    </form>
  </dialog.Dialog>
}
