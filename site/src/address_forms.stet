// The dialogs in which an officer adds an address or changes one.
import editing { Draft }
import text_search
import widgets/combobox
import widgets/dialog
import widgets/toasts
import ../../src/homes { Place }
import ./layout { Field }

pub view NewAddressDialog(on.close) {
  var draft = Draft<Place>.blank()

  <dialog.Dialog aria-label="New address" on.close={on.close()}>
    <h2>"New address"</h2>
    <form
      edits={edit @draft}
      key={1}
      on.submit={
        _ = await Server.homes.add(form)
        toasts.show("The address is on the list.", kind: :success)
        on.close()
      }
    >
      <PlaceFields place={edit @draft}/>
      <footer>
        <button type="button" on.click={on.close()}>"Cancel"</button>
        <button class="primary">"Add"</button>
      </footer>
    </form>
  </dialog.Dialog>
}

pub view ChangeAddressDialog(id: Text, place: Place, on.close) {
  var draft = Draft.of(place)

  <dialog.Dialog aria-label="Change an address" on.close={on.close()}>
    <h2>"Change an address"</h2>
    <form
      edits={edit @draft}
      key={id}
      on.submit={
        await Server.homes.change(id, form)
        on.close()
      }
    >
      <PlaceFields place={edit @draft}/>
      <footer>
        <button type="button" on.click={on.close()}>"Cancel"</button>
        <button class="primary">"Save"</button>
      </footer>
    </form>
  </dialog.Dialog>
}

view PlaceFields(edit place: Draft<Place>) {
  live known = Server.homes.neighborhoods()
  live typed = @place.neighborhood.text()
  live offered =
    (@known else []).filter(name => name != @typed and text_search.contains(name, @typed))

  <Field label="Address" value={edit @place.address} placeholder="412 Alder St" required autofocus/>
  <div>
    <label>
      "Neighborhood"
      <combobox.Combobox
        text={@typed}
        options={@offered}
        form-part={edit @place.neighborhood}
        required
        on.input={editing.enter(edit @place.neighborhood, value)}
        on.pick={editing.enter(edit @place.neighborhood, value)}
      >
        view row(name) { {name} }
      </combobox.Combobox>
    </label>
  </div>
}
