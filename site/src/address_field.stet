// The address in a line's form.
//
// An officer may change an address into another while the form is open, and the home keeps its id.
// So the form also sends the address as it read when it was chosen, and the server refuses the line
// if the home is no longer listed under that. Nothing here updates a choice once it's made.
import editing { Draft }
import widgets/combobox
import ../../share/address
import ../../src/homes

// A home, with its address as that read when it was chosen.
pub data ChosenHome { id: Text, address: Text }

// Knows which home a form has. `given` is the one that it has until its writer picks one: the saved
// line's, or that of the record or the order that it was opened from.
pub helper home_choice(given: ChosenHome?) {
  var at_start = given

  // It reads as it did when the form opened, unless a colleague has moved the line to another home.
  live given_as_seen = if given?.id == @at_start?.id { @at_start } else { given }

  // The field keeps a pick's address as its text. A home that it was given has only an id there.
  pub fn home_in(field: Draft<Text?>) -> ChosenHome? {
    id = try field.value()
    is_picked = field.text() != @given_as_seen?.id
    if is_picked { ChosenHome { id, address: field.text() } } else { @given_as_seen }
  }

  // Gives what the form's request has to quote.
  pub fn address_in(field: Draft<Text?>) -> Text { home_in(field)?.address else "" }

  // The form's next line begins with the address as it now reads.
  pub fn start_over() { @at_start = given }
}

pub view AddressField(edit field: Draft<Text?>, choice: home_choice) {
  var typed = ""
  live chosen = choice.home_in(@field)
  live found = Server.homes.suggest(@typed)

  // The field goes by the labels of its options, so the chosen one keeps its own until a new
  // search.
  live is_new_search = not @typed.is_empty() and @typed != @chosen?.address
  live options = @found.map(all => all.map(it => match @chosen {
    some(home) if home.id == it.id and not @is_new_search => option_for(home)
    else => combobox.Option { value: it.id, label: it.address }
  }))

  // A search also finds neighbors, so Enter only picks by itself if this is the very home.
  live is_listed =
    @found?.first() is some(best) and address.key(best.address) == address.key(@typed)

  <div>
    <label>
      "Address"
      <combobox.SelectField
        value={edit @field}
        options={@options}
        saved={@chosen.map(option_for)}
        mode={if @is_listed { :auto_highlight } else { :suggest }}
        no_options="That isn't on the program's list. An officer can add it."
        not_an_option="Pick an address from the program's list."
        placeholder="Start typing a number or a street"
        required
        on.search={@typed = value}
      />
    </label>
  </div>
}

fn option_for(home: ChosenHome) -> combobox.Option {
  combobox.Option { value: home.id, label: home.address }
}
