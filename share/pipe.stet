// The words for a home's water pipe, which the server and the page both use.
import time

// The street half runs from the main to the curb, and the private half from there to the house.
pub table Half | label: Str {
  street       | "Street half"
  private      | "Private half"
}

pub fn Half.other(self) -> Half {
  if self is :street { :private } else { :street }
}

// Galvanized steel holds on to lead from the pipe before it, so it has to be replaced too.
pub table Material | label: Str         | shows: Condition {
  lead             | "Lead"             | :lead
  galvanized       | "Galvanized steel" | :lead
  copper           | "Copper"           | :lead_free
  plastic          | "Plastic"          | :lead_free
  iron             | "Cast iron"        | :lead_free
  unknown          | "Couldn't tell"    | :unknown
}

// What a contractor did to one half. `material` is what they found, before any replacement.
pub data Work { half: Half, material: Material, is_replaced: Bool, day: time.Date }

// What the accepted lines show about one half.
pub table Condition | label: Str     | is_clear: Bool {
  replaced          | "Replaced"     | true
  lead_free         | "Free of lead" | true
  lead              | "Lead"         | false
  unknown           | "Unknown"      | false
}

pub data Pipe { street: Condition, private: Condition }

pub fn Pipe.condition(self, half: Half) -> Condition {
  if half is :street { @street } else { @private }
}

pub table Standing | label: Str {
  finished         | "Finished"
  half_done        | "Half done"
  lead             | "Lead"
  unknown          | "Unknown"
}
