// What an order asks a crew to do to a half.
pub table Job | label: Str {
  replace     | "Replace"
  inspect     | "Inspect"
}
