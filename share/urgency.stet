// The groups that the work left is in, with the most urgent first.
pub table Group | label: Str {
  partial       | "Partial replacement"
  lead          | "Other lead"
  suspect       | "Unknown, beside lead or replaced"
  unknown       | "Other unknown"
}
