// A return's stage, without who has it.
pub table Phase | label: Str         | is_open: Bool | is_prepared: Bool {
  waiting       | "Waiting"          | true          | false
  preparing     | "Being prepared"   | true          | false
  prepared      | "Ready for review" | true          | true
  reviewing     | "In review"        | true          | true
  done          | "Done"             | false         | true
  withdrawn     | "Client left"      | false         | false
  combined      | "Combined"         | false         | false
}
