// Where a volunteer is. Someone on a break is still on duty, since they'll be back to review.
pub table Duty | label: Str   | is_on: Bool {
  working      | "On duty"    | true
  on_break     | "On a break" | true
  off          | "Off duty"   | false
  former       | "Has left"   | false
}
