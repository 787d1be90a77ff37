// What the scripts in this folder that are written in Stet have in common.

pub fn insist(holds: Bool, rule: Str) {
  if not holds { panic("{rule}") }
}
