// A stack is the shims that one seat holds. A kind may repeat, and their order doesn't matter.

// What's shown as a stack's `shim_id`.
pub fn only_id(ids: [Int]) -> Int? {
  if ids is [only] { only } else { none }
}
