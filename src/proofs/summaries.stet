part of summaries

proof fn lowest_ids_are_all_of_them(stack: [Shim]) {
  require stack.size <= 3

  spec ids = lowest_ids(stack)
  claim is_permutation(stack.map(shim => shim.id), [ids.0, ids.1, ids.2][..stack.size])
  claim every at in stack.size..3 { [ids.0, ids.1, ids.2][at] == no_id }

  if not stack.is_empty() { lowest_ids_are_all_of_them(stack[..stack.size - 1]) }
}

proof fn ids_of_a_join(first: [Shim], second: [Shim]) {
  spec more = lowest_ids(second)
  claim lowest_ids(first + second)
    == inserted(inserted(inserted(lowest_ids(first), more.0), more.1), more.2)

  if second.last() is some(last) { ids_of_a_join(first, second[..second.size - 1]) }
}

proof fn any_shim_may_come_last(stack: [Shim], at: Int) {
  require 0 <= at < stack.size
  claim lowest_ids(stack) == inserted(lowest_ids(stack.without(at)), stack[at].id)

  if at < stack.size - 1 { any_shim_may_come_last(stack[..stack.size - 1], at) }
}

pub proof fn order_is_ignored(stack: [Shim], other: [Shim]) {
  require is_permutation(stack, other)
  claim stack.size == other.size and total(stack) == total(other)
  claim lowest_ids(stack) == lowest_ids(other)

  if stack.last() is some(last) and other.find(last) is some(at) {
    any_shim_may_come_last(other, at)
    order_is_ignored(stack[..stack.size - 1], other.without(at))
  }
}

pub proof fn shared_shims_break_no_tie(shared: [Shim], stack: [Shim], other: [Shim]) {
  require tie_goes_to(stack, other)
  claim tie_goes_to(shared + stack, shared + other)

  ids_of_a_join(shared, stack)
  ids_of_a_join(shared, other)
}
