// What a search needs to know of a stack. It may look at millions, so a summary owns no memory.

part proofs/summaries

import ./ranges { Range }
import ./stacks { Shim, max_shims, total }
import ./windows { Window }

// A stack's kind ids, sorted upward, and then `no_id` for each shim that it has room for.
pub type Ids = (Int, Int, Int)

const no_id = Int.max_value()

fn with_id(ids: Ids, id: Int) -> Ids {
  (min(ids.0, id), max(ids.0, min(ids.1, id)), max(ids.1, min(ids.2, id)))
}

pub type Summary {
  pub readonly size: Int,
  pub readonly thickness: Range,
  ids: Ids,
  pub readonly shims: ProofOnly<List<Shim>>,
}
  claim @size == @shims.size and @size <= 3
  claim @thickness.span() == total(@shims)
  claim @ids == lowest_ids(@shims)

pub fn Summary.empty() -> Summary {
  claim result.shims.is_empty()

  Summary {
    size: 0,
    thickness: Range.exactly(0),
    ids: (no_id, no_id, no_id),
    shims: proof_only([]),
  }
}

pub fn Summary.with_shim(self, shim: Shim) -> Summary {
  require @size < max_shims
  claim result.shims == @shims + [shim]

  Summary {
    size: @size + 1,
    thickness: @thickness.plus(shim.thickness),
    ids: with_id(@ids, shim.id),
    shims: proof_only(@shims + [shim]),
  }
}

pub fn Summary.plus(self, other: Summary) -> Summary {
  require @size + other.size <= max_shims
  claim result.shims == @shims + other.shims

  proof ids_of_a_join(@shims, other.shims)
  Summary {
    size: @size + other.size,
    thickness: @thickness.plus(other.thickness),
    ids: with_id(with_id(with_id(@ids, other.ids.0), other.ids.1), other.ids.2),
    shims: proof_only(@shims + other.shims),
  }
}

pub fn Summary.shim_ids(self) -> List<Int> {
  claim result.is_sorted() and is_permutation(@shims.map(shim => shim.id), result)

  proof lowest_ids_are_all_of_them(@shims)
  copy [@ids.0, @ids.1, @ids.2][..@size]
}

// Whether it's at least as good as `other`, for a seat that has this mending window.
pub fn Summary.is_as_good(self, other: Summary, mending: Window) -> Bool {
  claim result == ranks_first(@shims, other.shims, mending)

  if @size != other.size { return @size < other.size }
  (margin, other_margin) = (mending.margin(@thickness), mending.margin(other.thickness))
  if margin != other_margin { margin > other_margin } else { @wins_tie(other) }
}

pub fn Summary.wins_tie(self, other: Summary) -> Bool {
  claim result == tie_goes_to(@shims, other.shims)

  (@thickness.width(), @ids) <= (other.thickness.width(), other.ids)
}

// ## What the claims mean

pub spec fn ranks_first(stack: [Shim], other: [Shim], mending: Window) -> Bool {
  if stack.size != other.size { return stack.size < other.size }
  lead = mending.room(total(stack)) - mending.room(total(other))
  lead > 0 or (lead == 0 and tie_goes_to(stack, other))
}

// It goes to the least total tolerance, and then to the lowest ids.
pub spec fn tie_goes_to(stack: [Shim], other: [Shim]) -> Bool {
  (width, other_width) = (total(stack).width(), total(other).width())
  width < other_width or (width == other_width and lowest_ids(stack) <= lowest_ids(other))
}

pub spec fn lowest_ids(stack: [Shim]) -> (Int, Int, Int) {
  claim result.0 <= result.1 <= result.2 <= no_id

  last = stack.last() else return (no_id, no_id, no_id)
  inserted(lowest_ids(stack[..stack.size - 1]), last.id)
}

spec fn inserted(ids: (Int, Int, Int), id: Int) -> (Int, Int, Int) {
  if id < ids.0 { return (id, ids.0, ids.1) }
  if id < ids.1 { return (ids.0, id, ids.1) }
  if id < ids.2 { (ids.0, ids.1, id) } else { ids }
}
