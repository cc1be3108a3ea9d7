import random

fn random_window(edit rng: random.Rng) -> Window {
  thinnest = rng.between(-3, 35)
  Window { thinnest, thickest: thinnest + rng.between(-2, 14) }
}

// Each is sorted by id.
fn every_stack(kinds: [Shim]) -> List<List<Shim>> {
  var found: List<List<Shim>> = [[]]
  for kind in kinds {
    found =
      found.flat_map(stack => List.filled_by(4 - stack.size, n => stack + List.filled(n, kind)))
  }

  found
}

// Lower is better. It's none if the stack doesn't meet the need.
fn plain_rank(stack: [Shim], need: Need, stock: [Shim]) -> (Int, Int, Int, List<Int>)? {
  var leaving = copy need.fitted, on_hand = copy stock, entering = List<Shim>()
  for shim in stack {
    if leaving.find(shim) is some(at) {
      leaving.remove(at)
    } else {
      entering.push(on_hand.remove(try on_hand.find(shim)))
    }
  }

  (whole, added, removed) = (thickness_of(stack), thickness_of(entering), thickness_of(leaving))
  if added.low < removed.high and whole.low < need.sparing.thinnest { return none }
  if added.high > removed.low and whole.high > need.sparing.thickest { return none }
  margin = min(whole.low - need.mending.thinnest, need.mending.thickest - whole.high)
  if margin < 0 { return none }
  (stack.size, -margin, whole.high - whole.low, stack.map(shim => shim.id))
}

test "the search finds the same stack as trying every one" {
  var rng = random.new(1), sizes = List<Int?>()
  for _ in 0..5_000 {
    kinds =
      List.filled_by(6, id => Shim { id, thickness: Range.around(3 + rng.below(10), rng.below(3)) })
    var stock = kinds.flat_map(kind => List.filled(rng.below(4), kind))
    rng.shuffle(edit stock)
    fitted = List.filled_by(rng.below(4), _ => kinds[rng.below(kinds.size)])
    mending = random_window(edit rng)
    need = Need {
      fitted,
      mending,
      sparing: if rng.below(3) == 0 { mending } else { random_window(edit rng) },
    }

    expected = every_stack(kinds).filter_map(stack => plain_rank(stack, need, stock)).min()
    found = Catalog.of(stock, mending.thickest).best(need)
    expect found?.shim_ids() == expected.map(rank => rank.3)
    sizes.push(found?.size)
  }

  // Otherwise the needs would be too dull to show much.
  for size in 0..=3 { expect sizes.count(seen => seen == size) >= 100 }
}
