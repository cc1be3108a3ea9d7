part of forests

proof fn chain_stays_in_its_tree(forest: Forest, links: [Link], from: Int, to: Int) {
  require forest.has_chain(links, from, to)
  claim forest.root(from) == forest.root(to)

  if links.last() is some(last) {
    chain_stays_in_its_tree(forest, links[..links.size - 1], from, last.start())
  }
}

// The face that's reached by climbing from `face` until it's no deeper than `depth`.
spec fn Forest.ancestor(self, face: Int, depth: Int) -> Int {
  decreases @depth(face)
  claim result == face or @places.has(result)

  up = @places.get(face)?.up else return face
  if @depth(face) <= depth { face } else { @ancestor(up.end(), depth) }
}

proof fn ancestors_are_in_line(forest: Forest, face: Int, depth: Int) {
  decreases forest.depth(face)
  claim if forest.depth(forest.ancestor(face, depth + 1)) == depth + 1
      and forest.places.get(forest.ancestor(face, depth + 1))?.up is some(up) {
    forest.ancestor(face, depth) == up.end()
  }

  if forest.places.get(face)?.up is some(up) { ancestors_are_in_line(forest, up.end(), depth) }
}

// A chain begins by going down toward its end if that's below its start, and otherwise by climbing.
// So its ends decide its first link.
proof fn first_link_heads_for_the_end(forest: Forest, links: [Link], from: Int, to: Int) {
  require forest.has_chain(links, from, to), has_no_repeats(links)
  claim links.is_empty() == (from == to)
  claim if links.first() is some(first) {
    if forest.places.get(from)?.up == first {
      forest.ancestor(to, forest.depth(from)) != from
    } else {
      forest.places.get(first.end())?.up == first.reversed()
        and forest.ancestor(to, forest.depth(from) + 1) == first.end()
        and forest.ancestor(to, forest.depth(from)) == from
    }
  }

  if links.first() is some(first) {
    first_link_heads_for_the_end(forest, links[1..], first.end(), to)
    ancestors_are_in_line(forest, to, forest.depth(from) - 1)
    ancestors_are_in_line(forest, to, forest.depth(from))
  }
}

// Whether the climb from `face` to its root crosses the dimension.
spec fn is_below(places: Map<Int, Place>, face: Int, dimension: Dimension) -> Bool {
  decreases max(places.get(face)?.depth else 0, 0)

  place = places.get(face) else return false
  up = place.up else return false
  parent = places.get(up.end()) else return false
  up.dimension == dimension
    or (0 <= parent.depth < place.depth and is_below(places, up.end(), dimension))
}

spec fn side_below(places: Map<Int, Place>, dimension: Dimension) -> Side {
  claim every face: Int { result.faces.has(face) == is_below(places, face, dimension) }

  Side { faces: places.keys().filter(face => is_below(places, face, dimension)) }
}

proof fn a_branch_holds_what_is_below_it(
  places: Map<Int, Place>,
  dimensions: [Dimension],
  dimension: Dimension,
  other: Dimension,
) {
  require are_hung(places, dimensions), is_branch(places, other)
  claim side_below(places, dimension).splits(other.from, other.to) == (other == dimension)

  nothing_above_is_below(places, dimensions, other, other.from)
}

proof fn nothing_above_is_below(
  places: Map<Int, Place>,
  dimensions: [Dimension],
  dimension: Dimension,
  face: Int,
) {
  require are_hung(places, dimensions)
  decreases places.get(face)?.depth else 0
  claim if is_below(places, face, dimension) {
    (places.get(face)?.depth else 0)
      >= max(places.get(dimension.from)?.depth else 0, places.get(dimension.to)?.depth else 0)
  }

  if places.get(face)?.up is some(up) {
    nothing_above_is_below(places, dimensions, dimension, up.end())
  }
}

// If no branch leaves a side, each face is on the same side as its root.
proof fn a_tree_is_on_one_side(
  places: Map<Int, Place>,
  dimensions: [Dimension],
  dimension: Dimension,
  side: Side,
  face: Int,
) {
  require are_hung(places, dimensions), side.hangs_by(dimension, dimensions)
  require not is_branch(places, dimension)
  decreases places.get(face)?.depth else 0
  claim if places.get(face) is some(place) { not side.splits(face, place.root) }

  if places.get(face)?.up is some(up) {
    a_tree_is_on_one_side(places, dimensions, dimension, side, up.end())
  }
}

proof fn what_is_left_out_closes_a_loop(
  places: Map<Int, Place>,
  dimensions: [Dimension],
  dimension: Dimension,
) {
  require are_hung(places, dimensions), are_spanned(places, dimensions)
  require dimensions.has(dimension), not is_branch(places, dimension)
  claim not is_on_no_loop(dimensions, dimension)

  prove every side: Side {
    if side.hangs_by(dimension, dimensions) { false }
  } by {
    a_tree_is_on_one_side(places, dimensions, dimension, side, dimension.from)
    a_tree_is_on_one_side(places, dimensions, dimension, side, dimension.to)
  }
}

proof fn all_hang_unless_there_is_a_loop(places: Map<Int, Place>, dimensions: [Dimension]) {
  require are_hung(places, dimensions), are_spanned(places, dimensions)
  claim (every dimension in dimensions { is_branch(places, dimension) })
    == every dimension in dimensions { is_on_no_loop(dimensions, dimension) }

  if dimensions.first_where(dimension => not is_branch(places, dimension)) is some(left_out) {
    what_is_left_out_closes_a_loop(places, dimensions, left_out)
  } else {
    prove every dimension in dimensions { is_on_no_loop(dimensions, dimension) } by {
      prove every other in dimensions {
        side_below(places, dimension).splits(other.from, other.to) == (other == dimension)
      } by {
        a_branch_holds_what_is_below_it(places, dimensions, dimension, other)
      }
    }
  }
}

// Whether `looped` has all of the loop that `closer` closes, if it closes one.
spec fn has_loop_of(looped: Set<Dimension>, places: Map<Int, Place>, closer: Dimension) -> Bool {
  is_branch(places, closer)
    or (looped.has(closer) and every branch: Dimension {
      if side_below(places, branch).splits(closer.from, closer.to) { looped.has(branch) }
    })
}

proof fn a_chain_crosses_once(links: [Link], from: Int, to: Int, side: Side, only: Dimension) {
  require leads(links, from, to), has_no_repeats(links)
  require every link in links {
    side.splits(link.dimension.from, link.dimension.to) == (link.dimension == only)
  }

  claim side.splits(from, to) == any link in links { link.dimension == only }

  if links.last() is some(last) {
    a_chain_crosses_once(links[..links.size - 1], from, last.start(), side, only)
  }
}

proof fn its_chain_is_the_loop(
  forest: Forest,
  dimensions: [Dimension],
  closer: Dimension,
  links: [Link],
) {
  require every branch in forest.dimensions { dimensions.has(branch) }
  require dimensions.has(closer), not is_branch(forest.places, closer)
  require forest.has_chain(links, closer.from, closer.to), has_no_repeats(links)
  claim every link in links { not is_on_no_loop(dimensions, link.dimension) } by {
    prove every side: Side {
      if side.hangs_by(link.dimension, dimensions) { false }
    } by {
      a_chain_crosses_once(links, closer.from, closer.to, side, link.dimension)
    }
  }

  claim every branch: Dimension {
    if side_below(forest.places, branch).splits(closer.from, closer.to) {
      any link in links { link.dimension == branch }
    }
  } by {
    spec side = side_below(forest.places, branch)
    prove every link in links {
      side.splits(link.dimension.from, link.dimension.to) == (link.dimension == branch)
    } by {
      a_branch_holds_what_is_below_it(forest.places, forest.dimensions, branch, link.dimension)
    }

    a_chain_crosses_once(links, closer.from, closer.to, side, branch)
  }
}

proof fn no_loop_is_missed(
  places: Map<Int, Place>,
  dimensions: [Dimension],
  looped: Set<Dimension>,
  dimension: Dimension,
) {
  require are_hung(places, dimensions), not looped.has(dimension)
  require every other in dimensions { has_loop_of(looped, places, other) }
  claim is_on_no_loop(dimensions, dimension)

  spec side = side_below(places, dimension)
  prove every other in dimensions {
    if is_branch(places, other) { side.splits(other.from, other.to) == (other == dimension) }
  } by {
    a_branch_holds_what_is_below_it(places, dimensions, dimension, other)
  }
}

proof fn only_its_chain_is_between(dimensions: [Dimension], links: [Link], pair: (Int, Int)) {
  require leads(links, pair.0, pair.1), has_no_repeats(links)
  require every link in links { dimensions.has(link.dimension) }
  claim every dimension in dimensions {
    if is_on_no_loop(dimensions, dimension) {
      may_be_between(dimensions, dimension, pair)
        == any link in links { link.dimension == dimension }
    }
  } by {
    prove every side: Side {
      if side.hangs_by(dimension, dimensions) {
        side.splits(pair.0, pair.1) == any link in links { link.dimension == dimension }
      }
    } by {
      a_chain_crosses_once(links, pair.0, pair.1, side, dimension)
    }
  }
}

// This side, with each face of one tree moved onto it or off it.
spec fn Forest.flip_tree(self, side: Side, face: Int) -> Side {
  claim every other: Int {
    result.faces.has(other) == (side.faces.has(other) != @is_in_tree(other, face))
  }

  known = side.faces + @places.keys() + [face]
  prove every other: Int {
    if side.faces.has(other) or @is_in_tree(other, face) { known.has(other) }
  }

  Side { faces: known.filter(other => side.faces.has(other) != @is_in_tree(other, face)) }
}

spec fn Forest.is_in_tree(self, other: Int, face: Int) -> Bool {
  other == face or (@places.get(other) is some(place) and @places.get(face)?.root == place.root)
}

// No dimension leaves a tree, so a whole tree can be put on either side.
proof fn any_may_join_two_trees(forest: Forest, dimensions: [Dimension], pair: (Int, Int)) {
  require are_spanned(forest.places, dimensions), not forest.is_in_tree(pair.1, pair.0)
  claim every dimension in dimensions {
    if is_on_no_loop(dimensions, dimension) { may_be_between(dimensions, dimension, pair) }
  } by {
    prove every side: Side {
      if side.hangs_by(dimension, dimensions) { may_be_between(dimensions, dimension, pair) }
    } by {
      spec flipped = forest.flip_tree(side, pair.0)
      prove flipped.hangs_by(dimension, dimensions)

      // So one of the two sides splits the pair.
      prove flipped.splits(pair.0, pair.1) != side.splits(pair.0, pair.1)
    }
  }
}

spec fn Extreme.takes_to_its_end(self, link: Link) -> Bool {
  @length(link.dimension)
    == if link.is_forward == @is_most { longest(link.dimension) } else { shortest(link.dimension) }
}

proof fn lengths_add_up(forest: Forest, mold: Extreme, links: [Link], from: Int, to: Int) {
  require forest.has_chain(links, from, to), every link in links { mold.takes_to_its_end(link) }
  claim if mold.is_most {
    forest.span(mold, from, to) == links.sum(link => most_travel(link))
  } else {
    forest.span(mold, from, to) == links.sum(link => least_travel(link))
  }

  if links.last() is some(last) {
    lengths_add_up(forest, mold, links[..links.size - 1], from, last.start())
  }
}
