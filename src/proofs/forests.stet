part of forests

proof fn chain_stays_in_its_tree(forest: Forest, links: [Link], from: Int, to: Int) {
  require forest.has_chain(links, from, to)
  claim forest.root(from) == forest.root(to)

  if links.last() is some(last) {
    chain_stays_in_its_tree(forest, links[..links.size - 1], from, last.start())
  }
}

// The face that's reached by climbing from `face` until it's no deeper than `depth`.
spec fn Forest.ancestor(self, face: Int, depth: Int) -> Int {
  decreases @depth(face)
  claim result == face or @places.has(result)

  up = @places.get(face)?.up else return face
  if @depth(face) <= depth { face } else { @ancestor(up.end(), depth) }
}

proof fn ancestors_are_in_line(forest: Forest, face: Int, depth: Int) {
  decreases forest.depth(face)
  claim if forest.depth(forest.ancestor(face, depth + 1)) == depth + 1
      and forest.places.get(forest.ancestor(face, depth + 1))?.up is some(up) {
    forest.ancestor(face, depth) == up.end()
  }

  if forest.places.get(face)?.up is some(up) { ancestors_are_in_line(forest, up.end(), depth) }
}

// A chain begins by going down toward its end if that's below its start, and otherwise by climbing.
// So its ends decide its first link.
proof fn first_link_heads_for_the_end(forest: Forest, links: [Link], from: Int, to: Int) {
  require forest.has_chain(links, from, to), has_no_repeats(links)
  claim links.is_empty() == (from == to)
  claim if links.first() is some(first) {
    if forest.places.get(from)?.up == first {
      forest.ancestor(to, forest.depth(from)) != from
    } else {
      forest.places.get(first.end())?.up == first.reversed()
        and forest.ancestor(to, forest.depth(from) + 1) == first.end()
        and forest.ancestor(to, forest.depth(from)) == from
    }
  }

  if links.first() is some(first) {
    first_link_heads_for_the_end(forest, links[1..], first.end(), to)
    ancestors_are_in_line(forest, to, forest.depth(from) - 1)
    ancestors_are_in_line(forest, to, forest.depth(from))
  }
}
