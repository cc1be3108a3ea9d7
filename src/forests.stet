// Finds the chain between two faces. Dimensions that have no loop form trees, so each face is hung
// below a root, and a chain climbs from both of its ends until they meet.

part proofs/forests

import ./chains { Dimension, Link, could_be, leads, least_travel, longest, most_travel, shortest }

// `up` leads one step nearer the root, and is none for the root itself.
data Place { root: Int, depth: Int, up: Link? }

pub type Forest { pub readonly dimensions: List<Dimension>, places: Map<Int, Place> }
  claim are_hung(@places, @dimensions)
  claim every dimension in @dimensions { is_branch(@places, dimension) }

// Returns none if the dimensions close a loop.
pub fn Forest.of(take dimensions: List<Dimension>) -> Forest? {
  claim (result is not none)
    == every dimension in old dimensions { is_on_no_loop(old dimensions, dimension) }
  claim if result is some(forest) { forest.dimensions == old dimensions }

  places = hang(dimensions)
  proof all_hang_unless_there_is_a_loop(places, dimensions)
  if not dimensions.all(dimension => is_branch(places, dimension)) { return none }
  Forest { dimensions, places }
}

pub fn Forest.joins(self, from: Int, to: Int) -> Bool { @root(from) == @root(to) }

// Returns the chain that leads from one face to the other, or none if nothing joins them.
pub fn Forest.chain(self, from: Int, to: Int) -> List<Link>? {
  claim (result is not none) == @joins(from, to)
  claim if result is some(links) { @has_chain(links, from, to) and has_no_repeats(links) }

  if not @joins(from, to) { return none }

  var near = from, outward = List<Link>(), far = to, homeward = List<Link>()
  while near != far {
    invariant @root(near) == @root(far)
    invariant @has_chain(outward, from, near) and @has_chain(homeward, to, far)
    invariant every link in outward { @is_passed(link, near, far) }
    invariant every link in homeward { @is_passed(link, near, far) }
    invariant has_no_repeats(outward) and has_no_repeats(homeward)
    invariant every a in outward {
      every b in homeward { a.dimension != b.dimension }
    }

    if @depth(near) >= @depth(far) {
      link = @up(near)
      outward.push(link)
      near = link.end()
    } else {
      link = @up(far)
      homeward.push(link)
      far = link.end()
    }
  }

  outward + homeward.reversed().map(link => link.reversed())
}

// For dimensions that needn't be a forest. Each that's left out of one closes a loop, with the
// chain between its faces.
pub fn on_loops(dimensions: [Dimension]) -> Set<Dimension> {
  claim every dimension in dimensions {
    result.has(dimension) == not is_on_no_loop(dimensions, dimension)
  }

  forest = Forest.spanning(dimensions)
  var looped = Set<Dimension>()
  for at, dimension in dimensions {
    invariant every found in looped { not is_on_no_loop(dimensions, found) }
    invariant every passed in dimensions[..at] { has_loop_of(looped, forest.places, passed) }

    if is_branch(forest.places, dimension) { continue }
    links = forest.chain(dimension.from, dimension.to) else panic("its faces hang in one tree")
    proof what_is_left_out_closes_a_loop(forest.places, dimensions, dimension)
    proof its_chain_is_the_loop(forest, dimensions, dimension, links)
    looped.add(dimension)
    spec earlier = looped
    for done, link in links {
      invariant every found in looped { not is_on_no_loop(dimensions, found) }
      invariant every found in earlier { looped.has(found) }
      invariant every passed in links[..done] { looped.has(passed.dimension) }

      looped.add(link.dimension)
    }
  }

  prove every dimension in dimensions {
    if not looped.has(dimension) { is_on_no_loop(dimensions, dimension) }
  } by {
    no_loop_is_missed(forest.places, dimensions, looped, dimension)
  }

  looped
}

// The dimensions that may lie between a pair of faces, of those that are on no loop. If nothing
// joins a pair yet, any dimension may turn out to.
pub fn between(dimensions: [Dimension], pairs: [(Int, Int)]) -> Set<Dimension> {
  claim every dimension in dimensions {
    if is_on_no_loop(dimensions, dimension) {
      result.has(dimension) == any pair in pairs { may_be_between(dimensions, dimension, pair) }
    }
  }

  forest = Forest.spanning(dimensions)
  var found = Set<Dimension>()
  for at, pair in pairs {
    invariant every dimension in dimensions {
      if is_on_no_loop(dimensions, dimension) {
        found.has(dimension)
          == any passed in pairs[..at] { may_be_between(dimensions, dimension, passed) }
      }
    }

    links = forest.chain(pair.0, pair.1) else {
      proof any_may_join_two_trees(forest, dimensions, pair)
      return Set.of(dimensions)
    }

    proof only_its_chain_is_between(dimensions, links, pair)
    found.extend(links.map(link => link.dimension))
  }

  found
}

// Leaves out each dimension that closes a loop.
fn Forest.spanning(dimensions: [Dimension]) -> Forest {
  claim are_hung(result.places, dimensions) and are_spanned(result.places, dimensions)
  claim every branch in result.dimensions { dimensions.has(branch) }

  places = hang(dimensions)
  Forest { dimensions: dimensions.filter(dimension => is_branch(places, dimension)), places }
}

// A face that no dimension names is a tree by itself.
fn Forest.root(self, face: Int) -> Int { @places.get(face)?.root else face }

fn Forest.depth(self, face: Int) -> Int { @places.get(face)?.depth else 0 }

fn Forest.up(self, face: Int) -> Link {
  @places.get(face)?.up else panic("a chain never climbs past a root")
}

// Gives every face a place. A dimension that closes a loop is left out.
fn hang(dimensions: [Dimension]) -> Map<Int, Place> {
  claim are_hung(result, dimensions) and are_spanned(result, dimensions)

  links_from = links_by_start(dimensions)
  var places = Map<Int, Place>()
  for root, _ in links_from {
    invariant are_hung(places, dimensions) and are_reached(places, dimensions, [])
    invariant every face, _ in links_from { _rest.has(face) or places.has(face) }

    if places.has(root) { continue }

    places[root] = Place { root, depth: 0, up: none }
    spec earlier = places
    var waiting: List<Int> = [root]
    while waiting.pop() is some(face) {
      invariant are_hung(places, dimensions) and are_reached(places, dimensions, waiting)
      invariant every other, _ in earlier { places.has(other) }
      invariant every other in waiting { places.get(other)?.root == root }

      for at, link in links_from[face] {
        invariant are_hung(places, dimensions) and are_reached(places, dimensions, waiting + [face])
        invariant every other, _ in earlier { places.has(other) }
        invariant every other in waiting { places.get(other)?.root == root }
        invariant places.get(face)?.root == root
        invariant every passed in links_from[face][..at] { places.has(passed.end()) }

        if places.has(link.end()) { continue }
        places[link.end()] = Place {
          root: places[face].root,
          depth: places[face].depth + 1,
          up: link.reversed(),
        }

        waiting.push(link.end())
      }
    }
  }

  places
}

fn links_by_start(dimensions: [Dimension]) -> Map<Int, List<Link>> {
  claim every face, links in result {
    every link in links { link.start() == face and dimensions.has(link.dimension) }
  }

  claim every dimension in dimensions { is_listed(result, dimension) }

  var links_from = Map<Int, List<Link>>()
  for at, dimension in dimensions {
    invariant every passed in dimensions[..at] { is_listed(links_from, passed) }

    links_from.get_or_insert(dimension.from, []).push(Link { dimension, is_forward: true })
    links_from.get_or_insert(dimension.to, []).push(Link { dimension, is_forward: false })
  }

  links_from
}

// Whether one of the dimension's faces hangs by it.
fn is_branch(places: Map<Int, Place>, dimension: Dimension) -> Bool {
  places.get(dimension.from)?.up == Link { dimension, is_forward: true }
    or places.get(dimension.to)?.up == Link { dimension, is_forward: false }
}

// ## What the claims mean

pub spec fn Forest.has_chain(self, links: [Link], from: Int, to: Int) -> Bool {
  leads(links, from, to) and every link in links { @dimensions.has(link.dimension) }
}

pub spec fn has_no_repeats(links: [Link]) -> Bool {
  every i in 0..links.size {
    every j in 0..i { links[i].dimension != links[j].dimension }
  }
}

// Some of a mold's faces.
pub spec data Side { faces: List<Int> }

pub spec fn Side.splits(self, from: Int, to: Int) -> Bool { @faces.has(from) != @faces.has(to) }

// Whether `dimension`, and no other, joins this side to the rest of the mold.
pub spec fn Side.hangs_by(self, dimension: Dimension, dimensions: [Dimension]) -> Bool {
  every other in dimensions { @splits(other.from, other.to) == (other == dimension) }
}

// A loop that left such a side would have no other way back.
pub spec fn is_on_no_loop(dimensions: [Dimension], dimension: Dimension) -> Bool {
  any side: Side { side.hangs_by(dimension, dimensions) }
}

pub spec fn may_be_between(
  dimensions: [Dimension],
  dimension: Dimension,
  pair: (Int, Int),
) -> Bool {
  any side: Side {
    side.hangs_by(dimension, dimensions) and side.splits(pair.0, pair.1)
  }
}

// The mold whose parts make this chain go as far along the axis as it can, or as little.
spec data Extreme { links: List<Link>, is_most: Bool }

spec fn Extreme.length(self, dimension: Dimension) -> Int {
  if @links.has(Link { dimension, is_forward: @is_most }) {
    longest(dimension)
  } else {
    shortest(dimension)
  }
}

// Where a face is in that mold, if each root is at 0.
spec fn Forest.position(self, mold: Extreme, face: Int) -> Int {
  decreases @depth(face)

  up = @places.get(face)?.up else return 0
  length = mold.length(up.dimension)
  @position(mold, up.end()) + if up.is_forward { -length } else { length }
}

spec fn Forest.span(self, mold: Extreme, from: Int, to: Int) -> Int {
  @position(mold, to) - @position(mold, from)
}

spec fn is_listed(links_from: Map<Int, List<Link>>, dimension: Dimension) -> Bool {
  links_from.get(dimension.from) is some(forward)
    and forward.has(Link { dimension, is_forward: true })
    and links_from.get(dimension.to) is some(backward)
    and backward.has(Link { dimension, is_forward: false })
}

// Whether each dimension's faces are in one tree or in none, unless one is waiting to be followed.
spec fn are_reached(places: Map<Int, Place>, dimensions: [Dimension], waiting: [Int]) -> Bool {
  every dimension in dimensions {
    places.get(dimension.from)?.root == places.get(dimension.to)?.root
      or (waiting.has(dimension.from) and not places.has(dimension.to))
      or (waiting.has(dimension.to) and not places.has(dimension.from))
  }
}

// Whether each dimension's faces are in one tree.
spec fn are_spanned(places: Map<Int, Place>, dimensions: [Dimension]) -> Bool {
  every dimension in dimensions {
    places.get(dimension.from) is some(place) and places.get(dimension.to)?.root == place.root
  }
}

spec fn are_hung(places: Map<Int, Place>, dimensions: [Dimension]) -> Bool {
  every face, place in places {
    if place.up is some(link) {
      link.start() == face
        and dimensions.has(link.dimension)
        and places.get(link.end()) is some(parent)
        and parent.root == place.root
        and parent.depth + 1 == place.depth
        and place.depth > 0
        and places.has(place.root)
    } else {
      place.root == face and place.depth == 0
    }
  }
}

// Whether a climb that has reached `near` and `far` has left this link behind for good.
spec fn Forest.is_passed(self, link: Link, near: Int, far: Int) -> Bool {
  face = link.start()
  @places.get(face)?.up == link
    and face != near
    and face != far
    and @depth(face) >= max(@depth(near), @depth(far))
}

// If any chain joins two faces, the forest knows it. So a second is always noticed.
pub proof fn no_chain_is_missed(forest: Forest, links: [Link], from: Int, to: Int) {
  require forest.has_chain(links, from, to)
  claim forest.chain(from, to) is not none

  chain_stays_in_its_tree(forest, links, from, to)
}

// No two faces of a forest are joined by two different chains.
pub proof fn there_is_one_chain(forest: Forest, one: [Link], other: [Link], from: Int, to: Int) {
  require forest.has_chain(one, from, to), has_no_repeats(one)
  require forest.has_chain(other, from, to), has_no_repeats(other)
  claim one == other

  first_link_heads_for_the_end(forest, one, from, to)
  first_link_heads_for_the_end(forest, other, from, to)
  if one.size > 0 and other.size > 0 {
    prove one[0] == other[0]  // The same ends give the same first link, and so on down the chain.
    there_is_one_chain(forest, one[1..], other[1..], one[0].end(), to)
  }
}

// The parts can really reach each end of a chain's range. There's a position for every face that
// gives each dimension a length that its real part could have, and puts the gap at that end.
pub proof fn each_end_is_reached(forest: Forest, links: [Link], from: Int, to: Int, is_most: Bool) {
  require forest.has_chain(links, from, to), has_no_repeats(links)

  spec mold = Extreme { links, is_most }
  claim every dimension in forest.dimensions {
    could_be(dimension, forest.span(mold, dimension.from, dimension.to))
  }

  claim forest.span(mold, from, to)
    == if is_most {
      links.sum(link => most_travel(link))
    } else {
      links.sum(link => least_travel(link))
    }

  // The chain crosses no dimension twice, so none has to be both at its longest and its shortest.
  prove every link in links { mold.takes_to_its_end(link) }
  lengths_add_up(forest, mold, links, from, to)
}
