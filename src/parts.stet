// A part is solid, so a shim moves all of its faces or none. A chain only shows what a shim does if
// whole parts can slide to open its seat, with no other dimension changing. A seat is bypassed if
// they can't, as when a part has a face chained to each side of it.

import ./chains { Dimension }
import ./forests
import ./ranges { Range }

// The name of each face's part. A face that isn't listed is a part by itself.
pub type Parts = Map<Int, Text>

// A part's steel joins its faces as dimensions would, so a bypassed seat is then on a loop.
pub fn bypassed_seats(dimensions: [Dimension], parts: Parts) -> Set<Dimension> {
  looped = forests.on_loops(dimensions + steel(parts))
  Set.of(dimensions.filter(dimension => dimension.takes_shim and looped.has(dimension)))
}

// Joins the first face of each part to its others. Their lengths don't matter.
fn steel(parts: Parts) -> List<Dimension> {
  var firsts = Map<Text, Int>(), ties = List<Dimension>()
  for face, part in parts {
    if firsts.get(part) is some(first) { ties.push(tie(first, face)) } else { firsts[part] = face }
  }

  ties
}

fn tie(from: Int, to: Int) -> Dimension { Dimension { id: 0, from, to, drawn: Range.exactly(0) } }
