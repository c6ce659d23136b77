// Which of the written letters outlast a move, and where their boxes end up. The code that
// backs out is trail.stet's `back_out`.
import ../letter { Letter }
import ../level { Level }
import ../node { Place }
import ../scene { Opening, Openings, Placed, Scene }
import ../shares { Shares }
import ../span { Extent, cuts_are_in_order }
import ../viewport { is_under_crosshair }
import ./path { are_kept_in, is_linked, is_on, levels_along, one_more_letter }
import ./written { is_chain, is_way_in, written_of }

// The box that following `levels` inward from this one ends at.
pub spec fn follow(box: Extent, levels: [Level]) -> Extent {
  level = levels.first() else return box
  follow(box.child(level.opening.shares.value, level.letter), levels[1..])
}

// Whether following the path inward from `outer` ends exactly at `box`.
pub spec fn is_reached(box: Placed, outer: Placed, path: [Level]) -> Bool {
  outer.depth <= box.depth <= path.size
    and follow(outer.span.extent(), path[outer.depth..box.depth]) == box.span.extent()
}

// How many of `levels` can be followed inward from this box before one leads off the crosshair.
pub spec fn still_written(box: Extent, levels: [Level]) -> Int {
  claim 0 <= result <= levels.size

  level = levels.first() else return 0
  child = box.child(level.opening.shares.value, level.letter)
  if is_under_crosshair(child) { 1 + still_written(child, levels[1..]) } else { 0 }
}

// Whether two paths have the same letters and shares for `count` levels, and then part ways.
pub spec fn part_after(count: Int, before: [Level], after: [Level]) -> Bool {
  0 <= count <= min(before.size, after.size)
    and before[..count] == after[..count]
    and (count == before.size or count == after.size or before[count].letter != after[count].letter)
}

// A scene that starts from a box on the path, and knows the path's openings, keeps just the letters
// whose boxes are still under the crosshair.
pub proof fn keeps_what_is_still_written(
  path: [Level],
  scene: Scene,
  known: Openings,
  letters: [Letter],
) {
  spec (way, openings) = (written_of(scene.boxes), scene.openings)

  require scene.boxes.size > 0, scene.boxes[0].is_written(), is_on(scene.boxes[0], path, letters)
  require is_way_in(way, openings.by_place, letters), openings.agrees_with(known)
  require is_linked(path, letters, known.next_id),
    are_kept_in(path[scene.boxes[0].depth..], known.by_place)

  spec depth = scene.boxes[0].depth
  claim part_after(
    depth + still_written(scene.boxes[0].span.extent(), path[depth..]),
    path,
    path[..depth] + levels_along(way, openings.by_place, letters),
  )

  prove scene.boxes == [scene.boxes[0]] + scene.boxes[1..]
  paths_part(path, way, known, openings, letters, 0)
}

proof fn paths_part(
  path: [Level],
  way: [Placed],
  known: Openings,
  openings: Openings,
  letters: [Letter],
  at: Int,
) {
  require is_way_in(way, openings.by_place, letters), openings.agrees_with(known)
  require is_linked(path, letters, known.next_id), 0 <= at < way.size, is_on(way[at], path, letters)
  require are_kept_in(path[way[at].depth..], known.by_place)

  spec (box, depth) = (way[at].span.extent(), way[at].depth)
  spec (before, after) = (path[depth..], levels_along(way, openings.by_place, letters)[at..])
  claim part_after(still_written(box, before), before, after)

  decreases way.size - at

  level = before.first() else return
  spec shares = level.opening.shares.value
  prove level.node.place == way[at].node.place
    and known.by_place.get(level.node.place) == level.opening
  prove openings.by_place.get(level.node.place) == level.opening
  if is_under_crosshair(box.child(shares, level.letter)) {
    only_one_child_is_written(box, shares, level.letter, way[at + 1].letter())
    prove after[0] == level
    paths_part(path, way, known, openings, letters, at + 1)
  }
}

proof fn only_one_child_is_written(box: Extent, shares: Shares, letter: Int, other: Int) {
  require box.top <= box.bottom, 0 <= letter < shares.count(), 0 <= other < shares.count()
  require is_under_crosshair(box.child(shares, letter)),
    is_under_crosshair(box.child(shares, other))
  claim letter == other

  cuts_are_in_order(box, shares)
}

// Each box on the way is where the levels between them lead from the first.
pub proof fn way_is_followed(
  way: [Placed],
  open: Map<Place, Opening>,
  letters: [Letter],
  from: Int,
  to: Int,
) {
  require is_chain(way, open, letters), 0 <= from <= to < way.size
  claim follow(way[from].span.extent(), levels_along(way, open, letters)[from..to])
    == way[to].span.extent()
  decreases to - from

  if from < to { way_is_followed(way, open, letters, from + 1, to) }
}
