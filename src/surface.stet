// The simplified surface of a cord: which thread forms each visible stitch.
//
// Stitches lie in rows along one or more parallel spirals, and each step of the braid adds one
// stitch to every spiral. A round braid twists as it grows, so on a right-handed cord each row sits
// half a stitch to the left of the one above, like brickwork. With 2 spirals, A and B, and 4
// stitches around, the steps lie like this:
//
//     A0  A1  A2  A3  A4
//   B2  B3  B4  B5  B6
//     A5  A6  A7  A8  A9
//   B7  B8  B9  B10 B11
//
// A left-handed cord is the mirror image of that, left for right.
part proofs/surface

import ./disk { Thread }
import ./remainders { wraps_at_any_time }

pub type Count = Size where it >= 1

// `sign` is 1 if the spirals run clockwise on the disk and to the right on the cord, and
// otherwise -1.
pub table Hand | sign: Int {
  right        | 1
  left         | -1
}

// A stitch on the endless cord. The steps repeat and the spirals wrap around, so any numbers do.
pub data Place { step: Int, spiral: Int }

pub type Surface {
  pub readonly thread_count: Size,
  pub readonly hand: Hand,
  pub readonly spiral_count: Count,
  // How many steps it takes for a spiral to come around below the start of another.
  pub readonly steps_per_row: Count,
  // The thread on each spiral at each step, until the pattern repeats.
  pub readonly steps: List<List<Thread>>,
}
  where steps.size > 0
    and (every step in steps { step.size == spiral_count })
    and (every step in steps {
      every thread in step { thread < thread_count }
    })

pub fn Surface.new(
  thread_count: Size,
  steps_per_row: Count,
  take steps: List<List<Thread>>,
  hand: Hand = :right,
) -> Surface {
  Surface { thread_count, hand, spiral_count: steps[0].size, steps_per_row, steps }
}

// The number of stitches around the cord.
pub fn Surface.around(self) -> Int { @spiral_count * @steps_per_row }

// The thread that makes a stitch, for claims, whose numbers have no limit.
pub spec fn Surface.thread_of(self, step: Int, spiral: Int) -> Thread {
  opaque

  claim result < @thread_count

  @steps[step.floor_mod(@steps.size)][spiral.floor_mod(@spiral_count)]
}

// The surface looks the same from any stitch as from that stitch's place in the first repeat.
pub proof fn Surface.repeats(self, step: Int, spiral: Int, steps: Int, spirals: Int) {
  claim @thread_of(step.floor_mod(@steps.size) + steps, spiral.floor_mod(@spiral_count) + spirals)
    == @thread_of(step + steps, spiral + spirals)

  wraps_at_any_time(step, steps, @steps.size)
  wraps_at_any_time(spiral, spirals, @spiral_count)
}

pub fn Surface.thread_at(self, place: Place) -> Thread {
  claim result < @thread_count
  claim result == @thread_of(place.step, place.spiral)

  @steps[place.step.floor_mod(@steps.size)][place.spiral.floor_mod(@spiral_count)]
}

// How far one stitch is from another.
pub spec data Way { steps: Int, spirals: Int }

// The way from the first stitch of the top row to the first of this one, taking one row at a time
// in the picture above. It zigzags, down to the right and then down to the left.
spec fn Surface.way_down(self, row: Int) -> Way {
  if row <= 0 { return Way { steps: 0, spirals: 0 } }
  above = @way_down(row - 1)
  side: Hand = if row % 2 == 1 { :right } else { :left }

  // Of the two stitches below another, the one on the hand's side was made a step later.
  Way {
    steps: above.steps + @steps_per_row + if side == @hand { 1 } else { 0 },
    spirals: above.spirals - 1,
  }
}

// The way from a sketch's top left corner to one of its stitches.
pub spec fn Surface.way_to(self, row: Int, column: Int) -> Way {
  opaque

  down = @way_down(row)
  Way { ..down, steps: if @hand is :right { down.steps + column } else { down.steps - column } }
}

proof fn Surface.zigzag_adds_up(self, row: Int) {
  require row >= 0
  claim @way_down(row).spirals == -row
  claim @way_down(row).steps
    == row * @steps_per_row + if @hand is :right { (row + 1) / 2 } else { row / 2 }

  if row > 0 { @zigzag_adds_up(row - 1) }
}

// The stitch that is `row` rows below `origin`, and `column` stitches to the right. Odd rows start
// half a stitch to the right of even ones, whatever the hand.
pub fn Surface.offset(self, origin: Place, row: Int, column: Int) -> Place {
  spec way = @way_to(row, column)
  claim if row >= 0 {
    result.step == origin.step + way.steps and result.spiral == origin.spiral + way.spirals
  }

  proof if row >= 0 { @zigzag_adds_up(row) }
  halves_right = 2 * column + row.floor_mod(2)

  // Each row is twisted half a stitch back along its spiral, and that has to be made up.
  along = (@hand.sign * halves_right + row) / 2
  Place { step: origin.step + along + row * @steps_per_row, spiral: origin.spiral - row }
}

// What lies some way to the right on a left-handed cord lies as far to the left on a right-handed
// one. In an odd row, columns 0 and -1 are the ones on either side of `origin`.
pub proof fn hands_are_mirror_images(
  right: Surface,
  left: Surface,
  origin: Place,
  row: Size,
  column: Size,
) {
  require right.hand == :right, left.hand == :left, left.steps_per_row == right.steps_per_row
  claim left.offset(origin, row, column) == right.offset(origin, row, -column - row % 2)
}

// Every stitch of one repeat of the pattern, in the order that they're made.
pub fn Surface.places(self) -> List<Place> {
  claim result.size > 0
  claim every step in 0..@steps.size {
    every spiral in 0..@spiral_count { result.has(Place { step, spiral }) }
  }

  var places = List<Place>()
  for step in 0..@steps.size {
    for spiral in 0..@spiral_count { places.push(Place { step, spiral }) }
  }

  places
}

// The stitch that's `shift` away from `place`, named by its place in the first repeat.
fn Surface.shifted(self, place: Place, shift: Place) -> Place {
  Place {
    step: (place.step + shift.step).floor_mod(@steps.size),
    spiral: (place.spiral + shift.spiral).floor_mod(@spiral_count),
  }
}

// Shifting the surface this far only changes which thread is which: stitches that share a thread
// still do.
pub spec fn Surface.is_symmetry(self, steps: Int, spirals: Int) -> Bool {
  opaque

  every a: Way {
    every b: Way {
      if @thread_of(a.steps, a.spirals) == @thread_of(b.steps, b.spirals) {
        @thread_of(a.steps + steps, a.spirals + spirals)
          == @thread_of(b.steps + steps, b.spirals + spirals)
      }
    }
  }
}

// A thread's tag is the color that the braider has fixed for it, if any. One thread can stand in
// for another only if they have the same tag, or neither has one, since otherwise that could break
// a fix.
pub type Tag = Size?

pub spec fn Surface.keeps_tags(self, tags: [Tag], steps: Int, spirals: Int) -> Bool {
  opaque

  every way: Way {
    tags.get(@thread_of(way.steps + steps, way.spirals + spirals))
      == tags.get(@thread_of(way.steps, way.spirals))
  }
}

pub spec fn Surface.is_tagged_symmetry(self, tags: [Tag], steps: Int, spirals: Int) -> Bool {
  @is_symmetry(steps, spirals) and @keeps_tags(tags, steps, spirals)
}

fn Surface.is_symmetric_under(self, tags: [Tag], shift: Place) -> Bool {
  claim if result { @is_tagged_symmetry(tags, shift.step, shift.spiral) }

  var replacements = Map<Thread, Thread>()
  for step, threads in @steps {
    for spiral, thread in threads {
      invariant every done in 0..step {
        every each in 0..@spiral_count { @is_replaced(tags, replacements, shift, done, each) }
      }

      invariant every done in 0..spiral { @is_replaced(tags, replacements, shift, step, done) }

      prove thread == @thread_of(step, spiral)
      replacement = @thread_at(@shifted(Place { step, spiral }, shift))
      prove replacement == @thread_of(step + shift.step, spiral + shift.spiral) by {
        @repeats(step + shift.step, spiral + shift.spiral, 0, 0)
      }

      if tags[replacement] != tags[thread] { return false }
      if replacements.get_or_insert(thread, replacement) != replacement { return false }
    }
  }

  proof @replacing_is_symmetry(tags, replacements, shift)
  true
}

// Every shift that only changes which thread is which, among those with the same tag. Testing one
// looks at every stitch, but one such shift followed by another is also one, so few of them need
// the test.
fn Surface.symmetries(self, tags: [Tag]) -> Set<Place> {
  claim every shift in result { @is_tagged_symmetry(tags, shift.step, shift.spiral) }

  var found = Set.of([Place { step: 0, spiral: 0 }])
  for shift in @places() {
    invariant every each in found { @is_tagged_symmetry(tags, each.step, each.spiral) }

    if found.has(shift) or not @is_symmetric_under(tags, shift) { continue }
    for earlier in found.keys() {
      proof @symmetries_add_up(tags, earlier, shift)
      var next = @shifted(earlier, shift)
      while not found.has(next) {
        found.add(next)
        proof @symmetries_add_up(tags, next, shift)
        next = @shifted(next, shift)
      }
    }
  }

  found
}

// From one of these places, the surface looks as it does from the given stitch, apart from the
// threads' names.
pub spec fn Surface.is_seen_from(
  self,
  tags: [Tag],
  places: [Place],
  step: Int,
  spiral: Int,
) -> Bool {
  any place in places {
    @is_tagged_symmetry(tags, step - place.step, spiral - place.spiral)
  }
}

// Leaves out each place from which the surface looks as it does from an earlier one, apart from the
// threads' names. Any cord that can be seen from there can be made here with the same colors
// on the threads of each tag.
pub fn Surface.distinct_places(self, tags: [Tag]) -> List<Place> {
  claim every place: Place { @is_seen_from(tags, result, place.step, place.spiral) }

  symmetries = @symmetries(tags)
  var distinct = List<Place>(), covered = Set<Place>()
  places = @places()
  for done, place in places {
    invariant every each in covered { @is_seen_from(tags, distinct, each.step, each.spiral) }
    invariant every each in places[..done] { @is_seen_from(tags, distinct, each.step, each.spiral) }

    if covered.has(place) { continue }
    distinct.push(place)
    for shift in symmetries {
      proof @symmetries_repeat(
        tags,
        place.step + shift.step,
        place.spiral + shift.spiral,
        -place.step,
        -place.spiral,
      )
      covered.add(@shifted(place, shift))
    }
  }

  proof @one_repeat_shows_all(tags, distinct)
  distinct
}
