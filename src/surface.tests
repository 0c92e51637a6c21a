// The surface that's drawn at the top of surface.stet, with A0 as thread 0, B0 as 1, A1 as 2 …
fn two_spirals() -> Surface { Surface(8, 2, [[0, 1], [2, 3], [4, 5], [6, 7]]) }

fn row_of(surface: Surface, origin: Place, row: Int) -> List<Thread> {
  List.filled_by(surface.around(), column => surface.thread_at(surface.offset(origin, row, column)))
}

test "a row follows one spiral, and the next row is on the spiral below it" {
  start = Place { step: 0, spiral: 0 }
  expect row_of(two_spirals(), start, 0) == [0, 2, 4, 6]
  expect row_of(two_spirals(), start, 1) == [7, 1, 3, 5]
  expect row_of(two_spirals(), start, 2) == [2, 4, 6, 0]
}

test "on a left-handed cord, rows run backward and odd ones still start to the right" {
  surface = Surface(8, 2, two_spirals().steps, :left)
  start = Place { step: 0, spiral: 0 }
  expect row_of(surface, start, 0) == [0, 6, 4, 2]
  expect row_of(surface, start, 1) == [5, 3, 1, 7]
  expect row_of(surface, start, 2) == [2, 0, 6, 4]
}

test "a single spiral comes around below itself" {
  surface = Surface(5, 3, [[0], [1], [2], [3], [4]])
  start = Place { step: 0, spiral: 0 }
  expect row_of(surface, start, 0) == [0, 1, 2]
  expect row_of(surface, start, 1) == [4, 0, 1]
  expect row_of(surface, start, -1) == [2, 3, 4]
}

test "the places are the stitches of one repeat" {
  surface = two_spirals()
  expect surface.places().map(place => surface.thread_at(place)) == [0, 1, 2, 3, 4, 5, 6, 7]
}

test "a regular surface has one distinct place, and an irregular one has more" {
  expect two_spirals().distinct_places([none; 8]) == [Place { step: 0, spiral: 0 }]
  expect Surface(3, 1, [[0], [1], [0], [2]]).distinct_places([none; 3]).map(place => place.step)
    == [0, 1]
}

test "threads with different tags can't stand in for each other" {
  surface = Surface(4, 1, [[0], [1], [2], [3]])
  expect surface.distinct_places([7, none, 7, none]).map(place => place.step) == [0, 1]
  expect surface.distinct_places([7, none, 8, none]) == surface.places()
}

test "the symmetries are those that testing every shift finds" {
  (step_count, spiral_count) = (each(1, 4, 6), each(1, 2, 4))
  (thread_count, slope, run) = (each(2, 3, 4), each(0..3), each(1, 2))
  steps = List.filled_by(step_count, step => {
    List.filled_by(spiral_count, spiral => Thread((step + slope * spiral) / run % thread_count))
  })

  surface = Surface(thread_count, 1, steps)
  var tags: List<Tag> = List.filled(thread_count, none)
  tags[0] = each(none, 0)
  expect surface.symmetries(tags)
    == Set.of(surface.places().filter(shift => surface.is_symmetric_under(tags, shift)))
}
