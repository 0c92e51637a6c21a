// Lemmas about a surface's symmetries.
part of surface

// Once it's shifted, this stitch has the thread that `replacements` gives for its own, and the
// same tag.
spec fn Surface.is_replaced(
  self,
  tags: [Tag],
  replacements: Map<Thread, Thread>,
  shift: Place,
  step: Int,
  spiral: Int,
) -> Bool {
  thread = @thread_of(step, spiral)
  replacement = @thread_of(step + shift.step, spiral + shift.spiral)
  replacements.get(thread) == replacement and tags.get(replacement) == tags.get(thread)
}

proof fn Surface.replacing_is_symmetry(
  self,
  tags: [Tag],
  replacements: Map<Thread, Thread>,
  shift: Place,
) {
  require every step in 0..@steps.size {
    every spiral in 0..@spiral_count { @is_replaced(tags, replacements, shift, step, spiral) }
  }

  claim @is_tagged_symmetry(tags, shift.step, shift.spiral)

  prove every way: Way {
    @is_replaced(tags, replacements, shift, way.steps, way.spirals)
  } by {
    @repeats(way.steps, way.spirals, 0, 0)
    @repeats(way.steps, way.spirals, shift.step, shift.spiral)
  }
}

pub proof fn Surface.symmetry_keeps_pairs(self, steps: Int, spirals: Int, a: Way, b: Way) {
  require @is_symmetry(steps, spirals)
  require @thread_of(a.steps, a.spirals) == @thread_of(b.steps, b.spirals)
  claim @thread_of(a.steps + steps, a.spirals + spirals)
    == @thread_of(b.steps + steps, b.spirals + spirals)
}

proof fn Surface.symmetries_repeat(
  self,
  tags: [Tag],
  step: Int,
  spiral: Int,
  steps: Int,
  spirals: Int,
) {
  spec wrapped = Way {
    steps: step.floor_mod(@steps.size) + steps,
    spirals: spiral.floor_mod(@spiral_count) + spirals,
  }

  claim @is_tagged_symmetry(tags, wrapped.steps, wrapped.spirals)
    == @is_tagged_symmetry(tags, step + steps, spiral + spirals)

  prove every way: Way {
    @thread_of(way.steps + wrapped.steps, way.spirals + wrapped.spirals)
      == @thread_of(way.steps + (step + steps), way.spirals + (spiral + spirals))
  } by {
    @repeats(step, spiral, way.steps + steps, way.spirals + spirals)
  }
}

proof fn Surface.symmetries_add_up(self, tags: [Tag], first: Place, second: Place) {
  require @is_tagged_symmetry(tags, first.step, first.spiral),
    @is_tagged_symmetry(tags, second.step, second.spiral)

  spec steps = first.step + second.step
  spec spirals = first.spiral + second.spiral
  claim @is_tagged_symmetry(tags, steps.floor_mod(@steps.size), spirals.floor_mod(@spiral_count))

  prove every a: Way {
    every b: Way {
      if @thread_of(a.steps, a.spirals) == @thread_of(b.steps, b.spirals) {
        @thread_of(a.steps + steps, a.spirals + spirals)
          == @thread_of(b.steps + steps, b.spirals + spirals)
      }
    }
  }

  @symmetries_repeat(tags, steps, spirals, 0, 0)
}

proof fn Surface.one_repeat_shows_all(self, tags: [Tag], places: [Place]) {
  require every step in 0..@steps.size {
    every spiral in 0..@spiral_count { @is_seen_from(tags, places, step, spiral) }
  }

  claim every place: Place { @is_seen_from(tags, places, place.step, place.spiral) } by {
    step = place.step.floor_mod(@steps.size)
    spiral = place.spiral.floor_mod(@spiral_count)
    prove @is_seen_from(tags, places, step, spiral)
    if places.first_where(from => @is_tagged_symmetry(tags, step - from.step, spiral - from.spiral))
        is some(kept) {
      @symmetries_repeat(tags, place.step, place.spiral, -kept.step, -kept.spiral)
    }
  }
}
