// Lemmas about alignments that give the same score.
part of sketch

proof fn Sketch.scores_repeat(self, surface: Surface, setup: [Color], place: Place) {
  spec first = Place {
    step: place.step.floor_mod(surface.steps.size),
    spiral: place.spiral.floor_mod(surface.spiral_count),
  }

  claim @score_at(surface, setup, first) == @score_at(surface, setup, place)

  prove every cell in @cells { cell.thread(surface, first) == cell.thread(surface, place) } by {
    way = surface.way_to(cell.row, cell.column)
    surface.repeats(place.step, place.spiral, way.steps, way.spirals)
  }
}

// The setup that brings `place` to `origin` scores there what this one does at `place`.
pub proof fn Sketch.shifted_setup_scores_the_same(
  self,
  surface: Surface,
  setup: [Color],
  origin: Place,
  place: Place,
) {
  spec shift = Way { steps: place.step - origin.step, spirals: place.spiral - origin.spiral }
  spec shifted = cord.shifted_setup(surface, setup, shift)

  require surface.is_symmetry(shift.steps, shift.spirals), setup.size == surface.thread_count

  claim @score_at(surface, shifted, origin) == @score_at(surface, setup, place)

  prove every cell in @cells {
    cell.thread(surface, place) == cord.replacement(surface, shift, cell.thread(surface, origin))
  } by {
    way = surface.way_to(cell.row, cell.column)
    under = Way { steps: origin.step + way.steps, spirals: origin.spiral + way.spirals }
    cord.any_stitch_gives_replacement(surface, shift, under)
  }

  prove every cell in @cells {
    cell.differs(surface, shifted, origin.step, origin.spiral)
      == cell.differs(surface, setup, place.step, place.spiral)
  }

  prove every thread in 0..setup.size {
    @is_stray(surface, shifted, origin, thread)
      == @is_stray(surface, setup, place, cord.replacement(surface, shift, thread))
  } by {
    prove every cell in @cells {
      (cell.thread(surface, origin) == thread)
        == (cell.thread(surface, place) == cord.replacement(surface, shift, thread))
    } by {
      cord.replacements_differ(surface, shift, thread, cell.thread(surface, origin))
    }
  }

  cord.replacing_keeps_counts(surface, shift, thread => @is_stray(surface, setup, place, thread))
}
