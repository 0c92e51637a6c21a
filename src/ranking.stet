// The list of setups that the braider is shown. Its rules hold however the setups were found.
import ./cord { Color, is_allowed, is_same_cord, looks_the_same }
import ./sketch { Fit, Sketch }
import ./surface { Surface }

pub data Problem {
  surface: Frozen<Surface>,
  sketch: Sketch,
  stock: List<Size>,    // the number of threads that the braider has of each color
  fixed: List<Color?>,  // the color that she has chosen for each thread, if any
} where fixed.size == surface.thread_count

pub spec fn Problem.allows(self, setup: [Color]) -> Bool {
  is_allowed(@surface, @stock, @fixed, setup)
}

pub data Entry { setup: List<Color>, fit: Fit }

pub type Ranking { pub readonly problem: Problem, pub readonly entries: List<Entry> }
  claim every entry in @entries { @problem.allows(entry.setup) }

  // Each score is exact, and the lowest come first.
  claim every entry in @entries {
    @problem.sketch.fits_best(@problem.surface, entry.setup, entry.fit)
  }
  claim every later in 0..@entries.size {
    every earlier in 0..later { @entries[earlier].fit.score() <= @entries[later].fit.score() }
  }

  // No cord is shown twice.
  claim every a in 0..@entries.size {
    every b in 0..@entries.size {
      a == b or not looks_the_same(@problem.surface, @entries[a].setup, @entries[b].setup)
    }
  }

pub fn Ranking.new(take problem: Problem) -> Ranking { Ranking { problem, entries: [] } }

// Whether this setup's cord is listed, perhaps rolled or slid along.
pub spec fn Ranking.lists(self, setup: [Color]) -> Bool {
  any entry in @entries { looks_the_same(@problem.surface, entry.setup, setup) }
}

// Adds the setup after any that are as good, unless its cord is already listed.
pub fn Ranking.add(edit self, take setup: List<Color>) {
  require setup.size == @problem.surface.thread_count
  proved require @problem.allows(setup)
  claim identical(@problem, old @problem)
  claim @lists(old setup)
  claim every entry in old @entries { @entries.has(entry) }
  claim every entry in @entries { entry.setup == old setup or (old @entries).has(entry) }
  claim if (old self).lists(old setup) {
    @entries == old @entries
  } else {
    any rank in 0..@entries.size {
      @entries[rank].setup == old setup
        and @entries.without(rank) == old @entries
        and every later in rank + 1..@entries.size {
          @entries[rank].fit.score() < @entries[later].fit.score()
        }
    }
  }

  surface = @problem.surface
  if @entries.any(entry => is_same_cord(surface, entry.setup, setup)) { return }
  prove every entry in @entries { not looks_the_same(surface, setup, entry.setup) } by {
    cord.sameness_is_mutual(surface, setup, entry.setup)
  }

  proof cord.looks_like_itself(surface, setup)
  fit = @problem.sketch.best_fit(surface, setup)
  rank = @entries.find_where(entry => entry.fit.score() > fit.score()) else @entries.size
  @entries.insert(rank, Entry { setup, fit })
}
