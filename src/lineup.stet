// The setups that the braider is shown, in order. The text and the sheet are both made from this.
import ./cord { Color, looks_the_same }
import ./plan { Plan, Swap }
import ./ranking { Entry }
import ./search
import ./sketch { Fit }
import ./swap { Outcome, is_outcome_for }

// Ranks are counted from 1.
pub type Standing = own | ranked(rank: Int, fit: Fit)

// What comes of swapping a pair of colors in a setup.
pub data Swapped { pair: Swap, outcome: Outcome }

pub data Listing { setup: List<Color>, standing: Standing, swapped: Swapped? = none }

spec fn lists_ranking(listings: [Listing], entries: [Entry]) -> Bool {
  listings.size == entries.size and every index, listing in listings {
    listing.setup == entries[index].setup
      and listing.standing is :ranked(rank, fit)
      and rank == index + 1
      and fit == entries[index].fit
  }
}

// The braider's own setup, or else the search's ranking for this plan.
spec fn lists_goal(listings: [Listing], plan: Plan) -> Bool {
  match plan.goal {
    :own_setup(setup) => listings is [only] and only.setup == setup and only.standing is :own
    :sketch(sketch) => any search.best_setups(_, _) returned best {
      identical(best.problem, plan.problem(sketch)) and lists_ranking(listings, best.entries)
    }
  }
}

// Each setup has the outcome of the plan's swap, if there is one.
spec fn lists_swaps(listings: [Listing], plan: Plan) -> Bool {
  originals = listings.map(listing => listing.setup)
  every listing in listings {
    if plan.swap is some(pair) {
      listing.swapped is some(swapped)
        and swapped.pair == pair
        and is_outcome_for(pair, plan, originals, listing.setup, swapped.outcome)
    } else {
      listing.swapped is none
    }
  }
}

fn without_swaps(plan: Plan, top: Int) -> List<Listing> {
  match plan.goal {
    :own_setup(setup) => [Listing { setup, standing: :own }]
    :sketch(sketch) => {
      entries = search.best_setups(plan.problem(sketch), top).entries
      List.filled_by(entries.size, index => Listing {
        setup: entries[index].setup,
        standing: :ranked(index + 1, entries[index].fit),
      })
    }
  }
}

// `top` is the most setups that a search may rank.
pub fn for_plan(plan: Plan, top: Int) -> List<Listing> {
  proved require if plan.goal is :own_setup(setup) { plan.allows(setup) }
  proved require if plan.swap is some(pair) {
    pair.first < plan.yarns.size and pair.second < plan.yarns.size
  }

  claim lists_goal(result, plan)
  claim lists_swaps(result, plan)

  // No two swapped setups make the same cord.
  claim every a in 0..result.size {
    every b in 0..result.size {
      if a != b
          and result[a].swapped?.outcome is some(:shown(first))
          and result[b].swapped?.outcome is some(:shown(second)) {
        not looks_the_same(plan.surface, first, second)
      }
    }
  }

  listings = without_swaps(plan, top)
  pair = plan.swap else return listings
  outcomes = swap.outcomes(pair, plan, listings.map(listing => listing.setup))
  List.filled_by(listings.size, index => Listing {
    ..listings[index],
    swapped: Swapped { pair, outcome: outcomes[index] },
  })
}
