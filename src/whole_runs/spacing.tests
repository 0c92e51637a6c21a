// Indentation in a sketch, and the kinds of space.
import server/scenarios
import ../main { expect_best_setup, expect_refusal }
import ../sample_plans { best_daisy, daisy, daisy_rows }

const stagger_rule = "the second, fourth, sixth... rows sit to the right, so this row can't be indented further than the one above or below it"

test "a daisy with the other rows indented is refused" with scenarios {
  (rows, message) = each(
    (" P P .\nP Y P\n P P .\n", "12: {stagger_rule}. A row of dots above it will do"),
    (". P P\n P Y P\n\n// the lower petals\n  P P .\n", "16: {stagger_rule}"),
  )
  expect_refusal(daisy.replace(daisy_rows, rows), "cord.plan:{message}")
}

test "with a row of dots above it, that daisy gets the usual setup" with scenarios {
  expect_best_setup(daisy.replace(daisy_rows, ". . .\n P P .\nP Y P\n P P .\n"), best_daisy)
}

test "full-width, no-break and thin spaces count as plain ones" with scenarios {
  plan_text = daisy
    .replace("15 17", "15\u{2009}17")
    .replace("turn 4", "turn\u{3000}4")
    .replace("leaf green", "leaf\u{a0}green")
    .replace("sketch", "sketch\u{a0}")
    .replace(
      daisy_rows,
      "\u{a0}\u{a0}.\u{a0}P\u{a0}P\n\u{3000}\n  \u{3000}P\u{3000}Y\u{3000}P\n\u{202f} .\u{a0}P P\u{3000}\n",
    )
  expect_best_setup(plan_text, best_daisy)
}
