// Which files the sheet may replace, and what happens if the save fails or isn't the only one.
import sim
import server/scenarios {
  CommandResult, check_all_or_nothing, check_concurrent, read_file, run_command, write_file,
}
import ../main { with_tool }
import ../sample_plans { best_daisy, braid_of_8, daisy, spiral }

const plain_cord = "{braid_of_8}\ncolor N 8 navy\nbackground N\n"

fn refusal_to_replace(name: Str) -> CommandResult {
  CommandResult {
    exit_code: 2,
    stderr: "cordplan: {name} wasn't replaced, since it isn't empty and its name doesn't end in .svg\n",
  }
}

test "the plan is never overwritten" with scenarios {
  plan_text = each(spiral, plain_cord)
  with_tool(() => {
    write_file("cord.plan", plan_text)
    expect run_command("cord.plan ./cord.plan")
      == CommandResult { exit_code: 2, stderr: "cordplan: the SVG file would replace the plan\n" }
    expect read_file("cord.plan") == plan_text
  })
}

test "a second plan isn't replaced by the sheet, but an old sheet is" with scenarios {
  with_tool(() => {
    write_file("b.plan", daisy)
    write_file("OLD.SVG", "an old sheet\n")
    expect run_command("spiral.plan b.plan") == refusal_to_replace("b.plan")
    expect read_file("b.plan") == daisy
    expect run_command("b.plan OLD.SVG --top 1") == CommandResult { stdout: best_daisy }
    expect read_file("OLD.SVG")?.starts_with("<svg") == true
  })
}

test "a file is replaced just if it's empty or its name ends in .svg" with scenarios {
  (name, is_svg) = each(
    ("out.svg", true),
    ("b.plan.SvG", true),
    (".svg", true),
    ("notes", false),
    ("svg", false),
    ("outsvg", false),
    ("out.svgz", false),
    ("out.svg.plan", false),
  )
  before: Str? = each(none, "", "\n", "<svg/>")
  with_tool(() => {
    write_file("daisy.plan", daisy)
    if before is some(contents) { write_file(name, contents) }
    outcome = run_command("daisy.plan {name} --top 1")
    if is_svg or before is none or before == "" {
      expect outcome == CommandResult { stdout: best_daisy }
      expect read_file(name)?.contains("Setup 1") == true
    } else {
      expect outcome == refusal_to_replace(name)
      expect read_file(name) == before
    }
  })
}

test "an SVG that can't be saved exits with 3, and nothing is printed" with scenarios {
  plan_text = each(spiral, plain_cord)
  with_tool(() => {
    write_file("cord.plan", plan_text)
    expect run_command("cord.plan missing/cord.svg") == CommandResult {
      exit_code: 3,
      stderr: "cordplan: \"missing/cord.svg\": no such file or folder\n",
    }

    expect read_file("cord.plan") == plan_text and read_file("missing/cord.svg") is none
  })
}

test "whatever fails, the SVG is the old one or the whole new one" with scenarios {
  with_tool(() => {
    write_file("out.svg", "old")
    check_all_or_nothing("spiral.plan {each("out.svg", "new")} --top 1")
  })
}

test "a file that's made during the run is kept, whenever that happens" with scenarios {
  operation = each(1..=30)
  with_tool(() => {
    (_, written) = sim.pause_at_file_operation(
      operation,
      1m,
      () => run_command("spiral.plan notes --top 1"),
      _ => write_file("notes", "hours of work"),
    )

    if operation == 30 { expect written is none }  // So no operation was left out.
    if written is not none { expect read_file("notes") == "hours of work" }
  })
}

test "two runs that save under one new name act as if they took turns" with scenarios {
  name = each("out", "out.svg")
  with_tool(() => check_concurrent("spiral.plan {name} --top 1", "spiral.plan {name} --top 2"))
}
