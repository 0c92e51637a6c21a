// The command. Only this file reads or writes anything.
import cli
import io
import system
import ./lineup { Listing }
import ./plan { Plan }
import ./reading
import ./reading/mistakes { PlanError }
import ./report
import ./search
import ./sheet

type Top = Int where it >= 1

// Finds the starting colors for a kumihimo cord that looks most like a sketch.
data Options {
  plan: cli.File,  // the disk, the moves, the colors and the sketch
  svg: cli.File,   // where to save the starting disks and their cords
  top: Top = 5,    // how many setups to show
}

Options is cli.Cli { plan as "PLAN", svg as "SVG", top as "-n --top N" }

// Nothing is saved over the plan, or for a plan that was refused.
claim before io.save(target) { is_for_accepted_plan(target) }
claim before io.save_new(target) { is_for_accepted_plan(target) }

spec fn is_for_accepted_plan(target: Path) -> Bool {
  last io.read_text(source) returned text
    and io.is_same_file(source, target) returned false
    and reading.parse(text) returned _
}

// A file is replaced only if its name ends in .svg, or it had nothing to lose once the sheet was
// ready. An earlier look won't do, since the search can take minutes.
claim before io.save(target) {
  target.display().lower_ascii().ends_with(".svg") or after sheet.svg(_, _) returned _ {
    any io.stat(path) returned found {
      path == target and if found is some(file) { file.kind != :file or file.size == 0 }
    }
  }
}

claim never uses files except [files.read, io.save, io.save_new]

// What's printed and drawn is the plan just as it was read, and the lineup for that plan.
claim before report.text(wanted, listings) { is_lineup_for(wanted, listings) }
claim before sheet.svg(wanted, listings) { is_lineup_for(wanted, listings) }

spec fn is_lineup_for(wanted: Plan, listings: [Listing]) -> Bool {
  (any reading.parse(_) returned parsed { identical(parsed, wanted) })
    and any lineup.for_plan(given, _) returned found {
      identical(given, wanted) and found == listings
    }
}

// A Text is the message for the user.
type Failure = bad_plan(Text) | read_failed(Text) | must_not_replace(Text) | write_failed(Text)

fn locate(path: Path, error: PlanError) -> Text {
  if error.line is some(line) {
    "{path}:{line}: {error.mistake.message()}"
  } else {
    "{path}: {error.mistake.message()}"
  }
}

fn has_svg_name(path: Path) -> Bool { path.display().lower_ascii().ends_with(".svg") }

fn check_replaceable(path: Path) {
  if has_svg_name(path) { return }
  if io.stat(path) is some(file) and file.kind == :file and file.size != 0 {
    fail Failure.must_not_replace(
      "{path} wasn't replaced, since it isn't empty and its name doesn't end in .svg"
    )
  }
}

// Refuses a wrong target at once, and not after a long search.
fn check_target(plan_path: Path, svg_path: Path) {
  if io.is_same_file(plan_path, svg_path) {
    fail Failure.must_not_replace("the SVG file would replace the plan")
  }

  check_replaceable(svg_path)
}

// Returns false, with nothing saved, if the name is taken, even by a program that only got there
// during this call.
fn save_if_free(path: Path, svg: Str) -> Bool {
  if io.exists(path) { return false }
  io.save_new(path, svg) catch io.Error { reason: :exists, .. } { return false }
  true
}

fn save_sheet(path: Path, svg: Str) {
  if not has_svg_name(path) and save_if_free(path, svg) { return }

  // Something else may have written the file during the search, so it's checked again. A dangling
  // link comes this way too: its name is taken, but it leads to nothing that could be lost. The
  // save then creates the file that it leads to, and the link stays.
  check_replaceable(path)
  io.save(path, svg)
}

spec fn is_sheet(contents: [u8]) -> Bool {
  any sheet.svg(_, _) returned svg { contents == svg.bytes }
}

fn run(options: Options) {
  claim before search.best_setups(_, count) { count == options.top }
  claim before io.save(_, contents) { is_sheet(contents) }
  claim before io.save_new(_, contents) { is_sheet(contents) }
  claim if succeeds { io.save returned _ or io.save_new returned _ }

  (plan_path, svg_path) = (options.plan.path(), options.svg.path())
  text = io.read_text(plan_path) catch e { fail Failure.read_failed("{e}") }
  check_target(plan_path, svg_path) catch io.Error(e) { fail Failure.write_failed("{e}") }

  wanted = reading.parse(text) catch e { fail Failure.bad_plan(locate(plan_path, e)) }
  listings = lineup.for_plan(wanted, options.top)
  save_sheet(svg_path, sheet.svg(wanted, listings)) catch io.Error(e) {
    fail Failure.write_failed("{e}")
  }

  io.with_stdout(add => add(report.text(wanted, listings))) catch e {
    fail Failure.write_failed("the output is incomplete: {e}")
  }
}

fn report_error(exit_code: u8, message: Str) -> u8 {
  io.report(exit_code, "cordplan: {system.unquoted_line(message)}")
}

fn main() -> u8 {
  options = cli.read<Options>("cordplan") catch e { return cli.report(e) }
  run(options) catch failure {
    return match failure {
      :bad_plan(message) => report_error(1, message)
      :read_failed(message) | :must_not_replace(message) => report_error(2, message)
      :write_failed(message) => report_error(3, message)
    }
  }

  0
}
