// These tests run the real main on a simulated machine. Those in whole_runs/ do too, with a file
// for each subject, and they share the helpers here.
import server/scenarios { CommandResult, read_file, run_command, write_file }
import ./sample_plans { spiral }

// The machine starts with spiral.plan on its disk.
pub fn with_tool(scene: fn()) {
  scenarios.run(main, autostart: false, files: [("spiral.plan", spiral)], scene)
}

pub fn expect_output(plan_text: Str, top: Int, expected: Str) {
  with_tool(() => {
    write_file("cord.plan", plan_text)
    expect run_command("cord.plan cord.svg --top {top}") == CommandResult { stdout: expected }
  })
}

pub fn expect_best_setup(plan_text: Str, expected: Str) { expect_output(plan_text, 1, expected) }

pub fn expect_refusal(plan_text: Str, message: Str) {
  with_tool(() => {
    write_file("cord.plan", plan_text)
    expect run_command("cord.plan cord.svg --top 5")
      == CommandResult { exit_code: 1, stderr: "cordplan: {message}\n" }
    expect read_file("cord.svg") is none
  })
}

test "the best setups are printed, with the slots for each color" with scenarios {
  expected = """
    8 threads, 4 stitches around the cord, 16 in the sketch

    Setup 1: 0 mismatches
      N navy (4 of 4): 1 8 9 16
      W snow white (4 of 5): 4 5 12 13

    Setup 2: 1 mismatch
      N navy (3 of 4): 1 8 16
      W snow white (5 of 5): 4 5 9 12 13

    """
  with_tool(() => {
    expect run_command("spiral.plan out.svg --top 2") == CommandResult { stdout: expected }
  })
}

test "the SVG has a disk and a cord for each setup, and escapes the colors' names" with scenarios {
  with_tool(() => {
    write_file("odd.plan", spiral.replace("snow white", "<salt> & pepper"))
    expect run_command("odd.plan out.svg --top 3").stdout.contains("Setup 3: 2 mismatches")
    svg = read_file("out.svg") else panic("nothing was saved")
    expect svg.count(`class="disk"`) == 3
    expect svg.count(`class="cord"`) == 3
    expect svg.count(`class="mismatch"`) == 0 + 1 + 2
    expect svg.count(`class="thread"`) == 3 * 8
    expect svg.contains("&lt;salt&gt; &amp; pepper: 4 of 5")
  })
}

test "a wrong plan exits with 1, and names the line" with scenarios {
  with_tool(() => {
    write_file("bad.plan", spiral.replace("1>7", "1>8"))
    expect run_command("bad.plan out.svg") == CommandResult {
      exit_code: 1,
      stderr: "cordplan: bad.plan:3: in repeat 1, slot 8 would hold two threads\n",
    }

    expect read_file("out.svg") is none
  })
}

test "a missing plan or a wrong option exits with 2" with scenarios {
  with_tool(() => {
    expect run_command("x out.svg")
      == CommandResult { exit_code: 2, stderr: "cordplan: \"x\": no such file or folder\n" }
    expect run_command("spiral.plan out.svg --top 0").exit_code == 2
  })
}
