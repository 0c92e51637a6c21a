// These tests run the real main on a simulated machine.
import server/scenarios { CommandResult, run_command, write_file }

const spiral = """
  slots 16
  threads 16 1 4 5 8 9 12 13
  cross 1>7 9>15
  slide 16>1 15>16 8>9 7>8
  turn 4
  color N 4 navy
  color W 5 #ffffff snow white
  sketch
  NWNW
  NWNW
  NWNW
  """

fn with_tool(scene: fn()) {
  scenarios.run(main, autostart: false, files: [("spiral.plan", spiral)], scene)
}

test "the best setups are printed, with the slots for each color" with scenarios {
  expected = """
    8 threads, 4 stitches around the cord, 12 in the sketch

    1. 0 mismatches
       N navy (4 of 4): 1 8 9 16
       W snow white (4 of 5): 4 5 12 13

    2. 1 mismatch
       N navy (3 of 4): 1 8 16
       W snow white (5 of 5): 4 5 9 12 13

    """
  with_tool(() => {
    expect run_command("spiral.plan --top 2") == CommandResult { stdout: expected }
  })
}

test "a wrong plan exits with 1, and names the line" with scenarios {
  with_tool(() => {
    write_file("bad.plan", spiral.replace("1>7", "1>8"))
    expect run_command("bad.plan") == CommandResult {
      exit_code: 1,
      stderr: "cordplan: bad.plan:3: in repeat 1, slot 8 would hold two threads\n",
    }
  })
}

test "a missing plan or a wrong option exits with 2" with scenarios {
  with_tool(() => {
    expect run_command("x")
      == CommandResult { exit_code: 2, stderr: "cordplan: \"x\": no such file or folder\n" }
    expect run_command("spiral.plan --top 0").exit_code == 2
  })
}
