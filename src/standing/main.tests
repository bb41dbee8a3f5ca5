// These tests run the real main on a simulated machine.
import server/scenarios { CommandResult, run_command }
import ../helpers { story_log, story_plan }

const demo_plan: Str = embed "../../demo/plan.txt"
const demo_log: Str = embed "../../demo/log.txt"
const demo_report: Str = embed "../../demo/report.txt"

fn with_demo(scene: fn()) {
  scenarios.run(main, autostart: false, files: [("plan", demo_plan), ("log", demo_log)], scene)
}

test "the demo is reported, from a file or from standard input" with scenarios {
  with_demo(() => {
    expect run_command("plan log") == CommandResult { stdout: demo_report }
    expect run_command("plan", input: demo_log) == CommandResult { stdout: demo_report }
  })
}

test "a result left waiting at a lot change is to be rerun" with scenarios {
  with_demo(() => {
    expect run_command("plan", input: demo_log + "lot protein P-2\n").stdout.contains("""
      protein (lot P-2): stopped
        To be rerun
          S1  0.64  the lot or calibration changed while it was waiting
      """)
  })
}

fn with_story_plan(scene: fn()) {
  scenarios.run(main, autostart: false, files: [("plan", story_plan)], scene)
}

test "an assay that's still on the lot that failed is told to leave it" with scenarios {
  story =
    each("lot A, good, fail, lot B, lot A, good, S1, good", "good, fail, lot A, good, S1, good")
  report = """
    glucose (lot A): stopped
      To be rerun
        S1  5.4  measured while the assay was stopped
      Failed controls
        control 3  low  5.8  +4.00 SD  broke 1-2s, 1-3s
      Next steps
        1. Recalibrate, or change to a reagent lot that hasn't failed. Repeating the control isn't enough.
        2. Pass the low control with no warning.
        3. Pass the high control with no warning.
        4. Rerun S1.
        5. Pass the low control with no warning.
        6. Pass the high control with no warning.

    """
  with_story_plan(() => {
    expect run_command("plan", input: story_log(story)) == CommandResult { stdout: report }
  })
}

test "an assay with no lot is told to name the one in use first" with scenarios {
  with_story_plan(() => {
    expect run_command("plan", input: story_log("good, fail")).stdout.contains(
      "1. Recalibrate, or name the lot in use and then change it. Repeating the control isn't enough.\n"
    )
  })
}

test "after a warning, the other level is to be measured first" with scenarios {
  report = """
    glucose: warned
      Waiting
        S1  5.4
      Warnings
        control 3  low  5.5  +2.50 SD  broke 1-2s
      Next steps
        1. Pass the high control with no warning.
        2. Pass the low control with no warning.

    """
  with_story_plan(() => {
    expect run_command("plan", input: story_log("good, S1, low 5.5"))
      == CommandResult { stdout: report }
  })
}

test "a supplied target sends waiting results for a rerun, and loses waiting trials"
    with scenarios {
  story = "good, S1, trial low L2 5.4, target low mean 6 sd 0.25, S2, low 6"
  stopped = """
    glucose: stopped
      To be rerun
        S1  5.4  a target was supplied while it was waiting
        S2  5.4  measured while the assay was stopped
      Trials
        low  L2  0 counted  0 waiting  1 lost
      Target changes
        from control 3  low  mean 6  sd 0.25  supplied
      Next steps
        1. Pass the high control with no warning.
        2. Rerun S1, S2.
        3. Pass the low control with no warning.
        4. Pass the high control with no warning.

    """
  resumed = """
    glucose: trusted
      Released
        S1  5.4
        S2  5.4
      Trials
        low  L2  0 counted  0 waiting  1 lost
      Target changes
        from control 3  low  mean 6  sd 0.25  supplied

    """
  with_story_plan(() => {
    expect run_command("plan", input: story_log(story)) == CommandResult { stdout: stopped }
    expect run_command("plan", input: story_log("{story}, high 15.0, S1, S2, low 6, high 15.0"))
      == CommandResult { stdout: resumed }
  })
}

test "a lab moves to new material without stopping" with scenarios {
  story = "good, twenty, good, S1, trial high H2 16.1, adopt low l2, low 5.5, high 15.0, "
    + "trial high h2 16.3"
  report = """
    glucose: trusted
      Released
        S1  5.4
      Trials
        high  H2  1 counted  1 waiting  0 lost
      Target changes
        from control 5  low  mean 5.5  sd 0.102598  20 trials of L2

    """
  with_story_plan(() => {
    expect run_command("plan", input: story_log(story)) == CommandResult { stdout: report }
  })
}

test "a material can't be adopted while its trials are waiting" with scenarios {
  with_story_plan(() => {
    expect run_command("plan", input: story_log("good, twenty, low 5.0, adopt low L2"))
      == CommandResult {
        exit_code: 1,
        stderr: "standing: standard input: line 24: material L2 has 0 counted trials, and needs 20\n",
      }
  })
}

test "one spoiled sample is rerun, while the rest of its batch is released" with scenarios {
  story = "good, S1, S2, S3, flag S2 clot, good"
  flagged = """
    glucose: trusted
      Released
        S1  5.4
        S3  5.4
      To be rerun
        S2  5.4  flagged: clot
      Next steps
        1. Rerun S2.
        2. Pass the low control with no warning.
        3. Pass the high control with no warning.

    """
  measured_again = """
    glucose: trusted
      Released
        S1  5.4
        S3  5.4
      Waiting
        S2  6.1
      Next steps
        1. Pass the low control with no warning.
        2. Pass the high control with no warning.

    """
  released = """
    glucose: trusted
      Released
        S1  5.4
        S2  6.1
        S3  5.4

    """
  (rest, report) = each(("", flagged), (", S2 6.1", measured_again), (", S2 6.1, good", released))
  with_story_plan(() => {
    expect run_command("plan", input: story_log(story + rest)) == CommandResult { stdout: report }
  })
}

test "a flag that's refused gives its line, and no report" with scenarios {
  (rest, message) = each(
    ("flag s1 clot", "line 4: the assay hasn't measured a sample named s1"),
    ("flag S1", "line 4: expected: flag ASSAY SAMPLE REASON"),
    ("flag S1 small clot", "line 4: expected: flag ASSAY SAMPLE REASON"),
    ("good, flag S1 clot", "line 6: sample S1 is already released, and a release is final"),
  )
  with_story_plan(() => {
    expect run_command("plan", input: story_log("good, S1, {rest}"))
      == CommandResult { exit_code: 1, stderr: "standing: standard input: {message}\n" }
  })
}

test "nothing is released from a log with a mistake in it" with scenarios {
  with_demo(() => {
    expect run_command("plan", input: demo_log + "control glucos low 9\n") == CommandResult {
      exit_code: 1,
      stderr: "standing: standard input: line 17: the plan has no assay named glucos\n",
    }
  })
}

test "there's no report from a log that's cut off in its last event" with scenarios {
  log = story_log("good, S1, high 15.0") + "control glucose low " + each("5.", "5.8", "5.8\r")
  with_story_plan(() => {
    expect run_command("plan", input: log) == CommandResult {
      exit_code: 1,
      stderr: "standing: standard input: line 5: the log may be cut off, "
        + "since this line has no ending. If it's complete, end the line\n",
    }
  })
}

test "a log is whole once its last event's line has ended" with scenarios {
  log = story_log("good, S1, high 15.0") + "control glucose low 5.8" + each("\n", "\r\n")
  with_story_plan(() => {
    ran = run_command("plan", input: log + each("", "# the end", " \t"))
    expect ran.exit_code == 0 and ran.stdout.contains("  To be rerun\n    S1  5.4  ")
  })
}

test "an empty log, and a plan whose last line has no ending, are read" with scenarios {
  expect not story_plan.ends_with("\n")
  with_story_plan(() => {
    ran = run_command("plan", input: "")
    expect ran.exit_code == 0 and ran.stdout.starts_with("glucose: stopped\n")
  })
}

test "the file that's at fault is named" with scenarios {
  with_demo(() => {
    expect run_command("log plan")
      == CommandResult { exit_code: 1, stderr: "standing: log: line 1: expected: assay NAME\n" }
    expect run_command("plan x")
      == CommandResult { exit_code: 2, stderr: "standing: \"x\": no such file or folder\n" }
  })
}

// Changes one byte, or cuts the file off there.
fn damaged(file: Str, position: u16, new_byte: u8?) -> List<u8> {
  var bytes = copy file.bytes
  index = Int(position) % bytes.size
  if new_byte is some(byte) { bytes[index] = byte } else { bytes.truncate(index) }
  bytes
}

test "a damaged plan is read or refused, without a panic" (position: u16, new_byte: u8?) {
  plans = standing.parse_plans(damaged(demo_plan, position, new_byte)) catch _ { return }
  expect standing.render(Lab.new(plans)).contains(": stopped\n")
}

test "a damaged log is read or refused, without a panic" (position: u16, new_byte: u8?) {
  var bench = Lab.new(standing.parse_plans(demo_plan))
  standing.replay(edit bench, damaged(demo_log, position, new_byte)) catch _ { return }
  expect standing.render(bench).starts_with("glucose")
}
