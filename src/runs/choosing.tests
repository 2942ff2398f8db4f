// Which puzzle the options make, and when there's no room for one.
import server/scenarios { CommandResult, read_file, run_command }
import ../main { saved, with_tool }
import ../printout { each_between }

test "the same options give the same puzzle, and another month or seed a new street"
    with scenarios {
  with_tool(() => {
    expect run_command("a -n 1") == run_command("b -n 1 --month 2027-03")
    expect saved("a/second.svg") == saved("b/second.svg")
    for options in ["--month 2027-04", "--seed 1"] {
      expect run_command("c -n 1 {options}").exit_code == 0
      expect saved("c/first.svg").cut_text("</title>").1
        != saved("a/first.svg").cut_text("</title>").1
    }
  })
}

test "this month ends at midnight UTC" with scenarios {
  with_tool(() => {
    scenarios.move_clock(24h * 30 + 14h + 55m)  // It was 09:00 on the first of March.
    expect run_command("menu -n 1").stdout.starts_with("March 2027, 120 mm, color: 1 difference in")
    scenarios.move_clock(10m)
    expect run_command("menu -n 1").stdout.starts_with("April 2027, 120 mm, color: 1 difference in")
  })
}

test "the first picture is the same street, whatever the count, the width and the inks"
    with scenarios {
  with_tool(() => {
    expect run_command("a -n 1").exit_code == 0
    street_points = each_between(saved("a/first.svg"), "points='", "'")
    for options in ["-n 3", "-n 2 -w 70", "-n 2 -b"] {
      expect run_command("b {options}").exit_code == 0
      expect each_between(saved("b/first.svg"), "points='", "'") == street_points
    }
  })
}

test "a street with room for seven isn't refused because the first try found six" with scenarios {
  set_time_limit(120s)
  options = each("-m 2027-05 -w 70 -b", "-m 2027-12 -w 60")
  with_tool(() => {
    run = run_command("menu {options}")
    expect run.stderr == "" and run.exit_code == 0
    expect run.stdout.count("% shows, ") == 7 and run.stdout.contains("umbrella")
  })
}

test "a puzzle that took several tries is on the same street, and is the same every time"
    with scenarios {
  set_time_limit(120s)
  with_tool(() => {
    expect run_command("a -m 2027-12 -w 60") == run_command("b -m 2027-12 -w 60")
    expect saved("a/key.svg") == saved("b/key.svg")
    expect run_command("c -m 2027-12 -w 60 -n 1").exit_code == 0
    expect saved("c/first.svg") == saved("a/first.svg")
  })
}

test "forty differences on a small card are refused, and nothing is saved" with scenarios {
  set_time_limit(120s)
  with_tool(() => {
    run = run_command("menu -m 2027-01 -n 40 -w 60 -b")
    expect run.exit_code == 1 and run.stdout == "" and run.stderr.contains("found room for ")
    expect read_file("menu/first.svg") is none
  })
}

test "a puzzle that can't be made fairly is refused, and the last one is kept" with scenarios {
  with_tool(() => {
    expect run_command("menu -n 1").exit_code == 0
    kept = saved("menu/second.svg")
    expect run_command("menu --width 2") == CommandResult {
      exit_code: 1,
      stderr: "umbrella: found room for 0 visible differences at 2 mm wide. Try fewer, a greater width or another seed\n",
    }

    expect saved("menu/second.svg") == kept
  })
}
