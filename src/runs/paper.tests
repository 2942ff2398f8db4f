// Runs with --paper.
import server/scenarios { run_command }
import ../main { saved, with_tool }

test "the page is the size of the paper" with scenarios {
  with_tool(() => {
    expect run_command("menu -n 1 -p letter -l").exit_code == 0
    expect saved("menu/page.svg").contains(`width="279mm" height="216mm"`)
  })
}

test "on paper, the puzzle and the refusal are those of the same width without it" with scenarios {
  set_time_limit(120s)
  with_tool(() => {
    for (options, width) in [("-p A5", 112), ("-p A5 -w 112", 112), ("-p A3 -l -w 60", 60)] {
      fitted = run_command("a -n 2 {options}").stdout.lines()
      expect fitted.size == 4 and fitted[..3] == run_command("b -n 2 -w {width}").stdout.lines()
      expect saved("a/first.svg") == saved("b/first.svg")
      expect saved("a/second.svg") == saved("b/second.svg")
    }

    refused = run_command("c -p A4 -w 2")
    expect refused.exit_code == 1 and refused == run_command("c -w 2")
  })
}

test "the first fault in the paper's options is reported, and the folder is left alone"
    with scenarios {
  with_tool(() => {
    expect run_command("menu -n 1").exit_code == 0
    kept = saved("menu/key.svg")
    for (options, reason) in [
      ("-p A6", "--paper must be A3, A4, A5, letter, or"),
      ("-m 2027-02 -p A6", "letter"),
      ("-p 2001x300 -w 5000", "--paper must be"),
      ("-p 50x50 --margin 1.5", "--margin has to be an integer"),
      ("--margin -1 -l", "--margin must be at least 0"),
      ("--margin 10", "need --paper"),
      ("-l", "need --paper"),
      ("-p 99x210 -w 70", "too small"),
      ("-p 99x210 -w 500", "too small"),
      ("-p A3 --margin 9223372036854775807", "too small"),
      ("-p A5 -w 113", "at most 112 mm"),
      ("-p A4 -l -w 137", "at most 136 mm"),
    ] {
      run = run_command("menu {options}")
      expect run.exit_code == 2 and run.stdout == "" and run.stderr.contains(reason)
      expect saved("menu/key.svg") == kept
    }
  })
}
