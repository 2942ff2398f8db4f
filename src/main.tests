// These tests run the real main on a simulated machine, where it's March 2027. The rest of them
// are in src/runs/, by subject, and share these helpers.
import server/scenarios { read_file, run_command }
import ./printout { each_between }

pub fn with_tool(scene: fn()) {
  scenarios.run(main, autostart: false, files: [("a-file", "")], scene)
}

pub fn saved(path: Str) -> Text { read_file(path) else panic("{path} wasn't saved") }

// The shapes of each picture in a file.
pub fn drawings(path: Str) -> List<Text> { each_between(saved(path), "<g stroke=", "</svg>") }

test "it saves two different pictures at print size, and lists seven answers" with scenarios {
  with_tool(() => {
    run = run_command("menu")
    expect run.exit_code == 0 and run.stderr == ""
    expect run.stdout.starts_with(
      "March 2027, 120 mm, color: 7 differences in the second picture\n1. "
    )
    expect run.stdout.count("% shows, ") == 7
    expect saved("menu/first.svg") != saved("menu/second.svg")
    expect saved("menu/first.svg").contains(`width="120mm" height="80mm"`)
  })
}

test "a wrong option exits with 2, and a folder that can't be made with 3" with scenarios {
  with_tool(() => {
    for arguments in ["", "menu -n 0", "menu -w 0", "menu -m 2027-13", "menu -s x"] {
      expect run_command(arguments).exit_code == 2
    }

    run = run_command("a-file -n 1")
    expect run.exit_code == 3 and run.stdout == "" and run.stderr.contains("a-file")
  })
}
