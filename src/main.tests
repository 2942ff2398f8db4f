// These tests run the real main on a simulated machine, where it's March 2027.
import server/scenarios { CommandResult, check_concurrent, read_file, run_command }

fn with_tool(scene: fn()) {
  scenarios.run(main, autostart: false, files: [("a-file", "")], scene)
}

fn saved(path: Str) -> Text { read_file(path) else panic("{path} wasn't saved") }

test "it saves two different pictures at print size, and lists seven answers" with scenarios {
  with_tool(() => {
    run = run_command("menu")
    expect run.exit_code == 0 and run.stderr == ""
    expect run.stdout.starts_with("March 2027: 7 differences in the second picture\n1. ")
    expect run.stdout.count("% shows, ") == 7
    expect saved("menu/first.svg") != saved("menu/second.svg")
    expect saved("menu/first.svg").contains(`width="120mm" height="80mm"`)
  })
}

test "the same options give the same puzzle, and another month or seed a new street"
    with scenarios {
  with_tool(() => {
    expect run_command("a -n 1") == run_command("b -n 1 --month 2027-03")
    expect saved("a/second.svg") == saved("b/second.svg")
    for options in ["--month 2027-04", "--seed 1"] {
      expect run_command("c -n 1 {options}").exit_code == 0
      expect saved("c/first.svg").cut_text("</title>").1
        != saved("a/first.svg").cut_text("</title>").1
    }
  })
}

// What follows each `start` in the text, up to the next `end`.
fn each_between(text: Str, start: Str, end: Str) -> List<Text> {
  text.split_text(start).list()[1..].map(rest => "{rest.cut_text(end).0}")
}

fn drawings(path: Str) -> List<Text> { each_between(saved(path), "<g stroke=", "</svg>") }

test "the page states the count, and the key rings and names each difference" with scenarios {
  with_tool(() => {
    run = run_command("menu -n 3")
    both = drawings("menu/first.svg") + drawings("menu/second.svg")
    expect both.size == 2 and drawings("menu/page.svg") == both and drawings("menu/key.svg") == both

    page = saved("menu/page.svg")
    expect page.contains("Can you find 3 differences?") and page.count("<path ") == 3
    expect page.contains(`width="130mm"`) and page.contains(`viewBox="0 0 1300 `)
    expect not page.contains("<circle")

    key = saved("menu/key.svg").replace("&#39;", "'")
    expect key.count(`class="answer"`) == 2 * 3
    expect each_between(key, "font-size='34'>", "<")
      == run.stdout.lines()[1..].map(answer => "{answer[3..].cut_text(" (").0}")
  })
}

test "black-and-white files have no other color" with scenarios {
  with_tool(() => {
    expect run_command("menu --black-and-white").exit_code == 0
    for name in ["first", "second", "page", "key"] {
      file = saved("menu/{name}.svg").replace(`"`, "'")
      paints = each_between(file, "fill='", "'") + each_between(file, "stroke='", "'")
      expect Set.of(paints).keys().sorted().join(" ") == "#000000 #ffffff none"
    }
  })
}

test "a puzzle that can't be made fairly is refused, and the last one is kept" with scenarios {
  with_tool(() => {
    expect run_command("menu -n 1").exit_code == 0
    kept = saved("menu/second.svg")
    expect run_command("menu --width 2") == CommandResult {
      exit_code: 1,
      stderr: "umbrella: found room for 0 visible differences at 2 mm wide. Try fewer, a greater width or another seed\n",
    }

    expect saved("menu/second.svg") == kept
  })
}

test "a wrong option exits with 2, and a folder that can't be made with 3" with scenarios {
  with_tool(() => {
    for arguments in ["", "menu -n 0", "menu -w 0", "menu -m 2027-13", "menu -s x"] {
      expect run_command(arguments).exit_code == 2
    }

    run = run_command("a-file -n 1")
    expect run.exit_code == 3 and run.stdout == "" and run.stderr.contains("a-file")
  })
}

test "two runs into one folder act as if one ran after the other" with scenarios {
  with_tool(() => check_concurrent("menu -n 1 -s 1", "menu -n 1 -s 2"))
}
