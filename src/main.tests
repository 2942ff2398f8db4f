// These tests run the real main on a simulated machine, where it's March 2027.
import server/scenarios { CommandResult, check_concurrent, read_file, run_command }
import ./printout

pub fn with_tool(scene: fn()) {
  scenarios.run(main, autostart: false, files: [("a-file", "")], scene)
}

fn saved(path: Str) -> Text { read_file(path) else panic("{path} wasn't saved") }

test "it saves two different pictures at print size, and lists seven answers" with scenarios {
  with_tool(() => {
    run = run_command("menu")
    expect run.exit_code == 0 and run.stderr == ""
    expect run.stdout.starts_with(
      "March 2027, 120 mm, color: 7 differences in the second picture\n1. "
    )
    expect run.stdout.count("% shows, ") == 7
    expect saved("menu/first.svg") != saved("menu/second.svg")
    expect saved("menu/first.svg").contains(`width="120mm" height="80mm"`)
  })
}

test "the same options give the same puzzle, and another month or seed a new street"
    with scenarios {
  with_tool(() => {
    expect run_command("a -n 1") == run_command("b -n 1 --month 2027-03")
    expect saved("a/second.svg") == saved("b/second.svg")
    for options in ["--month 2027-04", "--seed 1"] {
      expect run_command("c -n 1 {options}").exit_code == 0
      expect saved("c/first.svg").cut_text("</title>").1
        != saved("a/first.svg").cut_text("</title>").1
    }
  })
}

// What follows each `start` in the text, up to the next `end`.
fn each_between(text: Str, start: Str, end: Str) -> List<Text> {
  text.split_text(start).list()[1..].map(rest => "{rest.cut_text(end).0}")
}

fn drawings(path: Str) -> List<Text> { each_between(saved(path), "<g stroke=", "</svg>") }

test "the first picture is the same street, whatever the count, the width and the inks"
    with scenarios {
  with_tool(() => {
    expect run_command("a -n 1").exit_code == 0
    street_points = each_between(saved("a/first.svg"), "points='", "'")
    for options in ["-n 3", "-n 2 -w 70", "-n 2 -b"] {
      expect run_command("b {options}").exit_code == 0
      expect each_between(saved("b/first.svg"), "points='", "'") == street_points
    }
  })
}

test "the pictures print at the width that was asked for, small or large" with scenarios {
  width = each(90, 600)
  with_tool(() => {
    expect run_command("menu -n 1 -w {width}").exit_code == 0
    for name in ["first", "second"] {
      expect saved("menu/{name}.svg").contains("width=\"{width}mm\" height=\"{width * 2 / 3}mm\"")
    }
  })
}

test "February's menu and its smaller card have different answers, and different headings"
    with scenarios {
  with_tool(() => {
    menu = run_command("menu -m 2027-02").stdout.lines()
    card = run_command("card -m 2027-02 -w 90").stdout.lines()
    expect menu[1] != card[1]
    expect saved("menu/key.svg").contains(">February 2027, 120 mm, color: 7 differences<")
    expect saved("card/key.svg").contains(">February 2027, 90 mm, color: 7 differences<")
  })
}

test "this month ends at midnight UTC" with scenarios {
  with_tool(() => {
    scenarios.move_clock(24h * 30 + 14h + 55m)  // It was 09:00 on the first of March.
    expect run_command("menu -n 1").stdout.starts_with("March 2027, 120 mm, color: 1 difference in")
    scenarios.move_clock(10m)
    expect run_command("menu -n 1").stdout.starts_with("April 2027, 120 mm, color: 1 difference in")
  })
}

test "the page states the count, and the key rings and names each difference" with scenarios {
  with_tool(() => {
    run = run_command("menu -n 3")
    both = drawings("menu/first.svg") + drawings("menu/second.svg")
    expect both.size == 2 and drawings("menu/page.svg") == both and drawings("menu/key.svg") == both

    page = saved("menu/page.svg")
    expect page.contains("Can you find 3 differences?") and page.count("<path ") == 3
    expect page.contains(`width="130mm"`) and page.contains(`viewBox="0 0 1300 `)
    expect not page.contains("<circle")

    key = saved("menu/key.svg").replace("&#39;", "'")
    expect key.count(`class="answer"`) == 2 * 3
    expect each_between(key, "font-size='34'>", "<")
      == run.stdout.lines()[1..].map(answer => "{answer[3..].cut_text(" (").0}")
  })
}

test "a ring around a high cloud is clear of the y in the key's February" with scenarios {
  set_time_limit(120s)
  with_tool(() => {
    expect run_command("a -m 2027-02 -s 41").exit_code == 0
    expect run_command("b -m 2029-02 -s 13 -w 112 -n 12").exit_code == 0
    for folder in ["a", "b"] {
      key = printout.read(saved("{folder}/key.svg"))
      expect key.words().starts_with("Answers February") and key.words_on_rings() == []
    }
  })
}

test "black-and-white files have no other color" with scenarios {
  with_tool(() => {
    expect run_command("menu --black-and-white").exit_code == 0
    for name in ["first", "second", "page", "key"] {
      file = saved("menu/{name}.svg").replace(`"`, "'")
      paints = each_between(file, "fill='", "'") + each_between(file, "stroke='", "'")
      expect Set.of(paints).keys().sorted().join(" ") == "#000000 #ffffff none"
    }
  })
}

test "a street with room for seven isn't refused because the first try found six" with scenarios {
  set_time_limit(120s)
  options = each("-m 2027-05 -w 70 -b", "-m 2027-12 -w 60")
  with_tool(() => {
    run = run_command("menu {options}")
    expect run.stderr == "" and run.exit_code == 0
    expect run.stdout.count("% shows, ") == 7 and run.stdout.contains("umbrella")
  })
}

test "forty differences on a small card are refused, and nothing is saved" with scenarios {
  set_time_limit(120s)
  with_tool(() => {
    run = run_command("menu -m 2027-01 -n 40 -w 60 -b")
    expect run.exit_code == 1 and run.stdout == "" and run.stderr.contains("found room for ")
    expect read_file("menu/first.svg") is none
  })
}

test "a puzzle that took several tries is on the same street, and is the same every time"
    with scenarios {
  set_time_limit(120s)
  with_tool(() => {
    expect run_command("a -m 2027-12 -w 60") == run_command("b -m 2027-12 -w 60")
    expect saved("a/key.svg") == saved("b/key.svg")
    expect run_command("c -m 2027-12 -w 60 -n 1").exit_code == 0
    expect saved("c/first.svg") == saved("a/first.svg")
  })
}

test "a puzzle that can't be made fairly is refused, and the last one is kept" with scenarios {
  with_tool(() => {
    expect run_command("menu -n 1").exit_code == 0
    kept = saved("menu/second.svg")
    expect run_command("menu --width 2") == CommandResult {
      exit_code: 1,
      stderr: "umbrella: found room for 0 visible differences at 2 mm wide. Try fewer, a greater width or another seed\n",
    }

    expect saved("menu/second.svg") == kept
  })
}

test "a wrong option exits with 2, and a folder that can't be made with 3" with scenarios {
  with_tool(() => {
    for arguments in ["", "menu -n 0", "menu -w 0", "menu -m 2027-13", "menu -s x"] {
      expect run_command(arguments).exit_code == 2
    }

    run = run_command("a-file -n 1")
    expect run.exit_code == 3 and run.stdout == "" and run.stderr.contains("a-file")
  })
}

test "a folder that ends in /. is the same folder, whether or not it exists yet" with scenarios {
  set_time_limit(120s)
  (named, plainly) = each(
    ("menu/.", "menu"),
    ("menu/./.", "menu"),
    ("menu//.", "menu"),
    ("cafe/./menu/.", "cafe/menu"),
    ("./.", "."),
  )
  with_tool(() => {
    for options in ["-m 2027-03 -n 2 -b", "-m 2027-03"] {
      run = run_command("{named} {options}")
      expect run.exit_code == 0 and run == run_command("other {options}")
      for name in ["first", "second", "page", "key"] {
        expect saved("{plainly}/{name}.svg") == saved("other/{name}.svg")
      }
    }
  })
}

test "a file that's named with /. is refused by name, and left alone" with scenarios {
  with_tool(() => {
    run = run_command("a-file/. -m 2027-03")
    expect run.exit_code == 3 and run.stdout == "" and run.stderr.contains("a-file")
    expect saved("a-file") == ""
  })
}

test "two runs into one folder act as if one ran after the other" with scenarios {
  set_time_limit(120s)
  with_tool(() => check_concurrent("menu -n 1 -s 1", "menu -n 1 -s 2"))
}

test "on paper, the puzzle and the refusal are those of the same width without it" with scenarios {
  set_time_limit(120s)
  with_tool(() => {
    for (options, width) in [("-p A5", 112), ("-p A5 -w 112", 112), ("-p A3 -l -w 60", 60)] {
      fitted = run_command("a -n 2 {options}").stdout.lines()
      expect fitted.size == 4 and fitted[..3] == run_command("b -n 2 -w {width}").stdout.lines()
      expect saved("a/first.svg") == saved("b/first.svg")
      expect saved("a/second.svg") == saved("b/second.svg")
    }

    refused = run_command("c -p A4 -w 2")
    expect refused.exit_code == 1 and refused == run_command("c -w 2")
  })
}

test "the first fault in the paper's options is reported, and the folder is left alone"
    with scenarios {
  with_tool(() => {
    expect run_command("menu -n 1").exit_code == 0
    kept = saved("menu/key.svg")
    for (options, reason) in [
      ("-p A6", "--paper must be A3, A4, A5, letter, or"),
      ("-p 2001x300 -w 5000", "--paper must be"),
      ("-p 50x50 --margin 1.5", "--margin has to be an integer"),
      ("--margin -1 -l", "--margin must be at least 0"),
      ("--margin 10", "need --paper"),
      ("-l", "need --paper"),
      ("-p 99x210 -w 70", "too small"),
      ("-p 99x210 -w 500", "too small"),
      ("-p A3 --margin 9223372036854775807", "too small"),
      ("-p A5 -w 113", "at most 112 mm"),
      ("-p A4 -l -w 137", "at most 136 mm"),
    ] {
      run = run_command("menu {options}")
      expect run.exit_code == 2 and run.stdout == "" and run.stderr.contains(reason)
      expect saved("menu/key.svg") == kept
    }
  })
}

test "the page is the size of the paper" with scenarios {
  with_tool(() => {
    expect run_command("menu -n 1 -p letter -l").exit_code == 0
    expect saved("menu/page.svg").contains(`width="279mm" height="216mm"`)
  })
}

fn styles(name: Str) -> List<Text> {
  each_between(saved("menu/{name}.svg"), "<style>", "</style>")
}

// test/printing.py has a browser print them.
test "the page and the key tell a browser how to print them, and the two pictures don't"
    with scenarios {
  set_time_limit(120s)
  with_tool(() => {
    expect run_command("menu -m 2027-03 -p A5").exit_code == 0
    expect styles("page") == [`@page { margin: 0; size: 148mm 210mm }`]
    expect styles("key") == styles("page") and styles("first") + styles("second") == []

    expect run_command("menu -m 2027-03 -p A5 -l").exit_code == 0
    expect styles("page") == [`@page { margin: 0; size: 210mm 148mm }`]
    expect styles("key") == styles("page")

    expect run_command("menu -n 1").exit_code == 0
    expect styles("page") == [`@page { margin: 5mm }`]
    expect styles("key") == styles("page") and styles("first") + styles("second") == []
  })
}

test "a continued key's extra sheet goes with the next save, on paper or not" with scenarios {
  set_time_limit(120s)
  options = each("", "-p A4")
  with_tool(() => {
    expect run_command("menu -n 10 -p 80x147 --margin 0").exit_code == 0
    expect saved("menu/key.svg").contains("continued")
    expect saved("menu/key-continued.svg").contains(">10</text>")

    expect run_command("menu -p A4 -w 2").exit_code == 1
    expect run_command("menu -p A4 -w 200").exit_code == 2
    expect read_file("menu/key-continued.svg") is not none

    expect run_command("menu -n 1 {options}").exit_code == 0
    expect read_file("menu/key-continued.svg") is none
    expect not saved("menu/key.svg").contains("continued")
  })
}

test "black-and-white sheets on paper have no other color" with scenarios {
  set_time_limit(120s)
  with_tool(() => {
    expect run_command("menu -b -p 80x147 --margin 0").exit_code == 0
    for name in ["page", "key", "key-continued"] {
      file = saved("menu/{name}.svg").replace(`"`, "'")
      paints = each_between(file, "fill='", "'") + each_between(file, "stroke='", "'")
      expect paints.all(paint => paint is "#000000" | "#ffffff" | "none")
    }
  })
}

test "an example changes only the page, which gets that number's ring from the key" with scenarios {
  set_time_limit(120s)
  options = each("", "-b -w 90", "-p A4", "-p 80x147 --margin 0")
  with_tool(() => {
    plain = run_command("a -m 2027-02 {options}")
    run = run_command("b -m 2027-02 {options} -e 3")
    expect run.stdout.replace("Example: number 3 is ringed on the page\n", "") == plain.stdout
    for name in ["first", "second", "key", "key-continued"] {
      expect read_file("b/{name}.svg") == read_file("a/{name}.svg")
    }

    third = each_between(saved("a/key.svg"), `class="answer"`, "/>")[2]
    [upper, lower] = each_between(saved("b/page.svg"), `class="answer"`, "/>")
      else panic("each picture has one ring")
    expect upper == lower
    if options == "-b -w 90" {
      // Whole, this one would reach 8 units into the row of raindrops.
      expect third.starts_with(` cx="605" cy="717" r="115.5"`)
      expect [`"720.5,717 `, " 605,824.5 ", " 489.5,717 ", " 605,601.5 "].all(
        at => upper.contains(at)
      )
    } else {
      expect upper == third
    }

    expect drawings("b/page.svg") == drawings("a/page.svg")
  })
}

test "a black-and-white page with an example has no other color" with scenarios {
  options = each("", "-p A5 -l")
  with_tool(() => {
    expect run_command("menu -b -n 2 -e 2 {options}").exit_code == 0
    file = saved("menu/page.svg").replace(`"`, "'")
    paints = each_between(file, "fill='", "'") + each_between(file, "stroke='", "'")
    expect Set.of(paints).keys().sorted().join(" ") == "#000000 #ffffff none"
  })
}

test "a wrong example is refused ahead of a lack of room, and the folder is left alone"
    with scenarios {
  with_tool(() => {
    expect run_command("menu -n 1").exit_code == 0
    kept = saved("menu/page.svg")
    for (options, reason) in [
      ("-m 2027-02 -e 8", "--example must be from 1 to 7"),
      ("-m 2027-02 -e 0", "--example must be from 1 to 7"),
      ("-m 2027-02 -n 1 -e 1", "--example needs at least 2 differences"),
      ("-m 2027-01 -n 40 -w 60 -b -e 41", "--example must be from 1 to 40"),
      ("-e -1", "--example must be from 1 to 7"),
      ("-e 1.5", "--example has to be an integer"),
      ("-e two", "--example has to be an integer"),
      ("-e 9223372036854775808", "--example"),
      ("-e", "--example"),
      ("-e 8 -p A5 -w 113", "at most 112 mm"),
    ] {
      run = run_command("menu {options}")
      expect run.exit_code == 2 and run.stdout == "" and run.stderr.contains(reason)
      expect saved("menu/page.svg") == kept
    }

    expect run_command("menu -w 2 -e 7") == run_command("menu -w 2")
  })
}
