// What's in the files that are saved.
import server/scenarios { run_command }
import ../main { drawings, saved, with_tool }
import ../printout { each_between }

test "the pictures print at the width that was asked for, small or large" with scenarios {
  width = each(90, 600)
  with_tool(() => {
    expect run_command("menu -n 1 -w {width}").exit_code == 0
    for name in ["first", "second"] {
      expect saved("menu/{name}.svg").contains("width=\"{width}mm\" height=\"{width * 2 / 3}mm\"")
    }
  })
}

test "the page states the count, and the key rings and names each difference" with scenarios {
  with_tool(() => {
    run = run_command("menu -n 3")
    both = drawings("menu/first.svg") + drawings("menu/second.svg")
    expect both.size == 2 and drawings("menu/page.svg") == both and drawings("menu/key.svg") == both

    page = saved("menu/page.svg")
    expect page.contains("Can you find 3 differences?") and page.count("<path ") == 3
    expect page.contains(`width="130mm"`) and page.contains(`viewBox="0 0 1300 `)
    expect not page.contains("<circle")

    key = saved("menu/key.svg").replace("&#39;", "'")
    expect key.count(`class="answer"`) == 2 * 3
    expect each_between(key, "font-size='34'>", "<")
      == run.stdout.lines()[1..].map(answer => "{answer[3..].cut_text(" (").0}")
  })
}

test "February's menu and its smaller card have different answers, and different headings"
    with scenarios {
  with_tool(() => {
    menu = run_command("menu -m 2027-02").stdout.lines()
    card = run_command("card -m 2027-02 -w 90").stdout.lines()
    expect menu[1] != card[1]
    expect saved("menu/key.svg").contains(">February 2027, 120 mm, color: 7 differences<")
    expect saved("card/key.svg").contains(">February 2027, 90 mm, color: 7 differences<")
  })
}

test "a ring around a high cloud is clear of the y in the key's February" with scenarios {
  set_time_limit(120s)
  with_tool(() => {
    expect run_command("a -m 2027-02 -s 41").exit_code == 0
    expect run_command("b -m 2029-02 -s 13 -w 112 -n 12").exit_code == 0
    for folder in ["a", "b"] {
      key = printout.read(saved("{folder}/key.svg"))
      expect key.words().starts_with("Answers February") and key.words_on_rings() == []
    }
  })
}

fn paints(name: Str) -> Text {
  file = saved("menu/{name}.svg").replace(`"`, "'")
  all = each_between(file, "fill='", "'") + each_between(file, "stroke='", "'")
  Set.of(all).keys().sorted().join(" ")
}

test "black-and-white files have no other color, with or without paper or an example"
    with scenarios {
  set_time_limit(120s)
  (options, is_continued) = each(
    ("--black-and-white", false),
    ("-b -n 2 -e 2", false),
    ("-b -n 2 -e 2 -p A5 -l", false),
    ("-b -p 80x147 --margin 0", true),
  )
  with_tool(() => {
    expect run_command("menu {options}").exit_code == 0
    for name in ["first", "second", "page", "key"] { expect paints(name) == "#000000 #ffffff none" }

    if is_continued { expect paints("key-continued") == "#000000 #ffffff" }
  })
}

fn styles(name: Str) -> List<Text> {
  each_between(saved("menu/{name}.svg"), "<style>", "</style>")
}

// test/printing.py has a browser print them.
test "the page and the key tell a browser how to print them, and the two pictures don't"
    with scenarios {
  set_time_limit(120s)
  with_tool(() => {
    expect run_command("menu -m 2027-03 -p A5").exit_code == 0
    expect styles("page") == [`@page { margin: 0; size: 148mm 210mm }`]
    expect styles("key") == styles("page") and styles("first") + styles("second") == []

    expect run_command("menu -m 2027-03 -p A5 -l").exit_code == 0
    expect styles("page") == [`@page { margin: 0; size: 210mm 148mm }`]
    expect styles("key") == styles("page")

    expect run_command("menu -n 1").exit_code == 0
    expect styles("page") == [`@page { margin: 5mm }`]
    expect styles("key") == styles("page") and styles("first") + styles("second") == []
  })
}
