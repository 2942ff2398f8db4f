// Runs with --example.
import server/scenarios { read_file, run_command }
import ../main { drawings, saved, with_tool }
import ../printout { each_between }

test "an example changes only the page, which gets that number's ring from the key" with scenarios {
  set_time_limit(120s)
  options = each("", "-b -w 90", "-p A4", "-p 80x147 --margin 0")
  with_tool(() => {
    plain = run_command("a -m 2027-02 {options}")
    run = run_command("b -m 2027-02 {options} -e 3")
    expect run.stdout.replace("Example: number 3 is ringed on the page\n", "") == plain.stdout
    for name in ["first", "second", "key", "key-continued"] {
      expect read_file("b/{name}.svg") == read_file("a/{name}.svg")
    }

    third = each_between(saved("a/key.svg"), `class="answer"`, "/>")[2]
    [upper, lower] = each_between(saved("b/page.svg"), `class="answer"`, "/>")
      else panic("each picture has one ring")
    expect upper == lower
    if options == "-b -w 90" {
      // Whole, this one would reach 8 units into the row of raindrops.
      expect third.starts_with(` cx="605" cy="717" r="115.5"`)
      expect [`"720.5,717 `, " 605,824.5 ", " 489.5,717 ", " 605,601.5 "].all(
        at => upper.contains(at)
      )
    } else {
      expect upper == third
    }

    expect drawings("b/page.svg") == drawings("a/page.svg")
  })
}

test "a wrong example is refused ahead of a lack of room, and the folder is left alone"
    with scenarios {
  with_tool(() => {
    expect run_command("menu -n 1").exit_code == 0
    kept = saved("menu/page.svg")
    for (options, reason) in [
      ("-m 2027-02 -e 8", "--example must be from 1 to 7"),
      ("-m 2027-02 -e 0", "--example must be from 1 to 7"),
      ("-m 2027-02 -n 1 -e 1", "--example needs at least 2 differences"),
      ("-m 2027-01 -n 40 -w 60 -b -e 41", "--example must be from 1 to 40"),
      ("-e -1", "--example must be from 1 to 7"),
      ("-e 1.5", "--example has to be an integer"),
      ("-e two", "--example has to be an integer"),
      ("-e 9223372036854775808", "--example"),
      ("-e", "--example"),
      ("-m 2027-02 -p A5 -w 113 -e 8", "at most 112 mm"),
      ("-e 8 -p A5 -w 113", "at most 112 mm"),
    ] {
      run = run_command("menu {options}")
      expect run.exit_code == 2 and run.stdout == "" and run.stderr.contains(reason)
      expect saved("menu/page.svg") == kept
    }

    expect run_command("menu -w 2 -e 7") == run_command("menu -w 2")
  })
}
