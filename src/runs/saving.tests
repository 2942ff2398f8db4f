// What a run does to its folder.
import server/scenarios { check_concurrent, read_file, run_command, write_file }
import ../main { saved, with_tool }

test "a folder that ends in /. is the same folder, whether or not it exists yet" with scenarios {
  set_time_limit(120s)
  (named, plainly) = each(
    ("menu/.", "menu"),
    ("menu/./.", "menu"),
    ("menu//.", "menu"),
    ("cafe/./menu/.", "cafe/menu"),
    ("./.", "."),
  )
  with_tool(() => {
    for options in ["-m 2027-03 -n 2 -b", "-m 2027-03"] {
      run = run_command("{named} {options}")
      expect run.exit_code == 0 and run == run_command("other {options}")
      for name in ["first", "second", "page", "key"] {
        expect saved("{plainly}/{name}.svg") == saved("other/{name}.svg")
      }
    }
  })
}

test "a file that's named with /. is refused by name, and left alone" with scenarios {
  with_tool(() => {
    run = run_command("a-file/. -m 2027-03")
    expect run.exit_code == 3 and run.stdout == "" and run.stderr.contains("a-file")
    expect saved("a-file") == ""
  })
}

test "a full folder that's named page.svg stops the save, and is left alone" with scenarios {
  with_tool(() => {
    write_file("menu/page.svg/prices.txt", "Tea 2.50\n")
    run = run_command("menu -m 2027-02 -n 1")
    expect run.exit_code == 3 and run.stdout == "" and run.stderr.contains("page.svg")
    expect saved("menu/page.svg/prices.txt") == "Tea 2.50\n"
  })
}

test "two runs into one folder act as if one ran after the other" with scenarios {
  set_time_limit(120s)
  with_tool(() => check_concurrent("menu -n 1 -s 1", "menu -n 1 -s 2"))
}

test "a continued key's extra sheet goes with the next save, on paper or not" with scenarios {
  set_time_limit(120s)
  options = each("", "-p A4")
  with_tool(() => {
    expect run_command("menu -n 10 -p 80x147 --margin 0").exit_code == 0
    expect saved("menu/key.svg").contains("continued")
    expect saved("menu/key-continued.svg").contains(">10</text>")

    expect run_command("menu -p A4 -w 2").exit_code == 1
    expect run_command("menu -p A4 -w 200").exit_code == 2
    expect read_file("menu/key-continued.svg") is not none

    expect run_command("menu -n 1 {options}").exit_code == 0
    expect read_file("menu/key-continued.svg") is none
    expect not saved("menu/key.svg").contains("continued")
  })
}

test "a key is still continued when its last difference is the example" with scenarios {
  set_time_limit(120s)
  with_tool(() => {
    expect run_command("menu -m 2027-03 -n 10 -p 80x147 --margin 0 -e 10").exit_code == 0
    expect saved("menu/key-continued.svg").contains(">The cat is missing.<")
  })
}
