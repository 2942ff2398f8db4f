import sim
import system { FakeDisk }

const names: List<Text> = ["first.svg", "second.svg", "key.svg", "key-continued.svg"]

fn disk_with_last_month() -> FakeDisk {
  var disk = FakeDisk.new()
  for name in names { disk.files["menu/{name}"] = copy "old".bytes }
  disk.files["menu/prices.txt"] = copy "tea".bytes
  disk
}

with Fs, Disk, FileInfo, FileControl = disk_with_last_month()

// With a count of 3, its key isn't continued.
fn save_new_puzzle(count: Int = 4) {
  save("menu", names[..count].map(name => Sheet { file_name: name, contents: "new" }))
}

fn is_one_puzzle() -> Bool {
  var versions = Set<List<u8>>()
  for name in names {
    if Fs.files.get("menu/{name}") is some(contents) { versions.add(contents) }
  }

  versions.size <= 1
}

test "a new puzzle replaces the old one, and leaves other files alone" {
  save_new_puzzle()
  expect names.all(name => io.read_text("menu/{name}") == "new")
  expect io.read_text("menu/prices.txt") == "tea"
}

test "a puzzle whose key isn't continued removes the old key's extra sheet" {
  save_new_puzzle(3)
  expect io.list_names("menu") == ["first.svg", "key.svg", "prices.txt", "second.svg"]
}

test "whatever fails, the folder never mixes two puzzles" {
  count = each(3, 4)
  always(is_one_puzzle, () => {
    simulate(() => sim.with_crashes(() => {
      save_new_puzzle(count) catch _ {}  // It may fail, but the rule still has to hold.
    }))

    Disk.restart(Sim.below(9))
  })

  expect is_one_puzzle()
}
