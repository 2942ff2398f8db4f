import sim
import system { FakeDisk }

const names: List<Text> = ["first.svg", "second.svg", "key.svg"]

fn disk_with_last_month() -> FakeDisk {
  var disk = FakeDisk.new()
  for name in names { disk.files["menu/{name}"] = copy "old".bytes }
  disk.files["menu/prices.txt"] = copy "tea".bytes
  disk
}

with Fs, Disk, FileInfo, FileControl = disk_with_last_month()

fn save_new_puzzle() {
  save("menu", names.map(name => Sheet { file_name: name, contents: "new" }))
}

fn is_one_puzzle() -> Bool {
  var versions = Set<List<u8>>()
  for name in names {
    if Fs.files.get("menu/{name}") is some(contents) { versions.add(contents) }
  }

  versions.size <= 1
}

test "a new puzzle replaces the old one, and leaves other files alone" {
  save_new_puzzle()
  expect names.all(name => io.read_text("menu/{name}") == "new")
  expect io.read_text("menu/prices.txt") == "tea"
}

test "whatever fails, the folder never mixes two puzzles" {
  always(is_one_puzzle, () => {
    simulate(() => sim.with_crashes(() => {
      save_new_puzzle() catch _ {}  // It may fail, but the rule still has to hold.
    }))

    Disk.restart(Sim.below(9))
  })

  expect is_one_puzzle()
}
