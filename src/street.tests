fn street(seed: Int) -> List<Part> {
  var rng = random.new(seed)
  assemble(edit rng)
}

test "a seed always gives the same street, and the next seed gives another" {
  expect street(1) == street(1)
  expect street(1) != street(2)
}

test "every street has five roofs, one cafe and three puddles" {
  parts = street(each(0..6))
  expect parts.count(piece => piece.kind == "roof") == 5
  expect parts.count(piece => piece.name == "The cafe's door") == 1
  expect parts.count(piece => piece.kind == "puddle") == 3
}

test "seven people each have an umbrella, which can be changed in all four ways" {
  held = street(each(0..6)).filter(piece => piece.kind == "umbrella")
  expect Set.of(held.map(piece => piece.name)).size == 7
  expect held.all(
    piece => part.Verb.all.all(verb => piece.changes.any(change => change.verb == verb))
  )
}

test "every change on offer alters its part, and is named without any color" {
  for piece in street(each(0..6)) {
    for change in piece.changes {
      expect change.shapes != piece.shapes
      words = "{piece.name} {change.says}".lower_ascii()
      expect not words.split_in(between_words).any(word => colors.has(word))
    }
  }
}

const between_words = ascii_set(" ,-'")

const colors: List<Text> = [
  "black", "white", "gray", "brown", "red", "orange", "yellow", "green", "teal", "blue", "purple",
  "pink", "color", "dark", "darker", "light", "lighter",
]
