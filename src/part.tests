import ./shape { flat }

fn wedge(x: F64, width: F64) -> List<Shape> { [flat(:red, [(x, 0), (x + width, 0), (x, -width)])] }

test "each change does what it says" {
  part = Part("hat", "The hat", wedge(10, 8)).removable().flippable(10).resizable((10, 0), 2)
  expect part.changes.map(change => change.says)
    == ["is missing", "faces the other way", "is bigger", "is smaller"]
  expect part.changes[0].shapes.is_empty()
  expect part.changes[1].shapes == [flat(:red, [(10, 0), (2, 0), (10, -8)])]
  expect part.changes[2].shapes == wedge(10, 16)
  expect part.changes[3].shapes == wedge(10, 4)
}

test "a part offers the forms that it doesn't have, and they move with it" {
  forms = [
    Form { says: "is low", shapes: wedge(0, 1) },
    Form { says: "is tall", shapes: wedge(0, 9) },
  ]
  part = one_of("hat", "The hat", forms, 0).at((5, 0))
  expect part.shapes == wedge(5, 1)
  expect part.changes == [Change { verb: :reshape, says: "is tall", shapes: wedge(5, 9) }]
}
