import ./shape { flat, line, outlined }

test "each style has its element" {
  expect element(outlined(:red, [(0, 0), (1.26, -0.01), (2, 3)]), :color).text()
    == "<polygon points='0,0 1.3,0 2,3' fill='#e5484d'/>\n"
  expect element(flat(:navy, [(0, 0), (1, 0), (2, 3)]), :black_and_white).text()
    == "<polygon points='0,0 1,0 2,3' fill='#000000' stroke='none'/>\n"
  expect element(line([(0, 0), (5, 5)], 2.5), :color).text()
    == "<polyline points='0,0 5,5' fill='none' stroke='#2b2d42' stroke-width='2.5'/>\n"
}

test "a picture prints at the width that was asked for" {
  file = picture_file("Cats & dogs", [], Print { width: 90, inks: :color })
  expect file.contains(`width="90mm" height="60mm" viewBox="0 0 1200 800"`)
  expect file.contains("<title>Cats &amp; dogs</title>")
}

test "outlines and the frame print as thick as they're measured" {
  framed = picture([], :color, 0, 0).into_text()
  expect framed.contains(`stroke-width="3" stroke-linejoin="round" stroke-linecap="round"`)
  expect framed.contains(`<rect width="1200" height="800" fill="none" stroke-width="6"`)
}
