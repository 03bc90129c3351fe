test "a file from Windows, with tabs, blank lines and a space in a name" {
  expect parse("\u{feff}2\r\ncoin 1.ppm\t0 0 2\r\n\r\n  b.ppm -3 0 4e0 \r\n") == [
    Lamp { photograph: "coin 1.ppm", direction: Direction { u: 0, v: 0, w: 16384 } },
    Lamp { photograph: "b.ppm", direction: Direction { u: -9830, v: 0, w: 13107 } },
  ]
}

test "a mistake is refused with its line" {
  expect parse(each("", "a.ppm 0 0 1")) fails :no_count
  expect parse("2\na.ppm 0 0 1\n") fails :wrong_count(2, 1)
  expect parse("1\n\n{each("a.ppm 0 1", "0 0 1", "a.ppm 0,5 0 1")}") fails :bad_line(3)
  expect parse("1\na.ppm {each("0 0 0", "1 0 -1")}") fails :bad_direction(2)
}
