fn spacing_of(text: Str) -> Spacing { parse_spacing(text) else panic("{text} is no spacing") }

test "a spacing is written as a range is, and is at least 1 m" {
  expect parse_spacing(each("25m", "25 m", " 25.0 m ")) == 25_000_000
  expect parse_spacing("1m") == 1_000_000 and parse_spacing("3.281ft") == 1_000_049
  expect parse_spacing(
    each("25", "0.9m", "3ft", "3.28ft", "0m", "-25m", "1km", "1e300m", "nan m", "")
  ) is none
}

test "a multiple is left out if it's under 0.5 m short of the end" {
  expect marks(50_500, spacing_of("25m")) == [0, 25_000, 50_000, 50_500]
  expect marks(50_499, spacing_of("25m")) == [0, 25_000, 50_499]
  expect marks(50_000, spacing_of("25m")) == [0, 25_000, 50_000]
}

test "both ends have a stake, however short the trail, unless it has no length" {
  spacing = spacing_of(each("1m", "500m", "1e12m"))
  expect marks(100, spacing) == [0, 100] and marks(0, spacing).is_empty()
}

test "a spacing in feet doesn't drift" {
  expect marks(2_000_000, spacing_of("4ft"))[1000] == 1_219_200
}
