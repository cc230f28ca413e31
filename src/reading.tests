import ./examples { figures, number, period }

fn readings(source: Code, text: Str) -> Readings {
  Map.of_pairs(figures(text).map((when, value) => (when, Reading(source, Figure { value }))))
}

test "the old series fills the successor's gaps, wherever they are" {
  conversion = Conversion { splice: "cpi", factor: number("0.5") }
  older = readings("old", "2018=10 2019=20 2020=30 2021=40 2022=50")
  joined = join(older, readings("new", "2019=11 2021=19"), conversion)

  values = joined.map((when, reading) => "{when}={reading.value} from {reading.source}")
  expect values.sorted().join(", ")
    == "2018=5 from old, 2019=11 from new, 2020=15 from old, 2021=19 from new, 2022=25 from old"
}

test "a second splice adds its conversion to the first" {
  first = Conversion { splice: "ab", factor: number("1/3") }
  second = Conversion { splice: "abc", factor: number("6") }
  joined = join(join(readings("a", "2018=10"), Map(), first), Map(), second)

  reading = joined[period("2018")]
  expect reading.value == number("20") and reading.conversions == [first, second]
}
