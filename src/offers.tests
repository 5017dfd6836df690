// Returns the values in order, or none if they're refused.
fn values_of(name: SettingName, text: Str) -> List<Size>? {
  values = parse_values(name, text) catch bad {
    expect bad.message.starts_with("--{name.word} ")
    return none
  }

  values.sorted()
}

test "keep offers nothing" { expect values_of(each(SettingName.all), "keep") == [] }

test "a range goes up from its low end by 1 px or 50 ms" {
  expect values_of(:drag_distance, "2-5") == [2, 3, 4, 5]
  expect values_of(:double_click_distance, "0-1,7-7") == [0, 1, 7]
  expect values_of(:double_click_delay, "230-350") == [230, 280, 330]
  expect values_of(:double_click_delay, "900,200-300,250,0900,+1") == [1, 200, 250, 300, 900]
}

test "an option has at most 100 different values, however often it repeats them" {
  expect values_of(:drag_distance, "1-100,1-100,50")?.size == 100
  expect values_of(:drag_distance, each("0-100", "1-100,0", "0-{1 << 56}")) is none
  expect values_of(:double_click_delay, "0-4999")?.size == 100
  expect values_of(:double_click_delay, each("0-5000", "0-2500,1-2451")) is none
}

test "the values go as high as replay's" {
  most = 1 << 56
  expect values_of(:double_click_delay, "{most - 60}-{most},{most}") == [most - 60, most - 10, most]
  expect values_of(:double_click_delay, each("{most + 1}", "{most}-{most + 1}", "{most}000"))
    is none
}

test "anything else is refused" {
  bad_lists: List<Str> = ["", ",", "5,", ",5", "5,,6", "5, 6", "keep,5", "5,keep", "Keep"]
  bad_ranges: List<Str> = ["5-", "-", "5--6", "1-2-3", "6-5", "1,6-5"]
  bad_numbers: List<Str> = ["-5", " 5", "5.0", "5px", "+", "++5"]
  for text in bad_lists + bad_ranges + bad_numbers {
    for name in SettingName.all { expect values_of(name, text) is none }
  }
}

type Small = Int where 0 <= it <= 300

test "the values are just those that the numbers and ranges describe" (
  name: SettingName,
  first: (Small, Small?),
  later: List<(Small, Small?)>,
) {
  parts = [first] + later
  text = parts.map(((low, more)) => if more is some(n) { "{low}-{low + n}" } else { "{low}" })
  step = if name == :double_click_delay { 50 } else { 1 }
  described = List.filled_by(601, i => Size(i)).filter(value => {
    parts.any(((low, more)) => low <= value <= low + (more else 0) and (value - low) % step == 0)
  })

  expect values_of(name, text.join(","))
    == if described.size > 100 { none } else { some(described) }
}
