// The values that his desktop offers for each setting, and how the helper writes them.
import ./log_lines { SettingName }

const max_values = 100

// Each list replaces a setting's default values. It's none if the helper didn't give one.
pub data Offer {
  drag_distances: List<Size>? = none,
  delays: List<Size>? = none,
  double_click_distances: List<Size>? = none,
}

// Says why an option's values are refused.
pub data BadValues { message: Text }

// A number by itself is a range from that number to itself.
data Range { low: Size, high: Size }

// Reads `keep`, or numbers and ranges such as `200-600,900`.
pub fn parse_values(name: SettingName, text: Str) -> List<Size> {
  if text == "keep" { return [] }
  values_in(name, text.split(',').map(part => parse_range(name, part)))
}

spec fn Range.offers(self, name: SettingName, value: Size) -> Bool {
  @low <= value <= @high and (name != :double_click_delay or (value - @low) % 50 == 0)
}

// This stops at the limit, so a huge range takes no longer than a small one.
fn values_in(name: SettingName, ranges: [Range]) -> List<Size> {
  claim if succeeds {
    result.size <= 100 and every value: Size {
      result.has(value) == ranges.any(range => range.offers(name, value))
    }
  }

  var values = List<Size>()
  for at, range in ranges {
    // The earlier ranges are whole here. In the loop below, this one is done as far as `value`.
    invariant every other: Size {
      values.has(other) == ranges[..at].any(done => done.offers(name, other))
    }

    var value: Int = range.low
    while value <= range.high {
      invariant range.low <= value
        and (name != :double_click_delay or (value - range.low) % 50 == 0)
      invariant every other: Size {
        values.has(other)
          == (ranges[..at].any(done => done.offers(name, other))
            or (range.offers(name, other) and other < value))
      }

      values.push_unique(Size(value))
      if values.size > max_values {
        fail refused(name, "has more than {max_values} different values")
      }

      value += name.step
    }
  }

  values
}

fn parse_range(name: SettingName, text: Str) -> Range {
  (first, last) = text.cut('-')
  low = parse_value(name, first)
  high = parse_value(name, last else first)
  if low > high {
    fail refused(name, "has the range {low}-{high}, which goes backward")
  }

  Range { low, high }
}

// A plus sign is allowed because `replay` allows one.
fn parse_value(name: SettingName, word: Str) -> Size {
  number = word.trim_prefix("+").parse_digits(10)
    else fail refused(name, "takes `keep`, or whole numbers and ranges such as `200-600,900`")
  Size.of(number) else fail refused(name, "has the value {number}, which is too large")
}

fn refused(name: SettingName, reason: Str) -> BadValues {
  BadValues { message: "--{name.word} {reason}" }
}
