// The values that his desktop offers for each setting, and how the helper writes them.
import ./log_lines { SettingName }

const max_values = 100

// Each list replaces a setting's default values. It's none if the helper didn't give one.
pub data Offer {
  drag_distances: List<Size>? = none,
  delays: List<Size>? = none,
  double_click_distances: List<Size>? = none,
}

// Says why an option's values are refused.
pub data BadValues { message: Text }

// Reads `keep`, or numbers and ranges such as `200-600,900`. Each value is in the result once.
pub fn parse_values(name: SettingName, text: Str) -> List<Size> {
  claim if succeeds { result.size <= 100 }

  var values = List<Size>()
  if text == "keep" { return values }
  for part in text.split(',') {
    (first, last) = part.cut('-')
    low = parse_value(name, first)
    high = parse_value(name, last else first)
    if low > high {
      fail refused(name, "has the range {low}-{high}, which goes backward")
    }

    // This stops at the limit, so a huge range takes no longer than a small one.
    for value in low..=high by name.step {
      values.push_unique(value)
      if values.size > max_values {
        fail refused(name, "has more than {max_values} different values")
      }
    }
  }

  values
}

// A plus sign is allowed because `replay` allows one.
fn parse_value(name: SettingName, word: Str) -> Size {
  number = word.trim_prefix("+").parse_digits(10)
    else fail refused(name, "takes `keep`, or whole numbers and ranges such as `200-600,900`")
  Size.of(number) else fail refused(name, "has the value {number}, which is too large")
}

fn refused(name: SettingName, reason: Str) -> BadValues {
  BadValues { message: "--{name.word} {reason}" }
}
