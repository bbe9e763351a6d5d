// The text that people give to boards, signals and the rest.
import server/account

// Names are compared exactly, so one can't have what nobody would see, such as a zero-width space,
// or a space at either end.
pub type Name = Text
  where is_name(it), "must be 1 to 100 visible characters, with no space at either end"

fn is_name(text: Str) -> Bool {
  1 <= text.char_count() <= 100
    and account.is_visible_name(text)
    and not text.char_list().any(char => char.is_unsafe_to_print())
}

expect is_name("EPS 3V3") and is_name("µC") and is_name("x".repeat(100))
expect not is_name(each("", " SDA", "SDA ", "a\nb", "x".repeat(101)))
expect not is_name(each("SDA\u{200b}", "\u{feff}SDA", "S\u{ad}DA", "\u{3164}", "3V3\u{a0}EN"))
expect is_name(each("±5 V", "R/W\u{305}", "Wanjirũ", "电源"))

pub fn are_distinct(names: [Text]) -> Bool { Set.of(names).size == names.size }
