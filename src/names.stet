// The text that people give to boards, signals and the rest.
import unicode

// Names are compared exactly, so one can't have a space at either end, where nobody would see it.
pub type Name = Text
  where is_name(it), "must be 1 to 100 printable characters, with no space at either end"

fn is_name(text: Str) -> Bool {
  1 <= text.char_count() <= 100
    and unicode.trim(text) == text
    and not text.char_list().any(char => char.is_unsafe_to_print())
}

expect is_name("EPS 3V3") and is_name("µC") and is_name("x".repeat(100))
expect not is_name(each("", " SDA", "SDA ", "a\nb", "x".repeat(101)))

pub fn are_distinct(names: [Name]) -> Bool { Set.of(names).size == names.size }
