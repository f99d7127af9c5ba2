// The names of machines, products and reels.
pub module

import unicode

// Any name that a journal may hold. A stricter rule here would make old journals unreadable.
pub type Name = Text
  where is_name(it), "can't be blank, begin or end with a space, or hold a control character"

fn is_name(text: Str) -> Bool {
  not text.is_empty()
    and unicode.trim(text) == text
    and not text.chars.any(char => char.is_unsafe_to_print())
}

// A name that's being brought in. Operators match these against labels, so one can't hold what a
// sheet wouldn't show.
pub type NewName = Name
  where is_all_visible(it), "can't hold an invisible character, such as a zero-width space"

fn is_all_visible(text: Str) -> Bool {
  not text.chars.any(char => unicode.is_default_ignorable(char))
}

// Whether two names differ only in case, or in how an accented letter is stored.
pub fn look_alike(a: Str, b: Str) -> Bool { a != b and unicode.name_key(a) == unicode.name_key(b) }

test "a name is one line of text, with no space at either end" {
  expect is_name(each("M1", "10k 0402", "Bestückung/2"))
  expect not is_name(each("", " ", " M1", "M1\u{a0}", "a\nb", "a\tb", "\u{1b}[2J"))
}
