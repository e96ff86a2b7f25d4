// Text that one player writes and others read.

pub const max_name_size = 24
pub const max_words_size = 400

pub type Name = Text where is_printable(it, max_name_size)
pub type Words = Text where is_printable(it, max_words_size)

// With a control character, one player's text could pass for a line from the server.
fn is_printable(text: Str, max_chars: Int) -> Bool {
  1 <= text.char_count() <= max_chars and text.chars.all(char => not char.is_unsafe_to_print())
}

expect Name.of("Île de Lumière") is not none
expect Name.of(each("", "a\rb", "a\u{1b}[2J", "a".repeat(25))) is none
