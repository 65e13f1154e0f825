// Lengths and names, as they're typed and shown.

// Lengths are whole millimeters, so that adding them up rounds nothing. Ten kilometers is far more
// than any cable in a hall.
pub type Length = Int where 0 <= it <= 10_000_000
pub type PositiveLength = Length where it > 0

pub const max_length: Length = 10_000_000

expect Length.of(max_length + 1) is none

type Meters = Decimal(3)

// A name goes on the screen and on paper, so it can't hold a control character.
pub type Name = Text where is_name(it), "must be printable, and not blank"

fn is_name(text: Str) -> Bool {
  not text.is_blank() and not text.char_list().any(char => char.is_unsafe_to_print())
}

// Writes 1500 as "1.5".
pub fn meters(millimeters: Int) -> Text {
  Meters.units(millimeters).text().without_trailing_zeros()
}

// Writes 1500 as "1.500", to line up in a column.
pub fn meters_in_full(millimeters: Int) -> Text { Meters.units(millimeters).text() }

pub fn read_meters(text: Str) -> Length? { Length.of((try Meters.read(text.trim())).units) }

expect [meters(0), meters(1500), meters(30_000), meters(1)] == ["0", "1.5", "30", "0.001"]
expect read_meters(" 2.4 ") == 2400

test "a length reads back" (length: Length) { expect read_meters(meters(length)) == length }

test "a length that's negative, too fine or too large is refused" {
  expect read_meters(each("", "-1", "0.0001", "10001", "2 m", "99999999999999999999")) is none
}

test "a name is one printable line" {
  expect is_name("Café Ünix") and not is_name(each("", "  ", "a\nb", "\x1b[2J"))
}
