// The floor is a grid of square tiles, which are named like a spreadsheet's cells, as in C12.

pub const column_count = 702  // A to ZZ
pub const row_count = 999

pub type Column = Int where 0 <= it < column_count
pub type Row = Int where 0 <= it < row_count
pub data Tile { column: Column, row: Row }

pub table Direction | across: Int | down: Int {
  north             | 0           | -1
  east              | 1           | 0
  south             | 0           | 1
  west              | -1          | 0
}

pub const corner = Tile { column: 0, row: 0 }

// Returns none at the edge of the floor.
pub fn Tile.neighbor(self, direction: Direction) -> Tile? {
  Tile { column: try Column.of(@column + direction.across), row: try Row.of(@row + direction.down) }
}

pub fn column_name(column: Column) -> Text {
  last = Char(u8(column % 26) + 'A')
  if column < 26 { "{last}" } else { "{Char(u8(column / 26 - 1) + 'A')}{last}" }
}

pub Tile is Shown, FromText {
  fn text(self) -> Text { "{column_name(@column)}{@row + 1}" }

  fn read(text: Str) -> Tile? {
    (column, digits) = match text.bytes {
      ['A'..='Z', 'A'..='Z', ..] => ((letter(text[0]) + 1) * 26 + letter(text[1]), text.bytes[2..])
      ['A'..='Z', ..] => (letter(text[0]), text.bytes[1..])
      else => return none
    }

    number = try digits.parse_digits(10)
    if not (1 <= number <= row_count) { return none }
    Tile { column, row: Int(number) - 1 }
  }
}

fn letter(capital: u8) -> Int { Int(capital) - Int('A') }

// How many tiles apart two tiles are, going along rows and columns.
pub fn Tile.distance(self, other: Tile) -> Size {
  claim result == apart(self, other)

  (@column - other.column).abs() + (@row - other.row).abs()
}

// The square of the distance in a straight line, in tiles.
pub fn Tile.squared_distance(self, other: Tile) -> Int {
  (across, down) = (@column - other.column, @row - other.row)
  across * across + down * down
}

pub spec fn apart(one: Tile, other: Tile) -> Int {
  max(one.column - other.column, other.column - one.column)
    + max(one.row - other.row, other.row - one.row)
}
