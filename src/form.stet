// The questions that a change needs answered, and how the answers are read.
import unicode
import ./change { Change }
import ./hall { Capacity, PairId, Rack, Settings }
import ./tile { Tile }
import ./units { Length, Name, PositiveLength, meters }

// What she types to return a pair to the hall's gap.
const halls_gap = "hall"

// If `text` is left empty, the answer is `usual`.
pub data Field { label: Text, text: Text = "", usual: Text = "" }

pub type Purpose =
  | rack(Tile)
  | new_tray(List<Tile>)
  | capacity(List<Tile>)
  | new_pair(from: Tile, to: Tile)
  | customer(PairId)
  | gap(PairId)
  | settings

pub data Form { title: Text, purpose: Purpose, fields: List<Field> }
pub data Invalid { message: Text }

pub fn for_rack(place: Tile, rack: Rack) -> Form {
  Form {
    title: "Rack at {place}",
    purpose: :rack(place),
    fields: [
      Field { label: "Name", usual: rack.name },
      Field { label: "Panel height (m)", usual: meters(rack.panel_height) },
    ],
  }
}

pub fn for_new_tray(line: [Tile], usual: Capacity) -> Form {
  Form { title: "New tray", purpose: :new_tray(line), fields: [capacity_field(usual)] }
}

pub fn for_capacity(line: [Tile], usual: Capacity) -> Form {
  Form { title: "Change capacity", purpose: :capacity(line), fields: [capacity_field(usual)] }
}

fn capacity_field(usual: Capacity) -> Field {
  Field { label: "Capacity (cables)", usual: "{usual}" }
}

pub fn for_new_pair(from: Tile, to: Tile) -> Form {
  Form { title: "New pair", purpose: :new_pair(from, to), fields: [Field { label: "Customer" }] }
}

pub fn for_customer(id: PairId, usual: Name) -> Form {
  Form { title: "Pair {id}", purpose: :customer(id), fields: [Field { label: "Customer", usual }] }
}

pub fn for_gap(id: PairId, own_gap: Length?, settings: Settings) -> Form {
  usual: Text = if own_gap is some(gap) { meters(gap) } else { halls_gap }
  Form {
    title: "Gap for pair {id} (the hall's is {meters(settings.gap)} m)",
    purpose: :gap(id),
    fields: [Field { label: "Gap (m, or {halls_gap})", usual }],
  }
}

pub fn for_settings(settings: Settings) -> Form {
  Form {
    title: "Settings",
    purpose: :settings,
    fields: [
      Field { label: "Tile size (m)", usual: meters(settings.tile_size) },
      Field { label: "Tray height (m)", usual: meters(settings.tray_height) },
      Field { label: "Slack per end (m)", usual: meters(settings.slack) },
      Field {
        label: "Stock lengths (m)",
        text: settings.stock.map(length => meters(length)).join(" "),
      },
      Field { label: "Gap (m)", usual: meters(settings.gap) },
      Field { label: "Approach (m)", usual: meters(settings.approach) },
    ],
  }
}

pub fn Form.to_change(self) -> Change {
  match @purpose {
    :settings => :set_settings(Settings {
      tile_size: @fields[0].positive_length(),
      tray_height: @fields[1].positive_length(),
      slack: @fields[2].length(),
      stock: @fields[3].stock(),
      gap: @fields[4].length(),
      approach: @fields[5].length(),
    })
    :new_pair(from, to) => :add_pair(@fields[0].name(), from, to)
    :customer(id) => :rename_customer(id, @fields[0].name())
    :gap(id) => :set_gap(id, @fields[0].own_gap())
    :new_tray(line) => :lay_tray(line, @fields[0].capacity())
    :capacity(line) => :set_capacity(line, @fields[0].capacity())
    :rack(place) =>
      :put_rack(place, Rack { name: @fields[0].name(), panel_height: @fields[1].length() })
  }
}

fn Field.answer(self) -> Str {
  typed = unicode.trim(@text)
  if typed.is_empty() { @usual } else { typed }
}

fn Field.invalid(self, wanted: Str) -> Invalid { Invalid { message: "{@label}: type {wanted}." } }

fn Field.name(self) -> Name { Name.of(@answer()) else fail @invalid("a name") }

fn Field.length(self) -> Length {
  units.read_meters(@answer()) else fail @invalid("meters, such as 2.4")
}

fn Field.own_gap(self) -> Length? {
  if @answer().equals_no_case_ascii(halls_gap) { none } else { @length() }
}

fn Field.capacity(self) -> Capacity {
  number = @answer().to_int() else fail @invalid("a whole number")
  Capacity.of(number) else fail @invalid("1 or more")
}

fn Field.positive_length(self) -> PositiveLength {
  PositiveLength.of(@length()) else fail @invalid("more than 0")
}

fn Field.stock(self) -> List<PositiveLength> {
  problem = @invalid("meters with spaces between them, such as 2.5 5 10")
  var lengths = List<PositiveLength>()
  for word in @answer().words() {
    length = units.read_meters(word.trim_suffix(",")) else fail problem
    lengths.push_unique(PositiveLength.of(length) else fail problem)
  }

  if lengths.is_empty() { fail problem }
  lengths.sorted()
}
