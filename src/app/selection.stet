// Which pair is selected.
part of app

// Where the selected pair is in the list.
pub fn App.selected_position(self) -> Int? {
  @hall().pairs.position(try @selected) else panic("the selected pair exists")
}

fn App.select(edit self, pair: PairId?) {
  @selected = pair
  @obstacle = if pair is some(id) { obstacle.find(@hall(), id) } else { none }
}

// A pair that's new or has come back is selected. One that has gone gives way to the next in the
// list, or to the one before if it was the last.
fn App.selection_in(self, after: Hall) -> PairId? {
  ids = after.pairs.keys()
  if ids.first_where(id => not @hall().pairs.has(id)) is some(newcomer) { return newcomer }
  if after.pairs.has(try @selected) { return @selected }
  ids.get(try @selected_position()) else ids.last()
}

// Goes round the list of pairs, in either direction.
pub fn App.select_next(edit self, step: Int) {
  pairs = @hall().pairs
  position = @selected_position() else return
  @select(pairs.key_at((position + step).floor_mod(pairs.size)))
}

// Goes round the list too, as far as the selected pair itself.
pub fn App.select_unprotected(edit self) {
  pairs = @hall().pairs
  position = @selected_position() else return @tell("There are no pairs yet.")
  for step in 1..=pairs.size {
    id = pairs.key_at((position + step) % pairs.size)
    if pairs[id].status(@hall().settings) is not :protected { return @select(id) }
  }

  @tell("Every pair is protected.")
}

// Goes to one of the pair's racks, and the next time to the other.
pub fn App.go_to_end(edit self, id: PairId) {
  pair = @hall().pairs[id]
  @cursor = if @cursor == pair.from { pair.to } else { pair.from }
}
