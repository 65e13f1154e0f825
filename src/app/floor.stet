// What she does with the cursor: draw lines, place and move racks, mark ends and look into a tray.
part of app

const usual_panel_height = 2000

// The cursor stops at the edge of the floor. Stepping back along a line takes that step off it.
pub fn App.move(edit self, direction: Direction, steps: Size) {
  for _ in 0..steps {
    @cursor = @cursor.neighbor(direction) else break
    if edit @mode is :drawing(_, line) {
      if line.get(line.size - 2) == @cursor { _ = line.pop() } else { line.push(@cursor) }
    }
  }
}

pub fn App.start_line(edit self, pen: Pen) { @mode = :drawing(pen, [@cursor]) }

pub fn App.finish_line(edit self) {
  :drawing(pen, line) = @mode else return
  match pen {
    // Only segments have capacities, so a line that adds none has nothing to ask.
    :lay if line.all(segment => @hall().trays.has(segment)) =>
      @finish(:lay_tray(line, @last_capacity))
    :lay => @dialog = :form(form.for_new_tray(line, @last_capacity))
    :set_capacity => {
      tray = line.filter_map(segment => @hall().trays.get(segment)?.capacity).first()
      capacity = tray else return @refuse("There's no tray on that line.")
      @dialog = :form(form.for_capacity(line, capacity))
    }
    :erase => @finish(:remove_tray(line))
  }
}

// Racks come in rows, so a new one is placed at once, and is like the newest so far.
pub fn App.place_or_edit_rack(edit self) {
  racks = @hall().racks
  if racks.get(@cursor) is some(rack) {
    @dialog = :form(form.for_rack(@cursor, rack))
    return
  }

  var number = racks.size + 1
  while racks.any((_, rack) => rack.name == number.zero_pad(2)) { number += 1 }
  panel_height: Length = if racks.is_empty() {
    min(usual_panel_height, @hall().settings.tray_height)
  } else {
    racks.value_at(racks.size - 1).panel_height
  }

  @perform(:put_rack(@cursor, Rack { name: number.zero_pad(2), panel_height }))
}

pub fn App.pick_up_rack(edit self) {
  if not @hall().racks.has(@cursor) { return @refuse("There's no rack at {@cursor}.") }
  @mode = :moving(@cursor)
}

// If that's refused, she can still choose another tile.
pub fn App.put_down_rack(edit self, from: Tile) { @finish(:move_rack(from, @cursor)) }

// Takes the rack under the cursor as a new pair's first end, or else as its second.
pub fn App.mark_end(edit self) {
  if not @hall().racks.has(@cursor) { return @refuse("A pair's end has to be on a rack.") }
  :pairing(from) = @mode else {
    @mode = :pairing(@cursor)
    return
  }

  if from == @cursor { return @refuse("Move to the pair's other rack first.") }
  @dialog = :form(form.for_new_pair(from, @cursor))
}

pub fn App.show_outage(edit self) {
  groups = outage.groups(@hall(), @cursor)
  if groups.is_empty() { return @tell("No cable runs over {@cursor}.") }
  lists =
    groups.map(group => "{group.heading()}:{group.members.map(member => "\n  {member}").join("")}")
  @dialog = :reader("Without the tray at {@cursor}", lists.join("\n\n"))
}
