// The line under the map, and what it says after a change or a failure.
import ./change { Change }
import ./hall { Hall, PairId, pair_numbers }
import ./store
import ./units { meters }

const max_pairs_named = 8

pub type NoticeKind =
  | news
  | refusal
  // A change hurt pairs or their sheets, or a save or a print failed. Only this kind outlasts a
  // key, since the key may have been typed before she could read it.
  | warning

pub data Notice { text: Text = "", kind: NoticeKind = :news }

pub type Failure = unsaved(reason: Text) | unprinted(reason: Text)

pub fn of_change(done: Change, before: Hall, after: Hall) -> Notice {
  harm = describe_harm(before, after)
  Notice {
    text: "{summary(done, before, after)}.{harm}{hint(done, before, after)}",
    kind: if harm.is_empty() { :news } else { :warning },
  }
}

pub fn of_no_change(wanted: Change, hall: Hall) -> Notice {
  Notice { text: "Nothing changed.{hint(wanted, hall, hall)}" }
}

pub fn of_failure(failure: Failure, may_leave_sheets: Bool) -> Notice {
  text = match failure {
    :unsaved(reason) => "Not done, because it couldn't be saved: {reason}"
    :unprinted(reason) => "The pull sheets couldn't be written: {reason}"
  }

  advice: Text = if may_leave_sheets { ". Don't hand out {store.sheets_file}." } else { "" }
  Notice { text: text + advice, kind: :warning }
}

pub fn summary(done: Change, before: Hall, after: Hall) -> Text {
  match done {
    :put_rack(place, rack) => "Rack {rack.name} is at {place}"
    :remove_rack(place) => "Removed the rack at {place}"
    :move_rack(from, to) => "Moved rack {after.racks[to].name} from {from} to {to}"
    :lay_tray(_, _) if only_joins(done, before, after) => "Joined the trays"
    :lay_tray(_, _) => "Laid a tray"
    :set_capacity(_, capacity) => "Set the capacity to {capacity}"
    :remove_tray(_) => "Erased a tray"
    :set_settings(_) => "Changed the settings"
    :add_pair(customer, _, _) => "Added pair {after.next_pair_id - 1} for {customer}"
    :rename_customer(id, customer) => "Pair {id} is for {customer}"
    :set_gap(id, some(gap)) => "Pair {id} has a gap of {meters(gap)} m"
    :set_gap(id, none) => "Pair {id} has the hall's gap"
    :remove_pair(id) => "Removed pair {id}"
    :reroute(id) => "Rerouted pair {id}"
    :install(id, side) => "Marked cable {id}{side.letter} as installed"
    :uninstall(id, side) => "Marked cable {id}{side.letter} as not installed"
    :mark_printed => "Printed the pull sheets"
  }
}

fn only_joins(done: Change, before: Hall, after: Hall) -> Bool {
  done is :lay_tray(_, _) and after.trays.size == before.trays.size
}

// She isn't asked for a capacity if a line adds no segment, and may have expected to be.
fn hint(done: Change, before: Hall, after: Hall) -> Str {
  if not only_joins(done, before, after) { return "" }
  " The segments keep their capacities, and c changes them."
}

// A change may hurt pairs that aren't on the screen. This is empty if it hurt none.
fn describe_harm(before: Hall, after: Hall) -> Text {
  var unprotected = List<PairId>(), unrouted = List<PairId>(), withdrawn = List<PairId>()
  for id, was in before.pairs {
    now = after.pairs.get(id) else {
      if was.sheet is not :unprinted { withdrawn.push(id) }
      continue
    }

    if was == now and before.settings == after.settings { continue }
    if was.status(before.settings) is :protected and now.status(after.settings) is not :protected {
      unprotected.push(id)
    }

    if now.missing_cables() > was.missing_cables() { unrouted.push(id) }
    if was.sheet is :current and now.sheet is :outdated { withdrawn.push(id) }
  }

  mention("No longer protected", unprotected)
    + mention("Lost a route", unrouted)
    + mention("Take back the printed sheet", withdrawn)
}

fn mention(news: Str, ids: [PairId]) -> Text {
  if ids.is_empty() { return "" }
  rest = if ids.size > max_pairs_named { " and {ids.size - max_pairs_named} more" } else { "" }
  " {news}: {pair_numbers(ids.first_items(max_pairs_named))}{rest}."
}
