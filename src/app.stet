// The state of the interface, and what the user can do to it.
import ./change { Change, Consent }
import ./form { Form }
import ./hall { Capacity, Hall, PairId, Rack, pair_numbers }
import ./notice { Failure, Notice }
import ./obstacle { Obstacle }
import ./outage
import ./pair { Side }
import ./plan { Plan }
import ./sheets
import ./store { PlanFile }
import ./tile { Direction, Tile }
import ./units { Length }

const max_undo_steps = 100
const usual_panel_height = 2000
const usual_capacity = 24
const advice_on_holds = "Mark any cable that's already pulled as installed first."

// What a line that's drawn with the cursor will do to the trays.
pub type Pen = lay | set_capacity | erase

pub type Mode = browsing | drawing(Pen, List<Tile>) | pairing(from: Tile) | moving(from: Tile)

pub type Dialog =
  | form(Form)
  | reader(title: Text, text: Text)
  | question(text: Text, if_yes: Pending)

// What a question is waiting to do.
pub type Pending = change(Change, Consent) | undo

// `plan` is the plan as it was before the change that `summary` tells of.
pub data UndoStep { plan: Frozen<Plan>, summary: Text }

pub type App {
  pub readonly file: PlanFile,
  // This is replaced only once its replacement is saved, so there's never unsaved work to lose.
  pub readonly plan: Frozen<Plan>,
  pub history: List<UndoStep> = [],
  pub cursor: Tile = tile.corner,
  // The tile at the top left of the map.
  pub origin: Tile = tile.corner,
  // This is none only if there are no pairs.
  pub selected: PairId? = none,
  // Why the selected pair isn't protected. It takes a search, so it isn't found for every frame.
  pub obstacle: Obstacle? = none,
  // Whether a rack that's under a tray is drawn as its name, in place of the tray.
  pub shows_covered_racks: Bool = false,
  pub mode: Mode = :browsing,
  pub dialog: Dialog? = none,
  pub notice: Notice = Notice {},
  // The capacity that was typed last, which the next tray is offered.
  pub last_capacity: Capacity = usual_capacity,
}
  // The plan on the screen changes only to the one that was saved last.
  claim every method {
    identical(@plan, old @plan)
      or (last PlanFile.save(_, saved) returned _ and identical(saved, @plan.value))
  }

pub fn App.new(take file: PlanFile, take plan: Plan) -> App {
  var app = App { file, plan: Frozen.of(plan) }
  app.select(app.hall().pairs.keys().first())
  app
}

pub fn App.hall(self) -> read Hall { @plan.hall }

fn App.tell(edit self, text: Str) { @notice = Notice { text } }
fn App.refuse(edit self, text: Str) { @notice = Notice { text, kind: :refusal } }

fn App.warn(edit self, failure: Failure, may_leave_sheets: Bool = false) {
  @notice = notice.of_failure(failure, may_leave_sheets)
}

// Call this before each key acts. A reader covers the notice, so the Esc that closes one isn't a
// sign that she has seen a warning.
pub fn App.expire_notice(edit self, is_escape: Bool) {
  is_cleared = is_escape and @dialog is not some(:reader(_, _))
  if is_cleared or @notice.kind is not :warning { @notice = Notice {} }
}

fn App.select(edit self, pair: PairId?) {
  @selected = pair
  @obstacle = if pair is some(id) { obstacle.find(@hall(), id) } else { none }
}

// The cursor stops at the edge of the floor. Stepping back along a line takes that step off it.
pub fn App.move(edit self, direction: Direction, steps: Size) {
  for _ in 0..steps {
    @cursor = @cursor.neighbor(direction) else break
    if edit @mode is :drawing(_, line) {
      if line.get(line.size - 2) == @cursor { _ = line.pop() } else { line.push(@cursor) }
    }
  }
}

// Makes a change and saves it. If either can't be done, or it has to ask first, it returns false.
pub fn App.perform(edit self, wanted: Change, consent: Consent = Consent {}) -> ignorable Bool {
  next = change.apply(@plan.value, wanted, consent) catch refusal {
    match refusal {
      :held(ids) => @ask_to_release(ids, wanted)
      :unconfirmed_removal(id) => @ask_to_remove(id)
      else => @refuse("Can't do that: {refusal}.")
    }

    return false
  }

  before = @plan
  is_new = @save(Frozen.of(next)) catch failure {
    @warn(failure)
    return false
  }

  if not is_new {
    @notice = notice.of_no_change(wanted, @hall())
    return true
  }

  @notice = notice.of_change(wanted, before.hall, @hall())
  @history.push(UndoStep { plan: before, summary: notice.summary(wanted, before.hall, @hall()) })
  if @history.size > max_undo_steps { _ = @history.remove(0) }
  true
}

// This ends the form, the line or the move, so that after a no she can mark cables as installed.
fn App.ask_to_release(edit self, ids: [PairId], wanted: Change) {
  @mode = :browsing
  @dialog = :question(
    "This would change cables on a printed sheet.\n{advice_on_holds}\n\nRelease {pair_numbers(ids)}?",
    :change(wanted, Consent { may_release: ids }),
  )
}

fn App.ask_to_remove(edit self, id: PairId) {
  pair = @hall().pairs[id]
  warning: Text = if pair.is_held {
    "The installers may be pulling this pair from its printed sheet.\n{advice_on_holds}\n\n"
  } else {
    ""
  }

  @dialog = :question(
    "{warning}Remove pair {id}, for {pair.customer}?",
    :change(:remove_pair(id), Consent { may_remove: id }),
  )
}

pub fn App.undo(edit self) {
  claim keeps_installed((old @plan).hall, @plan.hall)

  step = @history.last() else return @refuse("There's nothing to undo.")
  (id, side) = first_freed(@hall(), step.plan.hall) else return @go_back()
  @dialog = :question(
    "Cable {id}{side.letter} is marked as installed. Undo that, so that it may be rerouted?",
    :undo,
  )
}

// A cable that's installed in `now`, and isn't in `next`.
fn first_freed(now: Hall, next: Hall) -> (PairId, Side)? {
  claim (result is none) == keeps_installed(now, next)

  for id, pair in now.pairs {
    for side in [Side.a, Side.b] {
      stays = next.pairs.get(id) is some(other) and other.is_installed(side)
      if pair.is_installed(side) and not stays { return (id, side) }
    }
  }

  none
}

spec fn keeps_installed(before: Hall, after: Hall) -> Bool {
  every id, was in before.pairs {
    every side: Side {
      not was.is_installed(side) or (after.pairs.get(id) is some(now) and now.is_installed(side))
    }
  }
}

fn App.go_back(edit self) {
  step = @history.last() else panic("there's something to undo")
  @save(step.plan) catch failure { return @warn(failure) }
  @tell("Undone: {step.summary}.")
  _ = @history.pop()
}

// Puts `next` in the file, and then on the screen, and returns whether it differs from the plan. If
// it doesn't, this still makes sure that the file has it.
fn App.save(edit self, take next: Frozen<Plan>) -> ignorable Bool {
  is_new = next.hall != @hall()
  (if is_new { @file.save(next.value) } else { @file.keep(@plan.value) }) catch error {
    fail Failure.unsaved("{error}")
  }

  if not is_new { return false }
  selected = selection_after(@selected, @hall(), next.hall)
  @plan = next
  @select(selected)
  true
}

// A pair that's new or has come back is selected. One that has gone gives way to the next in the
// list, or to the one before if it was the last.
fn selection_after(selected: PairId?, before: Hall, after: Hall) -> PairId? {
  ids = after.pairs.keys()
  if ids.first_where(id => not before.pairs.has(id)) is some(newcomer) { return newcomer }
  was = try selected
  if after.pairs.has(was) { return was }
  position = before.pairs.position(was) else panic("the selected pair exists")
  ids.get(position) else ids.last()
}

pub fn App.accept_dialog(edit self) {
  dialog = @dialog else return
  match dialog {
    :form(filled) => @submit(filled)
    :question(_, if_yes) => {
      @dialog = none
      match if_yes {
        :change(wanted, consent) => @finish(wanted, consent)
        :undo => @go_back()
      }
    }
    :reader(_, _) => @dialog = none
  }
}

// A form stays open until what's in it is accepted.
fn App.submit(edit self, filled: Form) {
  wanted = filled.to_change() catch invalid { return @refuse(invalid.message) }
  @finish(wanted)
}

// Makes the change that a form, a question, a line or a move was about, and ends that.
fn App.finish(edit self, wanted: Change, consent: Consent = Consent {}) {
  if not @perform(wanted, consent) { return }
  if wanted is :lay_tray(_, capacity) | :set_capacity(_, capacity) { @last_capacity = capacity }
  @dialog = none
  @mode = :browsing
}

pub fn App.start_line(edit self, pen: Pen) { @mode = :drawing(pen, [@cursor]) }

pub fn App.finish_line(edit self) {
  :drawing(pen, line) = @mode else return
  match pen {
    // Only segments have capacities, so a line that adds none has nothing to ask.
    :lay if line.all(segment => @hall().trays.has(segment)) =>
      @finish(:lay_tray(line, @last_capacity))
    :lay => @dialog = :form(form.for_new_tray(line, @last_capacity))
    :set_capacity => {
      tray = line.filter_map(segment => @hall().trays.get(segment)?.capacity).first()
      capacity = tray else return @refuse("There's no tray on that line.")
      @dialog = :form(form.for_capacity(line, capacity))
    }
    :erase => @finish(:remove_tray(line))
  }
}

// Racks come in rows, so a new one is placed at once, and is like the newest so far.
pub fn App.place_or_edit_rack(edit self) {
  racks = @hall().racks
  if racks.get(@cursor) is some(rack) {
    @dialog = :form(form.for_rack(@cursor, rack))
    return
  }

  var number = racks.size + 1
  while racks.any((_, rack) => rack.name == number.zero_pad(2)) { number += 1 }
  panel_height: Length = if racks.is_empty() {
    min(usual_panel_height, @hall().settings.tray_height)
  } else {
    racks.value_at(racks.size - 1).panel_height
  }

  @perform(:put_rack(@cursor, Rack { name: number.zero_pad(2), panel_height }))
}

pub fn App.pick_up_rack(edit self) {
  if not @hall().racks.has(@cursor) { return @refuse("There's no rack at {@cursor}.") }
  @mode = :moving(@cursor)
}

// If that's refused, she can still choose another tile.
pub fn App.put_down_rack(edit self, from: Tile) { @finish(:move_rack(from, @cursor)) }

// Takes the rack under the cursor as a new pair's first end, or else as its second.
pub fn App.mark_end(edit self) {
  if not @hall().racks.has(@cursor) { return @refuse("A pair's end has to be on a rack.") }
  :pairing(from) = @mode else {
    @mode = :pairing(@cursor)
    return
  }

  if from == @cursor { return @refuse("Move to the pair's other rack first.") }
  @dialog = :form(form.for_new_pair(from, @cursor))
}

// Goes round the list of pairs, in either direction.
pub fn App.select_next(edit self, step: Int) {
  pairs = @hall().pairs
  position = pairs.position(@selected else return) else panic("the selected pair exists")
  @select(pairs.key_at((position + step).floor_mod(pairs.size)))
}

// Goes round the list too, as far as the selected pair itself.
pub fn App.select_unprotected(edit self) {
  pairs = @hall().pairs
  selected = @selected else return @tell("There are no pairs yet.")
  position = pairs.position(selected) else panic("the selected pair exists")
  for step in 1..=pairs.size {
    id = pairs.key_at((position + step) % pairs.size)
    if pairs[id].status(@hall().settings) is not :protected { return @select(id) }
  }

  @tell("Every pair is protected.")
}

// Goes to one of the pair's racks, and the next time to the other.
pub fn App.go_to_end(edit self, id: PairId) {
  pair = @hall().pairs[id]
  @cursor = if @cursor == pair.from { pair.to } else { pair.from }
}

pub fn App.show_outage(edit self) {
  groups = outage.groups(@hall(), @cursor)
  if groups.is_empty() { return @tell("No cable runs over {@cursor}.") }
  lists =
    groups.map(group => "{group.heading()}:{group.members.map(member => "\n  {member}").join("")}")
  @dialog = :reader("Without the tray at {@cursor}", lists.join("\n\n"))
}

pub fn App.show_sheet(edit self, id: PairId) {
  @dialog = :reader("Pair {id}", sheets.for_pair(@plan.value, id))
}

pub fn App.print_sheets(edit self, now: Moment) {
  claim before store.save_sheets(_, _) { last PlanFile.keep(_, _) returned _ }

  // Nothing is written beside a plan.json that has been replaced.
  @save(@plan) catch failure { return @warn(failure) }
  pages = sheets.all(@plan.value, @file.folder.display(), now)
  @write_and_record(pages) catch failure {
    // Sheets that the plan doesn't know of would never be flagged.
    is_withdrawn = store.withdraw_sheets(@file.folder, pages)
    return @warn(failure, may_leave_sheets: not is_withdrawn)
  }

  // Undo would forget which routes are on paper.
  @history.clear()
  count = @hall().pairs.count((_, pair) => pair.has_planned_cable())
  @tell(
    "Wrote {count.with_noun("pull sheet", "pull sheets")} to {@file.folder.display()}/{store.sheets_file}."
  )
}

fn App.write_and_record(edit self, pages: Str) {
  store.save_sheets(@file.folder, pages) catch error { fail Failure.unprinted("{error}") }
  printed = change.apply(@plan.value, :mark_printed) catch refusal {
    panic("a print moves nothing, but was refused: {refusal}")
  }

  @save(Frozen.of(printed))
}

// Asks first wherever a slip could make the plan differ from what's in the trays.
pub fn App.toggle_installed(edit self, id: PairId, side: Side) {
  pair = @hall().pairs[id]
  label = "{id}{side.letter}"
  if pair.is_installed(side) {
    @dialog = :question(
      "Cable {label} is installed. Has it been taken out, so that it may be rerouted?",
      :change(:uninstall(id, side), Consent {}),
    )
  } else if pair.sheet is :outdated and pair.cable(side) is not none {
    @dialog = :question(
      "Pair {id} has changed since its sheet was printed. Was cable {label} pulled as the screen shows it now?",
      :change(:install(id, side), Consent {}),
    )
  } else {
    @perform(:install(id, side))
  }
}
