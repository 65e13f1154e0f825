// The state of the interface, and what the user can do to it.
import ./change { Change, Consent }
import ./form { Form }
import ./hall { Capacity, Hall, PairId, Rack, pair_numbers }
import ./notice { Failure, Notice }
import ./obstacle { Obstacle }
import ./outage
import ./pair { Side }
import ./plan { Plan }
import ./sheets
import ./store { PlanFile }
import ./tile { Direction, Tile }
import ./units { Length }

part app/printing, app/selection, app/undo

const usual_panel_height = 2000
const usual_capacity = 24
const advice_on_holds = "Mark any cable that's already pulled as installed first."

// What a line that's drawn with the cursor will do to the trays.
pub type Pen = lay | set_capacity | erase

pub type Mode = browsing | drawing(Pen, List<Tile>) | pairing(from: Tile) | moving(from: Tile)

pub type Dialog =
  | form(Form)
  | reader(title: Text, text: Text)
  | question(text: Text, if_yes: Pending)

// What a question is waiting to do.
pub type Pending = change(Change, Consent) | undo

pub type App {
  pub readonly file: PlanFile,
  // This is replaced only once its replacement is saved, so there's never unsaved work to lose.
  pub readonly plan: Frozen<Plan>,
  pub history: List<UndoStep> = [],
  pub cursor: Tile = tile.corner,
  // The tile at the top left of the map.
  pub origin: Tile = tile.corner,
  // This is none only if there are no pairs.
  pub selected: PairId? = none,
  // Why the selected pair isn't protected. It takes a search, so it isn't found for every frame.
  pub obstacle: Obstacle? = none,
  // Whether a rack that's under a tray is drawn as its name, in place of the tray.
  pub shows_covered_racks: Bool = false,
  pub mode: Mode = :browsing,
  pub dialog: Dialog? = none,
  pub notice: Notice = Notice {},
  // The capacity that was typed last, which the next tray is offered.
  pub last_capacity: Capacity = usual_capacity,
}
  // The plan on the screen changes only to the one that was saved last.
  claim every method {
    identical(@plan, old @plan)
      or (last PlanFile.save(_, saved) returned _ and identical(saved, @plan.value))
  }

pub fn App.new(take file: PlanFile, take plan: Plan) -> App {
  var app = App { file, plan: Frozen.of(plan) }
  app.select(app.hall().pairs.keys().first())
  app
}

pub fn App.hall(self) -> read Hall { @plan.hall }

fn App.tell(edit self, text: Str) { @notice = Notice { text } }
fn App.refuse(edit self, text: Str) { @notice = Notice { text, kind: :refusal } }

fn App.warn(edit self, failure: Failure, may_leave_sheets: Bool = false) {
  @notice = notice.of_failure(failure, may_leave_sheets)
}

// Call this before each key acts. A reader covers the notice, so the Esc that closes one isn't a
// sign that she has seen a warning.
pub fn App.expire_notice(edit self, is_escape: Bool) {
  is_cleared = is_escape and @dialog is not some(:reader(_, _))
  if is_cleared or @notice.kind is not :warning { @notice = Notice {} }
}

// The cursor stops at the edge of the floor. Stepping back along a line takes that step off it.
pub fn App.move(edit self, direction: Direction, steps: Size) {
  for _ in 0..steps {
    @cursor = @cursor.neighbor(direction) else break
    if edit @mode is :drawing(_, line) {
      if line.get(line.size - 2) == @cursor { _ = line.pop() } else { line.push(@cursor) }
    }
  }
}

// Makes a change and saves it. If either can't be done, or it has to ask first, it returns false.
pub fn App.perform(edit self, wanted: Change, consent: Consent = Consent {}) -> ignorable Bool {
  next = change.apply(@plan.value, wanted, consent) catch refusal {
    match refusal {
      :held(ids) => @ask_to_release(ids, wanted)
      :unconfirmed_removal(id) => @ask_to_remove(id)
      else => @refuse("Can't do that: {refusal}.")
    }

    return false
  }

  before = @plan
  is_new = @save(Frozen.of(next)) catch failure {
    @warn(failure)
    return false
  }

  if not is_new {
    @notice = notice.of_no_change(wanted, @hall())
    return true
  }

  @notice = notice.of_change(wanted, before.hall, @hall())
  @remember(UndoStep { plan: before, summary: notice.summary(wanted, before.hall, @hall()) })
  true
}

// This ends the form, the line or the move, so that after a no she can mark cables as installed.
fn App.ask_to_release(edit self, ids: [PairId], wanted: Change) {
  @mode = :browsing
  @dialog = :question(
    "This would change cables on a printed sheet.\n{advice_on_holds}\n\nRelease {pair_numbers(ids)}?",
    :change(wanted, Consent { may_release: ids }),
  )
}

fn App.ask_to_remove(edit self, id: PairId) {
  pair = @hall().pairs[id]
  warning: Text = if pair.is_held {
    "The installers may be pulling this pair from its printed sheet.\n{advice_on_holds}\n\n"
  } else {
    ""
  }

  @dialog = :question(
    "{warning}Remove pair {id}, for {pair.customer}?",
    :change(:remove_pair(id), Consent { may_remove: id }),
  )
}

// Puts `next` in the file, and then on the screen, and returns whether it differs from the plan. If
// it doesn't, this still makes sure that the file has it.
fn App.save(edit self, take next: Frozen<Plan>) -> ignorable Bool {
  is_new = next.hall != @hall()
  (if is_new { @file.save(next.value) } else { @file.keep(@plan.value) }) catch error {
    fail Failure.unsaved("{error}")
  }

  if not is_new { return false }
  selected = @selection_in(next.hall)
  @plan = next
  @select(selected)
  true
}

pub fn App.accept_dialog(edit self) {
  dialog = @dialog else return
  match dialog {
    :form(filled) => @submit(filled)
    :question(_, if_yes) => {
      @dialog = none
      match if_yes {
        :change(wanted, consent) => @finish(wanted, consent)
        :undo => @go_back()
      }
    }
    :reader(_, _) => @dialog = none
  }
}

// A form stays open until what's in it is accepted.
fn App.submit(edit self, filled: Form) {
  wanted = filled.to_change() catch invalid { return @refuse(invalid.message) }
  @finish(wanted)
}

// Makes the change that a form, a question, a line or a move was about, and ends that.
fn App.finish(edit self, wanted: Change, consent: Consent = Consent {}) {
  if not @perform(wanted, consent) { return }
  if wanted is :lay_tray(_, capacity) | :set_capacity(_, capacity) { @last_capacity = capacity }
  @dialog = none
  @mode = :browsing
}

pub fn App.start_line(edit self, pen: Pen) { @mode = :drawing(pen, [@cursor]) }

pub fn App.finish_line(edit self) {
  :drawing(pen, line) = @mode else return
  match pen {
    // Only segments have capacities, so a line that adds none has nothing to ask.
    :lay if line.all(segment => @hall().trays.has(segment)) =>
      @finish(:lay_tray(line, @last_capacity))
    :lay => @dialog = :form(form.for_new_tray(line, @last_capacity))
    :set_capacity => {
      tray = line.filter_map(segment => @hall().trays.get(segment)?.capacity).first()
      capacity = tray else return @refuse("There's no tray on that line.")
      @dialog = :form(form.for_capacity(line, capacity))
    }
    :erase => @finish(:remove_tray(line))
  }
}

// Racks come in rows, so a new one is placed at once, and is like the newest so far.
pub fn App.place_or_edit_rack(edit self) {
  racks = @hall().racks
  if racks.get(@cursor) is some(rack) {
    @dialog = :form(form.for_rack(@cursor, rack))
    return
  }

  var number = racks.size + 1
  while racks.any((_, rack) => rack.name == number.zero_pad(2)) { number += 1 }
  panel_height: Length = if racks.is_empty() {
    min(usual_panel_height, @hall().settings.tray_height)
  } else {
    racks.value_at(racks.size - 1).panel_height
  }

  @perform(:put_rack(@cursor, Rack { name: number.zero_pad(2), panel_height }))
}

pub fn App.pick_up_rack(edit self) {
  if not @hall().racks.has(@cursor) { return @refuse("There's no rack at {@cursor}.") }
  @mode = :moving(@cursor)
}

// If that's refused, she can still choose another tile.
pub fn App.put_down_rack(edit self, from: Tile) { @finish(:move_rack(from, @cursor)) }

// Takes the rack under the cursor as a new pair's first end, or else as its second.
pub fn App.mark_end(edit self) {
  if not @hall().racks.has(@cursor) { return @refuse("A pair's end has to be on a rack.") }
  :pairing(from) = @mode else {
    @mode = :pairing(@cursor)
    return
  }

  if from == @cursor { return @refuse("Move to the pair's other rack first.") }
  @dialog = :form(form.for_new_pair(from, @cursor))
}

pub fn App.show_outage(edit self) {
  groups = outage.groups(@hall(), @cursor)
  if groups.is_empty() { return @tell("No cable runs over {@cursor}.") }
  lists =
    groups.map(group => "{group.heading()}:{group.members.map(member => "\n  {member}").join("")}")
  @dialog = :reader("Without the tray at {@cursor}", lists.join("\n\n"))
}

// Asks first wherever a slip could make the plan differ from what's in the trays.
pub fn App.toggle_installed(edit self, id: PairId, side: Side) {
  pair = @hall().pairs[id]
  label = "{id}{side.letter}"
  if pair.is_installed(side) {
    @dialog = :question(
      "Cable {label} is installed. Has it been taken out, so that it may be rerouted?",
      :change(:uninstall(id, side), Consent {}),
    )
  } else if pair.sheet is :outdated and pair.cable(side) is not none {
    @dialog = :question(
      "Pair {id} has changed since its sheet was printed. Was cable {label} pulled as the screen shows it now?",
      :change(:install(id, side), Consent {}),
    )
  } else {
    @perform(:install(id, side))
  }
}
