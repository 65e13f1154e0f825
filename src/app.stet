// The state of the interface, and how a change is made and saved. The rest of what she can do is in
// this module's parts.
import ./change { Change, Consent }
import ./form { Form }
import ./hall { Capacity, Hall, PairId, Rack, pair_numbers }
import ./notice { Failure, Notice }
import ./obstacle { Obstacle }
import ./outage
import ./pair { Side }
import ./plan { Plan }
import ./sheets
import ./store { PlanFile }
import ./tile { Direction, Tile }
import ./units { Length }

part app/floor, app/printing, app/questions, app/selection, app/undo

const usual_capacity = 24

// What a line that's drawn with the cursor will do to the trays.
pub type Pen = lay | set_capacity | erase

pub type Mode = browsing | drawing(Pen, List<Tile>) | pairing(from: Tile) | moving(from: Tile)

pub type Dialog =
  | form(Form)
  | reader(title: Text, text: Text)
  | question(text: Text, if_yes: Pending)

// What a question is waiting to do.
pub type Pending = change(Change, Consent) | undo

pub type App {
  pub readonly file: PlanFile,
  // This is replaced only once its replacement is saved, so there's never unsaved work to lose.
  pub readonly plan: Frozen<Plan>,
  pub history: List<UndoStep> = [],
  pub cursor: Tile = tile.corner,
  // The tile at the top left of the map.
  pub origin: Tile = tile.corner,
  // This is none only if there are no pairs.
  pub selected: PairId? = none,
  // Why the selected pair isn't protected. It takes a search, so it isn't found for every frame.
  pub obstacle: Obstacle? = none,
  // Whether a rack that's under a tray is drawn as its name, in place of the tray.
  pub shows_covered_racks: Bool = false,
  pub mode: Mode = :browsing,
  pub dialog: Dialog? = none,
  pub notice: Notice = Notice {},
  // The capacity that was typed last, which the next tray is offered.
  pub last_capacity: Capacity = usual_capacity,
}
  // The plan on the screen changes only to the one that was saved last.
  claim every method {
    identical(@plan, old @plan)
      or (last PlanFile.save(_, saved) returned _ and identical(saved, @plan.value))
  }

pub fn App.new(take file: PlanFile, take plan: Plan) -> App {
  var app = App { file, plan: Frozen.of(plan) }
  app.select(app.hall().pairs.keys().first())
  app
}

pub fn App.hall(self) -> read Hall { @plan.hall }

fn App.tell(edit self, text: Str) { @notice = Notice { text } }
fn App.refuse(edit self, text: Str) { @notice = Notice { text, kind: :refusal } }

fn App.warn(edit self, failure: Failure, may_leave_sheets: Bool = false) {
  @notice = notice.of_failure(failure, may_leave_sheets)
}

// Call this before each key acts. A reader covers the notice, so the Esc that closes one isn't a
// sign that she has seen a warning.
pub fn App.expire_notice(edit self, is_escape: Bool) {
  is_cleared = is_escape and @dialog is not some(:reader(_, _))
  if is_cleared or @notice.kind is not :warning { @notice = Notice {} }
}

// Makes a change and saves it. If either can't be done, or it has to ask first, it returns false.
pub fn App.perform(edit self, wanted: Change, consent: Consent = Consent {}) -> ignorable Bool {
  next = change.apply(@plan.value, wanted, consent) catch refusal {
    match refusal {
      :held(ids) => @ask_to_release(ids, wanted)
      :unconfirmed_removal(id) => @ask_to_remove(id)
      else => @refuse("Can't do that: {refusal}.")
    }

    return false
  }

  before = @plan
  is_new = @save(Frozen.of(next)) catch failure {
    @warn(failure)
    return false
  }

  if not is_new {
    @notice = notice.of_no_change(wanted, @hall())
    return true
  }

  @notice = notice.of_change(wanted, before.hall, @hall())
  @remember(UndoStep { plan: before, summary: notice.summary(wanted, before.hall, @hall()) })
  true
}

// Puts `next` in the file, and then on the screen, and returns whether it differs from the plan. If
// it doesn't, this still makes sure that the file has it.
fn App.save(edit self, take next: Frozen<Plan>) -> ignorable Bool {
  is_new = next.hall != @hall()
  (if is_new { @file.save(next.value) } else { @file.keep(@plan.value) }) catch error {
    fail Failure.unsaved("{error}")
  }

  if not is_new { return false }
  selected = @selection_in(next.hall)
  @plan = next
  @select(selected)
  true
}

// Makes the change that a form, a question, a line or a move was about, and ends that.
fn App.finish(edit self, wanted: Change, consent: Consent = Consent {}) {
  if not @perform(wanted, consent) { return }
  if wanted is :lay_tray(_, capacity) | :set_capacity(_, capacity) { @last_capacity = capacity }
  @dialog = none
  @mode = :browsing
}
