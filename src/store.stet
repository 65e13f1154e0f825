// A hall is kept in a folder of its own. This is the only module that touches files.
import io
import json
import system
import ./hall { Hall }
import ./plan { Fault, Plan }

const plan_file = "plan.json"
pub const sheets_file = "pull-sheets.txt"

pub type Unusable = in_use | not_a_plan(json.Error) | breaks_rule(Fault)

pub Unusable is Shown {
  fn text(self) -> LogLine {
    match self {
      :in_use => "that hall is open in another window"
      :not_a_plan(error) => "{plan_file} doesn't hold a plan: {error}"
      :breaks_rule(fault) => "{plan_file} can't be used, because {system.unquoted_line("{fault}")}"
    }
  }
}

// Two windows would save over each other's work, so only one may have the hall open. Keep the lock
// until the last save.
pub fn lock(folder: Path) -> io.Lock {
  io.make_folders(folder)
  io.lock("{folder}/", 0s) catch io.Error { reason: :busy, .. } { fail Unusable.in_use }
}

// Returns none for a new hall. The routes are used as they were saved.
pub fn load(folder: Path) -> Plan? {
  saved = io.read("{folder}/{plan_file}") catch io.Error { reason: :missing, .. } { return none }
  hall = json.decode_saved<Hall>(saved) catch error { fail Unusable.not_a_plan(error) }
  Plan.of(hall) catch fault { fail Unusable.breaks_rule(fault) }
}

pub fn save(folder: Path, plan: Plan) {
  claim if succeeds { io.save returned _ }

  io.save("{folder}/{plan_file}", "{json.encode(plan.hall)}\n")
}

pub fn save_sheets(folder: Path, sheets: Str) { io.save("{folder}/{sheets_file}", sheets) }

// Removes the file if it holds these sheets, as it may even after a save that failed.
pub fn withdraw_sheets(folder: Path, sheets: Str) {
  path: Path = "{folder}/{sheets_file}"
  held = io.read(path) catch io.Error { reason: :missing, .. } { return }
  if held == sheets.bytes { io.remove(path) }
}
