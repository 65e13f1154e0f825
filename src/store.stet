// A hall is kept in a folder of its own. This is the only module that touches files.
import io
import json
import system
import ./hall { Hall }
import ./plan { Fault, Plan }

const plan_file = "plan.json"
pub const sheets_file = "pull-sheets.txt"

pub type Unusable = in_use | not_a_plan(json.Error) | breaks_rule(Fault)

pub Unusable is Shown {
  fn text(self) -> LogLine {
    match self {
      :in_use => "that hall is open in another window"
      :not_a_plan(error) => "{plan_file} doesn't hold a plan: {error}"
      :breaks_rule(fault) => "{plan_file} can't be used, because {system.unquoted_line("{fault}")}"
    }
  }
}

// Two windows would save over each other's work, so only one may have the hall open. Keep the lock
// until the last save.
pub fn lock(folder: Path) -> io.Lock {
  io.make_folders(folder)
  io.lock("{folder}/", 0s) catch io.Error { reason: :busy, .. } { fail Unusable.in_use }
}

// The lock keeps out other windows, but not an editor or a copy.
pub type PlanFile {
  pub readonly folder: Path,
  // What this window last read or wrote there. After a save that failed, it may be either of two.
  ours: List<Frozen<List<u8>>> = [],
}

pub data Replaced {}

pub Replaced is Shown {
  fn text(self) -> Text { "{plan_file} was replaced. Quit and reopen." }
}

pub fn PlanFile.new(folder: Path) -> PlanFile { PlanFile { folder } }

fn PlanFile.contents(self) -> Frozen<List<u8>>? {
  found = io.read("{@folder}/{plan_file}") catch io.Error { reason: :missing, .. } { return none }
  Frozen.of(found)
}

// Returns none for a new hall. The routes are used as they were saved.
pub fn PlanFile.load(edit self) -> Plan? {
  saved = try @contents()
  @ours = [saved]
  hall = json.decode_saved<Hall>(saved.value) catch error { fail Unusable.not_a_plan(error) }
  Plan.of(hall) catch fault { fail Unusable.breaks_rule(fault) }
}

pub fn PlanFile.save(edit self, plan: Plan) {
  claim if succeeds { io.save returned _ }

  // It has just looked, and found no file or one of its own.
  claim before io.save(_, _, _) {
    last PlanFile.contents(_) returned found
      and (found is none or (old @ours).any(each => each == found))
  }

  next = Frozen.of("{json.encode(plan.hall)}\n".into_bytes())
  @ours = if @check() is some(found) { [found, next] } else { [next] }
  io.save("{@folder}/{plan_file}", next.value)
  @ours = [next]
}

// Makes sure that the plan that was saved last hasn't been replaced, and writes it again if it's
// gone.
pub fn PlanFile.keep(edit self, plan: Plan) {
  claim if succeeds { PlanFile.check returned _ }

  if @check() is none { @save(plan) }
}

// Returns what's in the file, so long as it's this window's.
fn PlanFile.check(self) -> Frozen<List<u8>>? {
  claim if succeeds { last PlanFile.contents(_) returned found and found == result }
  claim if succeeds and result is some(found) { @ours.has(found) }

  found = try @contents()
  if not @ours.has(found) { fail Replaced {} }
  found
}

pub fn save_sheets(folder: Path, sheets: Str) { io.save("{folder}/{sheets_file}", sheets) }

// Removes the file if it holds these sheets, as it may even after a save that failed. Returns
// false if they may still be there.
pub fn withdraw_sheets(folder: Path, sheets: Str) -> Bool {
  path: Path = "{folder}/{sheets_file}"
  held = io.read(path) catch error { return error.reason is :missing }
  if held == sheets.bytes {
    io.remove(path) catch _ { return false }
  }

  true
}
