// Viewing and writing the pull sheets.
part of app

pub fn App.show_sheet(edit self, id: PairId) {
  @dialog = :reader("Pair {id}", sheets.for_pair(@plan.value, id))
}

pub fn App.print_sheets(edit self, now: Moment) {
  claim before store.save_sheets(_, _) { last PlanFile.keep(_, _) returned _ }

  // Nothing is written beside a plan.json that has been replaced.
  @save(@plan) catch failure { return @warn(failure) }
  pages = sheets.all(@plan.value, @file.folder.display(), now)
  @write_and_record(pages) catch failure {
    // Sheets that the plan doesn't know of would never be flagged.
    is_withdrawn = store.withdraw_sheets(@file.folder, pages)
    return @warn(failure, may_leave_sheets: not is_withdrawn)
  }

  // Undo would forget which routes are on paper.
  @history.clear()
  count = @hall().pairs.count((_, pair) => pair.has_planned_cable())
  @tell(
    "Wrote {count.with_noun("pull sheet", "pull sheets")} to {@file.folder.display()}/{store.sheets_file}."
  )
}

fn App.write_and_record(edit self, pages: Str) {
  store.save_sheets(@file.folder, pages) catch error { fail Failure.unprinted("{error}") }
  printed = change.apply(@plan.value, :mark_printed) catch refusal {
    panic("a print moves nothing, but was refused: {refusal}")
  }

  @save(Frozen.of(printed))
}
