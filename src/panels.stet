// The text around the map.
import extra/term_ui as ui
import extra/tui { Style }
import ./app { App }
import ./clearance
import ./hall { Hall, PairId }
import ./look
import ./outage
import ./pair { Pair, Side, Status }
import ./units { meters }

pub fn title(app: App) {
  pairs = app.hall().pairs
  protected = pairs.count((_, pair) => pair.status(app.hall().settings) is :protected)
  ui.row(gap: 2, () => {
    ui.label(app.file.folder.display(), style: Style { bold: true }, width: :fill)
    if pairs.is_empty() { return }
    ui.label(
      "{protected} of {pairs.size.with_noun("pair", "pairs")} protected",
      style: if protected == pairs.size { look.good } else { look.alarm },
    )
  })
}

pub fn under_cursor(app: App) {
  ui.panel("{app.cursor}", height: :fill, () => {
    (rack, tray) = (app.hall().racks.get(app.cursor), app.hall().trays.get(app.cursor))
    if rack is some(found) {
      ui.text("Rack {found.name}, panel at {meters(found.panel_height)} m")
    }

    if tray is some(found) {
      cables = app.plan.loads.get(app.cursor) else 0
      ui.text("Tray with {cables} of {found.capacity.with_noun("cable", "cables")}")
      outage_summary(app)
    }

    if rack is none and tray is none { ui.label("Bare floor", style: look.muted) }
  })
}

// The worst hit come first, since the panel may not have room for everyone.
fn outage_summary(app: App) {
  groups = outage.groups(app.hall(), app.cursor)
  ui.label("Without it (Enter lists all):", style: look.muted)
  if outage.is_harmless(groups) { ui.label("nobody would lose service", style: look.good) }

  for group in groups {
    ui.text(
      group.heading(),
      style: if group.impact is :loses_one_link { look.caution } else { look.alarm },
    )
    for member in group.members { ui.label("  {member}") }
  }
}

// The arrows belong to the map, so this isn't a `ui.list`. It shows the page with the selection.
pub fn pair_list(app: App) {
  pairs = app.hall().pairs
  ui.panel("Pairs", height: :percent(40), () => {
    position =
      app.selected_position() else return ui.text(first_steps(app.hall()), style: look.muted)
    ui.with_size((_, rows) => {
      first = position - position % max(rows, 1)
      for at in first..min(first + rows, pairs.size) {
        pair_row(app.hall(), pairs.key_at(at), is_selected: at == position)
      }
    })
  })
}

fn first_steps(hall: Hall) -> Str {
  if hall.racks.size < 2 {
    return "Move with the arrows, and press r to place a rack. A pair needs two."
  }

  if hall.trays.is_empty() {
    return "Press t to draw a tray. It serves the racks under it and beside it."
  }

  "Press e on one rack, and then on another, to mark the ends of a pair."
}

fn pair_row(hall: Hall, id: PairId, is_selected: Bool) {
  pair = hall.pairs[id]
  status = pair.status(hall.settings)
  ui.row(gap: 1, style: Style { reverse: is_selected }, () => {
    ui.label("{id} {pair.customer}", width: :fill)
    if has_stale_sheet(pair) { ui.label("reprint", style: look.alarm) }
    if is_finished(pair) { ui.label("✓") }
    ui.label(status.label, style: status_style(status))
  })
}

fn is_finished(pair: Pair) -> Bool { pair.is_installed(:a) and pair.is_installed(:b) }
fn has_stale_sheet(pair: Pair) -> Bool { pair.sheet is :outdated and not is_finished(pair) }

fn status_style(status: Status) -> Style {
  if status is :protected { look.good } else { look.alarm }
}

pub fn selected_pair(app: App) {
  id = app.selected else return
  hall = app.hall()
  pair = hall.pairs[id]
  (status, gap) = (pair.status(hall.settings), pair.gap(hall.settings))
  ui.panel("Pair {id}: {pair.customer}", () => {
    ui.row(gap: 1, () => {
      ui.label("Rack {hall.racks[pair.from].name} to rack {hall.racks[pair.to].name}", width: :fill)
      ui.label(status.label, style: status_style(status))
    })

    for side in Side.all {
      ui.row(gap: 1, () => {
        ui.label("{side.letter} {if side is :a { "━" } else { "═" }}", style: look.cable(side))
        ui.label(cable_line(hall, pair, side))
      })
    }

    if gap > 0 { ui.label("Gap: {meters(gap)} m") }
    ui.text("Clearance: {clearance.text(clearance.of(pair, hall.settings))}")
    if app.obstacle is some(obstacle) { ui.text("{obstacle}", style: look.caution) }
    if has_stale_sheet(pair) {
      ui.text("Its printed sheet is out of date.", style: look.alarm)
    }
  })
}

fn cable_line(hall: Hall, pair: Pair, side: Side) -> Text {
  cable = pair.cable(side) else return "no route"
  needed = hall.measure(pair, cable.route).total()
  stage = if cable.is_installed { "installed" } else { "planned" }
  "{meters(cable.length)} m cable for {meters(needed)} m, {stage}"
}
