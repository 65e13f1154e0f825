// The boxes that open over the main screen.
import extra/term_ui as ui
import extra/tui
import ./app { App }
import ./form { Form }
import ./look { muted }

pub fn show(edit app: App) {
  edit dialog = app.dialog else return
  answer = match edit dialog {
    :form(filled) => show_form(edit filled)
    :reader(title, text) => show_reader(title, text)
    :question(text, _) => show_question(text)
  }

  match answer {
    :waiting => {}
    :canceled => app.dialog = none
    :accepted => app.accept_dialog()
  }
}

type Answer = waiting | accepted | canceled

fn show_form(edit filled: Form) -> Answer {
  var answer = Answer.waiting
  ui.dialog("form", filled.title, width: :fixed(66), () => {
    for edit field in filled.fields {
      ui.row(gap: 1, () => {
        ui.label(field.label, width: :fixed(18))
        if ui.text_input(field.label, edit field.text, placeholder: field.usual) {
          answer = :accepted
        }
      })
    }

    next_field = if filled.fields.size > 1 { "Tab next field  " } else { "" }
    ui.label("")
    ui.label("Enter accept  {next_field}Esc cancel", style: muted)
    if ui.is_pressed(:escape) { answer = :canceled }
  })

  answer
}

fn show_reader(title: Str, text: Str) -> Answer {
  var answer = Answer.waiting
  lines = text.lines()
  ui.dialog("reader", title, width: :percent(100), height: :percent(100), () => {
    ui.scroll_list("lines", lines.size, at => ui.text(lines[at]))
    ui.label("Up, Down, Page Up and Page Down scroll  Esc close", style: muted)
    for key in [tui.Key.escape, tui.Key.enter, tui.Key.char('q')] {
      if ui.is_pressed(key) { answer = :canceled }
    }
  })

  answer
}

fn show_question(text: Str) -> Answer {
  var answer = Answer.waiting
  ui.dialog("question", "Are you sure?", gap: 1, () => {
    ui.text(text)
    ui.label("y yes  n no", style: muted)
    if ui.is_pressed(:char('y')) { answer = :accepted }
    if ui.is_pressed(:char('n')) or ui.is_pressed(:escape) { answer = :canceled }
  })

  answer
}
