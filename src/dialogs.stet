// The boxes that open over the main screen.
import extra/term_ui as ui
import ./app { App }
import ./form { Form }
import ./look { muted }

pub fn show(edit app: App) {
  edit dialog = app.dialog else return
  answer = match edit dialog {
    :form(filled) => show_form(edit filled)
  }

  match answer {
    :waiting => {}
    :canceled => app.dialog = none
    :accepted => app.submit_form()
  }
}

type Answer = waiting | accepted | canceled

fn show_form(edit filled: Form) -> Answer {
  var answer = Answer.waiting
  ui.dialog("form", filled.title, width: :fixed(66), () => {
    for edit field in filled.fields {
      ui.row(gap: 1, () => {
        ui.label(field.label, width: :fixed(18))
        if ui.text_input(field.label, edit field.text, placeholder: field.usual) {
          answer = :accepted
        }
      })
    }

    next_field = if filled.fields.size > 1 { "Tab next field  " } else { "" }
    ui.label("")
    ui.label("Enter accept  {next_field}Esc cancel", style: muted)
    if ui.is_pressed(:escape) { answer = :canceled }
  })

  answer
}
