// Asking before a change, and acting on the answer to a question or a form.
part of app

const advice_on_holds = "Mark any cable that's already pulled as installed first."

// This ends the form, the line or the move, so that after a no she can mark cables as installed.
fn App.ask_to_release(edit self, ids: [PairId], wanted: Change) {
  @mode = :browsing
  @dialog = :question(
    "This would change cables on a printed sheet.\n{advice_on_holds}\n\nRelease {pair_numbers(ids)}?",
    :change(wanted, Consent { may_release: ids }),
  )
}

fn App.ask_to_remove(edit self, id: PairId) {
  pair = @hall().pairs[id]
  warning: Text = if pair.is_held {
    "The installers may be pulling this pair from its printed sheet.\n{advice_on_holds}\n\n"
  } else {
    ""
  }

  @dialog = :question(
    "{warning}Remove pair {id}, for {pair.customer}?",
    :change(:remove_pair(id), Consent { may_remove: id }),
  )
}

// Asks first wherever a slip could make the plan differ from what's in the trays.
pub fn App.toggle_installed(edit self, id: PairId, side: Side) {
  pair = @hall().pairs[id]
  label = "{id}{side.letter}"
  if pair.is_installed(side) {
    @dialog = :question(
      "Cable {label} is installed. Has it been taken out, so that it may be rerouted?",
      :change(:uninstall(id, side), Consent {}),
    )
  } else if pair.sheet is :outdated and pair.cable(side) is not none {
    @dialog = :question(
      "Pair {id} has changed since its sheet was printed. Was cable {label} pulled as the screen shows it now?",
      :change(:install(id, side), Consent {}),
    )
  } else {
    @perform(:install(id, side))
  }
}

pub fn App.accept_dialog(edit self) {
  dialog = @dialog else return
  match dialog {
    :form(filled) => @submit(filled)
    :question(_, if_yes) => {
      @dialog = none
      match if_yes {
        :change(wanted, consent) => @finish(wanted, consent)
        :undo => @go_back()
      }
    }
    :reader(_, _) => @dialog = none
  }
}

// A form stays open until what's in it is accepted.
fn App.submit(edit self, filled: Form) {
  wanted = filled.to_change() catch invalid { return @refuse(invalid.message) }
  @finish(wanted)
}
