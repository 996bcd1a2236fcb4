// What a form has shown, so that the server can stop it once if that has changed.
//
// This is for what only other people change. `calls.deciding_on` takes whatever comes with the
// answer to a save for the person's own change, and a sign-in is such a save. The stop is left to
// the server, since the page only drops the rest of a double click after a call.
import calls { CallError }

pub helper versions_of<T: Owned + Copy + Equal>(shown: T) {
  // A handler that has waited still has the parameters that it began with, so it reads this
  // instead.
  pub var latest = shown

  // What else has been shown since the form opened or was last stopped.
  pub var earlier: List<T> = []

  task note_change {
    run while shown != @latest

    @earlier.push(replace(edit @latest, shown))
  }

  // If the server was the first to notice the change, the next draw brings it.
  pub fn forget_earlier() {
    await next_draw()
    @earlier.clear()
  }
}

pub fn is_stop(error: CallError) -> Bool { error.code == "changed_elsewhere" }
