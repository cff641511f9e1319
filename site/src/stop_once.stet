// How a form is stopped once by a colleague's change. It sends the version that the officer knows
// of, and the server stops the press if that isn't the book's. The form has then shown the change,
// so the present version counts as known, and the next press can go through.
import calls { CallError, Seen }

// `subject` is what the versions are of. If the form can switch between several, each is stopped
// separately. `deciding_on` won't do here, since it would let through a change that comes with the
// answer to any call, such as signing in again.
pub helper stop_once<T: Owned + Copy + Equal>(subject: Str, when_opened: Seen<T>, present: T) {
  var at_last_stop = Map<Text, Seen<T>>()
  pub live known: Seen<T> = @at_last_stop.get(subject) else when_opened

  // This stays true if a restore takes back a change that has stopped a press.
  pub live has_changed: Bool = present != when_opened.value or @at_last_stop.has(subject)

  // A form passes every failure of its save through this.
  pub fn noted(take error: CallError) -> CallError {
    // allow(unchecked-edit): They have just been told that it has changed, and are shown how.
    if error.code == "changed_elsewhere" { @at_last_stop[subject] = Seen.of(present) }
    error
  }
}
