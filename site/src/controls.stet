// The parts that every form is made of.
import icons { Icon }
import widgets/dialog
import widgets/toasts

// An input and its label. If what's typed is refused, Stet puts the reason after the label, inside
// the div.
pub view Field(label: Str, ...input) {<div><label>{label} <input .../></label></div>}

pub view LongField(label: Str, ...textarea) {
  <div><label>{label} <textarea rows="2" ...></textarea></label></div>
}

// A click outside doesn't close it, since that's too easy a way to lose a half-written note.
pub view FormDialog(title: Str, on.close, children: view()) {
  <dialog.AlertDialog class="form-dialog" role="dialog" aria-label={title} on.close={on.close()}>
    <h2>{title}</h2>
    children()
  </dialog.AlertDialog>
}

pub view FormButtons(submit: Str, on.cancel) {
  <footer>
    <button type="button" on.click={on.cancel()}>"Cancel"</button>
    <button class="primary">{submit}</button>
  </footer>
}

pub view CopyButton(label: Str, text: Str) {
  <button
    type="button"
    class="small"
    on.click={
      if await Clipboard.write(text) {
        toasts.show("Copied.", kind: :success)
      } else {
        toasts.show("The browser wouldn't allow that. Select the text and copy it.", kind: :warning)
      }
    }
  >
    <Icon name={icons.clipboard_copy}/>{label}
  </button>
}
