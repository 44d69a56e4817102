// The dialog round a form. It asks before Escape, or leaving the page, loses her changes.
import widgets/dialog
import ../state/leaving

pub view Editor(title: Str, is_changed: Bool, on.close, children: view()) {
  live guard = leaving.guard_unsaved(is_changed)

  action escape() {
    skip if running

    if not is_changed
        or await dialog.confirm(
          "Discard your changes?",
          accept: "Discard",
          decline: "Keep editing",
          is_destructive: true,
        ) {
      await on.close()
    }
  }

  <dialog.AlertDialog class="editor" aria-label={title} on.close={escape()}>
    children()
  </dialog.AlertDialog>
}
