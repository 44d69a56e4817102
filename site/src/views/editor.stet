// A form in a dialog, with its title and its buttons. It asks before Escape, or leaving the page,
// loses her changes.
import widgets/dialog
import ../state/leaving

pub view Editor(
  title: Str,
  is_changed: Bool,
  can_remove: Bool = false,
  on.save,
  on.remove,
  on.close,
  children: view(),
) {
  live guard = leaving.guard_unsaved(is_changed)

  action escape() {
    skip if running

    if not is_changed
        or await dialog.confirm(
          "Discard your changes?",
          accept: "Discard",
          decline: "Keep editing",
          is_destructive: true,
        ) {
      await on.close()
    }
  }

  <dialog.AlertDialog class="editor" aria-label={title} on.close={escape()}>
    <form on.submit={on.save()}>
      <h2>{title}</h2>
      children()
      <footer>
        if can_remove {
          <button type="button" class="ghost danger remove" on.click={on.remove()}>"Remove"</button>
        }
        <button type="button" on.click={on.close()}>"Cancel"</button>
        <button class="primary">"Save"</button>
      </footer>
    </form>
  </dialog.AlertDialog>
}
