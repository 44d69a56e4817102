import router

// Asks before a reload, or closing the tab, loses something that isn't saved.
pub helper guard_unsaved(is_unsaved: Bool) {
  task ask {
    run while is_unsaved

    await router.ask_before_leaving("Leave without saving?")
  }
}
