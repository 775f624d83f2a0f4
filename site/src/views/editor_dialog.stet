// The frame that the pose editor and the clip editor share.
import router
import widgets/dialog

// Escape and Reload are easy to press by accident, so they ask before throwing away any work.
pub view EditorDialog(
  title: Str,
  save_label: Str,
  problem: Text?,
  has_changed: Bool,
  children: view(),
  on.save,
  on.close,
) {
  task guard_changes {
    run while has_changed

    await router.ask_before_leaving("Throw away your changes?")
  }

  action escape() {
    skip if running

    if has_changed {
      is_sure = await dialog.confirm(
        "Throw away your changes?",
        accept: "Throw away",
        decline: "Keep editing",
        is_destructive: true,
      )
      if not is_sure { return }
    }

    await on.close()
  }

  <dialog.AlertDialog class="editor" aria-label={title} on.close={escape()}>
    <form on.submit={on.save()}>
      <h2>{title}</h2>
      <div class="editor-columns">children()</div>
      if problem is some(message) { <p class="alert danger" role="alert">{message}</p> }
      <footer>
        <button type="button" on.click={on.close()}>"Cancel"</button>
        <button class="primary">{save_label}</button>
      </footer>
    </form>
  </dialog.AlertDialog>
}
