import router
import widgets/dialog

// A form that a click outside can't close, and that asks before it throws typing away.
pub view FormDialog(
  title: Str,
  accept: Str,
  has_changes: Bool,
  is_stale: Bool,
  problem: Str,
  children: view(),
  on.save,
  on.close,
) {
  task guard_typing {
    run while has_changes

    await router.ask_before_leaving("Discard what you’ve typed?")
  }

  action cancel() {
    skip if running

    if has_changes {
      agreed = await dialog.confirm(
        "Discard what you’ve typed?",
        accept: "Discard",
        decline: "Keep editing",
        is_destructive: true,
      )
      if not agreed { return }
    }

    await on.close()
  }

  <dialog.AlertDialog class="form-dialog" aria-label={title} on.close={cancel()}>
    <form on.submit={on.save()}>
      <h2>{title}</h2>
      children()
      if is_stale {
        <p class="alert warning">
          "This has been changed in another tab. Saving will replace that version."
        </p>
      }
      if not problem.is_empty() { <p class="alert danger" role="alert">{problem}</p> }
      <footer>
        <button type="button" on.click={cancel()}>"Cancel"</button>
        <button class="primary">{accept}</button>
      </footer>
    </form>
  </dialog.AlertDialog>
}
