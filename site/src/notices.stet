// The notices that stay until the player dismisses them.
import widgets/toasts
import ./link { BadLink }
import ./saving

// Only a toast that has a button can be waited for. Its × counts as an answer too.
fn show_until_dismissed(notice: Str, kind: toasts.Kind) {
  _ = await toasts.show_with_button(notice, "OK", kind: kind, duration: 0s)
}

task tell_of_lost_work {
  run while saving.progress.has_lost_work

  notice = "Some of your saved work couldn't be read, and has been left out."
  await show_until_dismissed(notice, :warning)
  saving.accept_loss()
}

task tell_of_dropped_work {
  run while saving.has_dropped_work

  notice = "Another tab changed the same cave first, so your change wasn't kept."
  await show_until_dismissed(notice, :warning)
  saving.accept_drop()
}

pub action tell_of_bad_link(bad: BadLink) {
  restart if running

  await show_until_dismissed(bad.notice(), :error)
}

pub fn withdraw_bad_link() { tell_of_bad_link.stop() }
