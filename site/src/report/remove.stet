// The way to take a day that shouldn't count out of the diary.
import widgets/dialog

import ../navigation
import ../rules/diary { Bookmark }
import ../saving

// Removing the only day takes away the button that had the focus, so the first screen takes it.
pub var has_removed_day = false

pub view RemoveDay(bookmark: Bookmark) {
  var is_asking = false

  // The question doesn't name its day, so it mustn't outlast that day's ledger, which another tab
  // can take away. A task stops with its view, where a handler would go on waiting.
  task ask {
    run while @is_asking

    await ask_to_remove(bookmark)
    @is_asking = false
  }

  <button class="ghost remove" on.click={@is_asking = true}>"Remove this day"</button>
}

pub fn ask_to_remove(bookmark: Bookmark) {
  is_sure = await dialog.confirm(
    "Remove this day?",
    detail: "This can't be undone. The day will no longer count, and you can't work it again.",
    accept: "Remove it",
    decline: "Keep it",
    is_destructive: true,
  )
  if not is_sure { return }
  saving.remove(bookmark)
  @has_removed_day = true
  navigation.drop_used_link()
}
