// The way to end a day before sundown.
import widgets/dialog

import ./rules/day { DayId }
import ./saving

// The question is about its own day, and stays open even if another tab moves on.
pub action ask_to_close(id: DayId) {
  skip if running

  is_sure = await dialog.confirm(
    "Close the bridge early?",
    detail: "This day can't be reopened, and the ledger needs most of its carts to say much.",
    accept: "Close the bridge",
    decline: "Keep working",
  )
  if is_sure { saving.close(id) }
}
