// The way to take a day that shouldn't count out of the diary.
import ../game
import ../rules/diary { Bookmark }

pub view RemoveDay(bookmark: Bookmark) {
  var is_asking = false

  // The question doesn't name its day, so it mustn't outlast that day's ledger, which another tab
  // can take away. A task stops with its view, where a handler would go on waiting.
  task ask {
    run while @is_asking

    await game.ask_to_remove(bookmark)
    @is_asking = false
  }

  <button class="ghost remove" on.click={@is_asking = true}>"Remove this day"</button>
}
