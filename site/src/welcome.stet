// The first screen. It gives nothing away about the twins.
import ./art/scene { Scene }
import ./game
import ./prices { PriceBoard }
import ./rules/day { Cart, cart_count }
import ./rules/load
import ./rules/shift { Glimpse }

pub view Welcome() {
  var glimpse = game.days.last()?.glimpse else Glimpse.look

  <div class="booth outdoors">
    <Scene
      turn={0}
      cart={Cart { load: load.sample(), number: 0 }}
      last_cart={none}
      stage={:glimpsing}
      greeting="HALT!"
    />
    <div class="desk">
      <PriceBoard/>
      <div class="briefing">
        if game.has_lost_diary {
          <p class="alert warning" role="alert">
            "Your saved days couldn't be read. Opening the bridge starts a new diary, and the old one is set aside in this browser."
          </p>
        }
        <p>
          <b>"You're the new appraiser at the toll bridge. "</b>
          "Glimpse {cart_count} carts and say what each is worth. The troll will shout a number from his wheel first. It means nothing. "
          <b>"Can you ignore it?"</b>
        </p>
        if game.invitation is some(invited) {
          <p class="invitation">
            "Someone has sent you their {if invited.kind is :market { "market day" } else { "day" }}. You'll get the same carts and numbers."
          </p>
        }
        <div class="row">
          <span id="glimpse" class="muted">"Time to look"</span>
          <div class="segmented" role="group" aria-labelledby="glimpse">
            for choice in Glimpse.all {
              <button aria-pressed={choice == @glimpse} on.click={@glimpse = choice}>
                "{choice.label} " <small>"{choice.seconds}s"</small>
              </button>
            }
          </div>
          <button
            class="primary end"
            autofocus={not game.days.is_empty()}
            on.click={game.begin(@glimpse)}
          >
            "Open the bridge"
          </button>
        </div>
      </div>
    </div>
  </div>
}
