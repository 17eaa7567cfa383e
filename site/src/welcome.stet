// The first screen. It gives nothing away about the twins.
import ./art/scene { Scene }
import ./navigation
import ./prices { PriceBoard }
import ./report/remove
import ./rules/day { Cart, Kind, cart_count }
import ./rules/load
import ./rules/played_day { Glimpse }
import ./rules/record
import ./saving
import ./used_link { UsedLink }

pub view Welcome() {
  // Market day is a rematch, for someone who has seen the trick. A link names its own kind.
  live has_choice_of_day =
    navigation.link is not :invitation(_) and saving.days.any(played => record.has_pair(played))

  // Until the player picks, these follow the latest day, which another tab may remove.
  var picked_glimpse: Glimpse? = none
  var picked_kind: Kind? = none
  live glimpse = @picked_glimpse else saving.days.last()?.glimpse else Glimpse.look
  live chosen = @picked_kind else saving.days.last()?.kind else Kind.ordinary
  live kind: Kind = match navigation.link {
    :invitation(invited) => invited.kind
    else => if @has_choice_of_day { @chosen } else { :ordinary }
  }

  <div class="booth outdoors">
    <Scene
      kind={@kind}
      turn={0}
      cart={Cart { load: load.sample(), number: 0 }}
      last_cart={none}
      stage={:glimpsing}
      greeting="HALT!"
    />
    <div class="desk">
      <PriceBoard/>
      <div class="briefing">
        if saving.has_lost_diary {
          <p class="alert warning" role="alert">
            "Your saved days couldn't be read. Opening the bridge starts a new diary, and the old one is set aside in this browser."
          </p>
        }
        if navigation.link.is_used() { <UsedLink is_at_gate={true}/> }
        <p>
          <b>"You're the new appraiser at the toll bridge. "</b>
          "Glimpse {cart_count} carts and say what each is worth. The troll will shout a number from his wheel first. It means nothing. "
          <b>"Can you ignore it?"</b>
        </p>
        if navigation.link is :invitation(invited) {
          <p class="invitation">
            "Someone has sent you their {if invited.kind is :market { "market day" } else { "day" }}. You'll get the same carts and numbers."
          </p>
        }
        if @has_choice_of_day {
          <div class="row kinds">
            <div class="segmented" role="group" aria-label="Kind of day">
              for choice in Kind.all {
                <button aria-pressed={choice == @chosen} on.click={@picked_kind = choice}>
                  {choice.label}
                </button>
              }
            </div>
            <MarketRules/>
          </div>
        } else if @kind is :market {
          <MarketRules/>
        }
        <div class="row">
          <span id="glimpse" class="muted">"Time to look"</span>
          <div class="segmented" role="group" aria-labelledby="glimpse">
            for choice in Glimpse.all {
              <button aria-pressed={choice == @glimpse} on.click={@picked_glimpse = choice}>
                "{choice.label} " <small>"{choice.seconds}s"</small>
              </button>
            }
          </div>
          <button
            class="primary end"
            autofocus={not saving.days.is_empty() or remove.has_removed_day}
            on.click={navigation.open_bridge(@kind, @glimpse)}
          >
            "Open the bridge"
          </button>
        </div>
      </div>
    </div>
  </div>
}

// It has no figures, since any would be a second opening number.
view MarketRules() {
  <p class="market-rules">
    "On market day the loads vary more, and you win by being close and unmoved."
  </p>
}
