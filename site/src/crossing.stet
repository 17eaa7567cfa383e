// One cart's crossing, from its arrival to the player's estimate.
import widgets/shortcuts { KeyCaps, Keys }

import ./art/scene { Scene, describe, shelves_id }
import ./prices { PriceBoard }
import ./rules/day { Traffic, Turn }
import ./rules/played_day { Answer, Estimate, Glimpse, Guess, read_estimate }
import ./rules/stage { Stage }

// The troll says the same whatever the wheel will show, so only his number can sway anyone.
const patter: List<Text> = [
  "Halt! Nobody crosses my bridge unvalued.",
  "Another! Look sharp, appraiser.",
  "I never look in the carts myself. Spoils the fun.",
  "My grandmother carved this wheel. With her teeth.",
  "Mind the geese. They bite harder than I do.",
  "I had a goat problem once. We don't discuss it.",
  "Lunch is over. It was moss. Next cart!",
  "Counting is for people with no wheel.",
  "Is that the cheese, or is it me?",
  "Three hundred years, and not one thank-you.",
  "Nearly sundown. My feet have gone to stone.",
  "Last cart! Then we'll have a look at the books.",
]

pub view Crossing(
  traffic: Traffic,
  turn: Turn,
  glimpse: Glimpse,
  is_interrupted: Bool,
  on.answer: Answer,
) {
  var stage = Stage.arriving
  live number = traffic.cart(turn).number

  task move_on {
    restart on @stage

    (time, next) = @stage.ending(glimpse) else return
    await sleep(time)
    @stage = next
  }

  // A glimpse that runs out behind another tab or a dialog was never had, so it's offered again.
  task save_glimpse {
    run while @stage is :glimpsing
    restart on is_interrupted

    if not is_interrupted { await Window.wait_for(["visibilitychange"]) }
    @stage = :covered
  }

  // A short window can't show the cart and the desk at once.
  task keep_in_view {
    restart on @stage

    if @stage is :glimpsing { Window.scroll_into_view(shelves_id) }
    if @stage is :asking { Window.scroll_into_view("prompt") }
  }

  <div class="booth outdoors">
    <Scene
      kind={traffic.kind}
      turn={turn}
      cart={traffic.cart(turn)}
      last_cart={if turn > 0 { traffic.cart(turn - 1) } else { none }}
      stage={@stage}
    />
    <div class="desk">
      <PriceBoard/>
      <div id="prompt" class="prompt">
        match @stage {
          :arriving | :covered => {
            <p class="speech">"“{patter[turn]}”"</p>
            if @stage is :covered {
              <button class="primary" autofocus on.click={@stage = :glimpsing}>
                "Lift the tarp"
              </button>
            }
          }
          :glimpsing => {
            <p class="speech">"Quick! What's it all worth?"</p>
            <p class="sr-only" role="alert">{describe(traffic.cart(turn).load)}</p>
            <div class="fuse" style.animation-duration="{glimpse.seconds}s"></div>
          }
          :spinning => <p class="speech">"The troll spins his wheel…"</p>
          :asking => <Question
            number={@number}
            hears_keys={not is_interrupted}
            on.guess={@stage = :estimating(value)}
          />
          :estimating(guess) => <EstimateForm
            number={@number}
            guess={guess}
            on.estimate={on.answer(Answer { guess, estimate: value })}
          />
        }
      </div>
    </div>
  </div>
}

// Neither button starts with the focus, or a stray Enter would answer for the player.
view Question(number: Int, hears_keys: Bool, on.guess: Guess) {
  <div class="question" role="group" aria-labelledby="question" tabindex="-1" autofocus>
    <p id="question" class="speech">
      "“Is it worth more or less than " <b>"{number}"</b> " coins?”"
    </p>
    <div class="row">
      <Reply
        label="Less"
        key_name="ArrowDown"
        cap="down"
        hears_keys={hears_keys}
        on.pick={on.guess(:less)}
      />
      <Reply
        label="More"
        key_name="ArrowUp"
        cap="up"
        hears_keys={hears_keys}
        on.pick={on.guess(:more)}
      />
    </div>
  </div>
}

view Reply(label: Str, key_name: Str, cap: Keys, hears_keys: Bool, on.pick) {
  task listen {
    run while hears_keys

    await Window.wait_for_key(key_name)
    await on.pick()
  }

  <button class="primary" aria-label={label} on.click={on.pick()}>
    {label}
    <span class="wide-only"><KeyCaps keys={cap}/></span>
  </button>
}

// The field starts empty, and a refusal has no figure in it, since a slider, a suggestion or a
// limit would be a second opening number.
view EstimateForm(number: Int, guess: Guess, on.estimate: Estimate) {
  var typed = ""
  var is_refused = false

  fn submit() {
    if read_estimate(@typed) is some(estimate) {
      on.estimate(estimate)
    } else {
      @is_refused = true
      Window.focus("estimate")
    }
  }

  <form on.submit={submit()}>
    <p class="speech">"“So, {guess.name} than " <b>"{number}"</b> ". Then what is it worth?”"</p>
    <div class="row">
      <input
        id="estimate"
        aria-label="Your estimate, in coins"
        aria-invalid={@is_refused}
        placeholder="coins"
        inputmode="numeric"
        autocomplete="off"
        autofocus
        value={edit @typed}
        on.input={@is_refused = false}
      />
      <button class="primary">"Write it down"</button>
    </div>
    if @is_refused {
      <p class="danger" role="alert">
        "Give a whole number of coins, up to the worth of a cart full of barrels."
      </p>
    }
  </form>
}
