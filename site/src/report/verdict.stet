// The top of the ledger: what the troll gained, and the sums behind it.
import ../art/troll { Mood, Troll }
import ../rules/contest { Outcome }
import ../rules/ledger { CompletedPair }
import ./figures { coins, miss_text, pull_text, signed }

fn headline(gain: Int) -> Text {
  if gain > 0 {
    return "The troll gained {coins(gain)} merely by speaking first."
  }

  if gain < 0 { return "The troll lost {coins(-gain)} by opening his mouth." }
  "The troll gained nothing by speaking first."
}

fn remark(gain: Int, pull: Int, is_uneven: Bool) -> Str {
  if is_uneven {
    return "Leaving already? Then I'll not swear to these books."
  }

  if gain < 0 { return "You did the opposite to spite me, didn't you?" }
  if gain == 0 { return "All that shouting, and for what?" }
  if pull < 10 { return "Hardly worth the sore throat." }
  if pull < 30 { return "And I never even looked in the carts." }
  "Same time tomorrow? Please?"
}

// How the troll takes the day. Unless someone has won it, that goes by his gain.
fn reaction(pairs: [CompletedPair], outcome: Outcome?) -> (Mood, Str) {
  match outcome {
    some(:won) => (:glum, "Beaten! On my own bridge!")
    some(:moved) => (:smug, "Same time tomorrow? Please?")
    some(:leaned_away) => (:smug, "Spite costs me coins, but I'll take the win.")
    some(:too_far_off) => (:smug, "Did you even look?")
    some(:no_contest) | none => {
      gain = ledger.total_gain(pairs)
      mood: Mood = if gain > 0 { :smug } else { :glum }
      (mood, remark(gain, ledger.pull_percent(pairs) else 0, ledger.are_uneven(pairs)))
    }
  }
}

pub view Verdict(pairs: [CompletedPair], outcome: Outcome?) {
  live gain = ledger.total_gain(pairs)
  live is_uneven = ledger.are_uneven(pairs)

  (mood, words) = reaction(pairs, outcome)

  <div class="verdict">
    <figure>
      <svg viewBox="-215 -316 340 322" role="img" aria-label="The troll looks {mood.name}.">
        <Troll mood={mood}/>
        <Hoard count={@gain}/>
      </svg>
      <figcaption>"“{words}”"</figcaption>
    </figure>
    <div>
      <p class="secret">"Every load had a twin"</p>
      <h2 id="verdict" tabindex="-1" autofocus={outcome is none}>{headline(@gain)}</h2>
      if @is_uneven {
        <p class="alert warning">
          "These pairs are uneven: the high number came first in {ledger.high_first_count(pairs)} of {pairs.size}. "
          "Growing more or less generous as the day went on could pass for his pull."
        </p>
      }
      <p>
        "The wheel was rigged. You valued the same goods twice, rearranged: once after a low number, and once after a high one. "
        "The troll takes your estimate as his toll, so the difference is what his shouting earned."
      </p>
      <dl class="totals">
        <div class="low"><dt>"After low numbers"</dt><dd>"{ledger.paid_after_low(pairs)}"</dd></div>
        <div class="high">
          <dt>"After high numbers"</dt><dd>"{ledger.paid_after_high(pairs)}"</dd>
        </div>
        <div><dt>"True worth"</dt><dd>"{ledger.total_worth(pairs)}"</dd></div>
        <div><dt>"The troll's pull"</dt><dd>{pull_text(ledger.pull_percent(pairs))}</dd></div>
        <div><dt>"Your miss"</dt><dd>{miss_text(ledger.miss(pairs))}</dd></div>
      </dl>
      <p class="working">
        "Over {pairs.size.with_noun("completed pair", "completed pairs")}, his numbers rose by {ledger.total_number_gap(pairs)} and your estimates moved by {signed(@gain)}. "
        "Ignoring him is a pull of 0%, and repeating him is 100%. "
        "Your miss is how many coins you were from a cart's true worth, on average."
      </p>
    </div>
  </div>
}

const stack_height = 30
const stack_count = 5

// One coin is drawn for each that he gained, until there's no room for more.
view Hoard(count: Int) {
  <g fill="#f6c13d" stroke="#8a5a12" stroke-width="1.2">
    for coin in 0..count.clamp(0, stack_height * stack_count) {
      <rect
        class="coin"
        x={-96 - coin / stack_height * 28 + coin * 7 % 4}
        y={-4 - coin % stack_height * 4}
        width="26"
        height="4"
        rx="2"
      />
    }
  </g>
}
