import widgets/dialog

import ./closing
import ./crossing { Crossing }
import ./navigation
import ./report/remove
import ./report/report { Report }
import ./report/share { BrowserCopier, Copier }
import ./rules/day { Turn, cart_count }
import ./rules/diary { Diary }
import ./rules/played_day { PlayedDay }
import ./rules/screen { edition_of }
import ./saving
import ./welcome { Welcome }

with Copier = BrowserCopier {}

// A day can't be reopened, so nothing on the page closes one unless the player has said yes.
claim before PlayedDay.close { dialog.confirm returned true }

// Nor can a day be brought back, so removing one takes a yes too, to a question of its own.
claim before Diary.remove { dialog.confirm returned true }
claim never uses Diary.remove except [remove.ask_to_remove]

// The diary's claims only cover its methods, so nothing saves but the four steps that call them.
claim never uses Storage.set except [saving.begin, saving.answer, saving.close, saving.remove]

view Page() {
  <main class="light">
    match navigation.on_show {
      :gate => {
        <Bar>
          if not saving.days.is_empty() {
            <button class="small" on.click={navigation.go_to_ledger()}>"Back to the ledger"</button>
          }
        </Bar>
        <Welcome/>
      }
      :bridge(today, turn) => {
        <Bar>
          <Progress turn={turn}/>
          <button class="small" on.click={closing.ask_to_close(today.id())}>"Close early"</button>
        </Bar>
        <Crossing
          key="{today.kind.name}-{today.seed}-{turn}"
          traffic={day.deal(today.kind, today.seed)}
          turn={turn}
          glimpse={today.glimpse}
          is_interrupted={closing.ask_to_close.running}
          on.answer={saving.answer(today.id(), turn, value)}
        />
      }
      :ledger(at) => {
        <Bar><button class="small" on.click={navigation.go_to_gate()}>"New day"</button></Bar>
        // When a day comes or goes, the whole ledger starts afresh, and withdraws any question.
        <Report key={edition_of(saving.diary)} days={saving.days} shown={at}/>
      }
    }
    <dialog.ConfirmDialog/>
  </main>
}

view Bar(children: view()) {
  <header class="bar">
    <h1>"The Troll's Opening Number"</h1>
    children()
  </header>
}

view Progress(turn: Turn) {
  <p class="progress" role="status">
    "Cart {turn + 1} of {cart_count}"
    <span class="pips wide-only">
      for at in 0..cart_count { <i class.done={at < turn} class.now={at == turn}></i> }
    </span>
  </p>
}
