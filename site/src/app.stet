import icons { Icon }
import widgets/dialog
import ./board { Board }
import ./book
import ./coach
import ./commands
import ./game
import ./habits
import ./hand
import ./help { HelpButton }
import ./menu { AnotherHelping, Menu }
import ./order_book { OrderBookButton }
import ./pantry
import ./toolbox { HistoryButtons, Toolbox }

// Nothing on the page can start over unless the player has just agreed to it.
claim before game.start_over() { dialog.confirm(accept: "Clear") returned true }

// Nor can it remove a puzzle, unless the player has just agreed to remove that very one.
claim before pantry.remove(order) {
  any dialog.confirm(title: question, accept: answer) returned true {
    answer == "Clear" and question == "Take {order.name()} off the book and clear its marks?"
  }
}

view Page() {
  <main class="dark" on.keydown={if not order_book.is_open { commands.press(event) }}>
    <header>
      <h1>"Syrup Through the Layers"</h1>
      <p>
        "Syrup sinks straight through pastry, but a nut sends half to each side. Find the nuts."
      </p>
      <div class="links">
        <HelpButton/>
        <OrderBookButton/>
      </div>
    </header>
    <div class="stage"><Board key={game.order}/></div>
    <div class="panel">
      if not game.is_solved {
        <Toolbox/>
        <HintButtons/>
      } else {
        <AnotherHelping/>
      }
      if game.is_stand_in {
        <p class="warning" role="alert">
          "That link names no puzzle, so here is {game.order.name()}."
        </p>
      }
      <Status/>
      if not pantry.can_store(game.order) {
        <p class="warning" role="alert">
          "Your saved games couldn't be read, so these marks won't be kept. Reload to try again."
        </p>
      }
      <HistoryButtons/>
      <SyrupSwitch/>
      <Menu/>
    </div>
    <dialog.ConfirmDialog/>
  </main>
}

view Status() {
  <div class="slip" class.soaked={game.is_solved} role="status">
    if game.is_solved {
      <h2>"Soaked through!"</h2>
      <HintWords/>
      <p>
        "You found all {game.sheet.nut_count()} nuts, and all {game.clues.puddles.sum()} drops are accounted for."
      </p>
      <p class="verdict">"Finished{book.help_taken(game.latest_checked.hints)}."</p>
    } else {
      <h2>"{game.sheet.nut_count()} of {game.hidden_nuts} nuts shaded"</h2>
      if hand.complaint is some(complaint) {
        <p class="complaint">{complaint}</p>
      } else if coach.question is not none {
        <HintWords/>
      } else {
        <p>{hand.tool.advice}</p>
      }
    }
  </div>
}

view HintWords() {
  if coach.question is some(question) { <p>{question}</p> }
  if coach.answer is some(answer) { <p>{answer}</p> }
}

view HintButtons() {
  <div class="choices">
    <button class="hint" on.click={commands.perform(:hint)}>
      <Icon name={icons.lightbulb}/>
      if coach.is_asking {
        "Show me"
      } else if coach.question is none {
        "Hint"
      } else {
        "Next hint"
      }
    </button>
    if coach.question is not none {
      <button on.click={commands.perform(:dismiss)}>"Put it away"</button>
    }
  </div>
}

view SyrupSwitch() {
  <div class="setting">
    <label>
      <input
        type="checkbox"
        role="switch"
        checked={habits.shows_syrup}
        on.change={habits.show_syrup(checked)}
      />
      "Run syrup over my guess"
    </label>
    <small>
      if habits.shows_syrup {
        {game.tracing.report(game.clues)}
      } else {
        "It's just you and the pencil."
      }
    </small>
  </div>
}
