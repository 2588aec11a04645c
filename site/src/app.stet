import ./board { Board }
import ./commands
import ./game
import ./hand
import ./toolbox { HistoryButtons, Toolbox }

view Page() {
  <main class="dark" on.keydown={commands.press(event)}>
    <header>
      <h1>"Syrup Through the Layers"</h1>
      <p>
        "Syrup sinks straight through pastry, but a nut sends half to each side. Find the nuts."
      </p>
    </header>
    <Board/>
    <div class="panel">
      if not game.is_solved { <Toolbox/> }
      <Status/>
      <HistoryButtons/>
    </div>
  </main>
}

view Status() {
  <div class="slip" role="status">
    if game.is_solved {
      <h2>"Soaked through!"</h2>
    } else {
      <h2>"{game.sheet.nut_count()} of {game.hidden_nuts} nuts shaded"</h2>
      <p class.complaint={hand.complaint is not none}>{hand.complaint else hand.tool.advice}</p>
    }
  </div>
}
