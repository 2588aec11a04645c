import browser
import icons { Icon }
import widgets/dialog
import widgets/shortcuts
import ./cell { Cell }
import ./clues { Clues }
import ./commands
import ./layout
import ./paint/scene { Easel, Scene }
import ./sheet { Sheet }
import ./slab { Slab }
import ./tracing { Tracing }

pub view HelpButton() {
  var is_open = false

  <button class="link" on.click={@is_open = true}>"How to play"</button>
  if @is_open { <Help on.close={@is_open = false}/> }
}

view Help(on.close) {
  <dialog.Dialog class="help" aria-label="The rules" on.close={on.close()}>
    <div class="spread">
      <h2>"How to play"</h2>
      <button class="ghost icon" aria-label="Close" on.click={on.close()}>
        <Icon name={icons.x}/>
      </button>
    </div>
    <div class="columns">
      <Example/>
      <Rules/>
    </div>
    <Bookkeeping/>
    <details>
      <summary>"Keys"</summary>
      <p>
        "The arrows move, Space uses the tool, and digits pencil an amount. A right click crosses off pastry."
      </p>
      <p>
        "In the order book, the arrows go from row to row, and Page Up and Page Down from portion to portion. Tab goes from a begun row to its bin."
      </p>
      <shortcuts.Sheet commands={commands.commands}/>
    </details>
  </dialog.Dialog>
}

view Rules() {
  <ul>
    <li>
      "Shade the nuts that turn the spoonfuls into the puddles. There's one answer, and you never need to guess."
    </li>
    <li>
      "Syrup sinks straight through pastry. A nut sends half into the cell on each side of it."
    </li>
    <li>
      "A blue tile is a sample. It's pastry, and shows the drops that soak through it, counting any from the sides."
    </li>
    <li>"Syrup reaches every nut, and drops never break, so a nut always gets an even amount."</li>
    <li>"Nuts never touch side by side, and never sit on the darker rim."</li>
    <li>
      "The running syrup follows your guess. Red figures show what it gives wherever it doesn't match yet. A nut that's odd or dry may only be waiting for one above it."
    </li>
    <li>
      "Each shaded nut that gets an odd amount holds back one drop. Your guess's puddles and those stuck drops always total what was poured."
    </li>
  </ul>
}

view Bookkeeping() {
  <h3>"Hints and the order book"</h3>
  <ul>
    <li>
      "Each puzzle counts your hints until you first finish it. A hint counts when its question appears. “Show me” and the running syrup are free, and so is asking again with just the marks that you had at the last counted hint."
    </li>
    <li>
      "Undo and Start over never lower the count. A game that's damaged, or older than the count, is only called finished, and never unaided."
    </li>
    <li>
      "The order book lists the puzzles that you've begun or finished. Choose a row to open one. “Another helping” serves the next that you haven't finished."
    </li>
    <li>
      "To remove a begun puzzle from the book, press the bin button beside its row. That clears its marks, but its hints still count. It's back once you mark it or take a hint there."
    </li>
    <li>
      "“Save a copy” in the book puts all your games in one file, and “Load a copy” merges it into another browser's. A sheet that has any mark stays as it is. Every finish is kept, with the larger count of hints."
    </li>
  </ul>
}

view Example() {
  scene = example_scene()

  <figure>
    <canvas
      role="img"
      aria-label="A slab with one nut"
      style.aspect-ratio={layout.width(scene.clues.shape) / layout.height(scene.clues.shape)}
      on.mount={keep_painted(element)}
    ></canvas>
    <figcaption>"The nut halves spoon B's 6 drops, so columns A and C gain 3 each."</figcaption>
  </figure>
}

fn keep_painted(canvas: HTMLCanvasElement) {
  ResizeObserver(_ => Easel(canvas).paint(example_scene())).observe(canvas)
  canvas.on_contextrestored(_ => Easel(canvas).paint(example_scene()))
}

fn example_scene() -> Scene {
  var slab = Slab([1, 6, 2, 3])
  slab.add_layer([false, true, false, false])

  var sheet = Sheet(slab.shape())
  sheet.shade(Cell { row: 0, column: 1 }, :nut) catch _ { panic("the example's nut is lawful") }
  Scene {
    clues: Clues(slab, [Cell { row: 0, column: 2 }]),
    sheet,
    cursor: none,
    overlay: :guess(Tracing(slab.spoonfuls(), slab.nuts)),
    seconds: 0.0,
  }
}
