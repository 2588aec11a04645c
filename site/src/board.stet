// The canvas, under a grid of clear buttons that take clicks and keys, and speak to screen readers.
import browser
import ./cell { Cell }
import ./clues { Clues }
import ./coach
import ./game
import ./habits
import ./hand
import ./layout
import ./paint/scene { Easel, Overlay, Scene }

// Even the deepest slab has soaked through after this many seconds.
const longest_soak = 15.0

pub view Board() {
  live shape = game.clues.shape
  live width = layout.width(@shape)
  live height = layout.height(@shape)

  <div class="board" style.--aspect={@width / @height}>
    <canvas
      role="img"
      aria-label={describe_clues(game.clues)}
      on.mount={await animate(element)}
    ></canvas>
    <div
      class="cells"
      role="group"
      aria-label="The filling"
      style.--columns={@shape.columns}
      style.left="{100.0 * layout.margin / @width}%"
      style.top="{100.0 * layout.filling_y / @height}%"
      style.width="{100.0 * layout.slab_width(@shape) / @width}%"
      style.height="{100.0 * F64(@shape.rows) * layout.cell_height / @height}%"
    >
      for cell in @shape.cells() key cell.name() { <CellButton cell={cell}/> }
    </div>
  </div>
}

view CellButton(cell: Cell) {
  live is_tab_stop = cell == (hand.cursor else Cell { row: 0, column: 0 })

  <button
    id="cell-{cell.name()}"
    class="plain"
    aria-label={describe_cell(cell)}
    aria-disabled={game.is_solved}
    tabindex={if @is_tab_stop { 0 } else { -1 }}
    on.focus={if hand.cursor != cell { hand.move_to(cell) }}
    on.click={hand.use_tool(cell)}
    on.contextmenu.prevent={
      hand.move_to(cell)
      hand.toggle(:pastry)
    }
  ></button>
}

fn animate(canvas: HTMLCanvasElement) {
  easel = Easel(canvas)
  easel.watch_for_wipes()
  var solved_at: F64? = none
  loop {
    now = (await Window.next_frame()) / 1000.0
    solved_at = if game.is_solved { solved_at else now } else { none }
    soaked_for = min(now - (solved_at else now), longest_soak)
    is_still = Window.matches_media("(prefers-reduced-motion: reduce)")
    easel.paint(if is_still { scene_at(0.0, longest_soak) } else { scene_at(now, soaked_for) })
  }
}

fn scene_at(seconds: F64, soaked_for: F64) -> Scene {
  Scene {
    clues: game.clues,
    sheet: game.sheet,
    cursor: hand.cursor,
    overlay: overlay(soaked_for),
    seconds,
  }
}

// A hint is about the real syrup, so the player's guess is hidden while one is showing.
fn overlay(soaked_for: F64) -> Overlay {
  if game.is_solved { return :soaking(game.tracing, soaked_for) }
  if coach.question is not none { return :hint(coach.trails, coach.targets) }
  if habits.shows_syrup { :guess(game.tracing) } else { :nothing }
}

fn describe_cell(cell: Cell) -> Text {
  if game.clues.sample_at(cell) is some(drops) { return "{cell.name()}, sample of {drops}" }

  mark = game.sheet.at(cell)
  var words = cell.name()
  if mark.shade != :blank { words += ", {mark.shade.name}" }
  if mark.shown_drops() is some(drops) { words += ", penciled {drops}" }
  words
}

fn describe_clues(clues: Clues) -> Text {
  "Spoonfuls: {listed(clues.spoonfuls)}. Puddles: {listed(clues.puddles)}."
}

fn listed(amounts: [Int]) -> Text { amounts.map(drops => "{drops}").join(", ") }
