import browser
import ./clues { Clues }
import ./game
import ./layout
import ./paint/scene { Scene, paint }

pub view Board() {
  live aspect = layout.width(game.clues.shape) / layout.height(game.clues.shape)

  <div class="board" style.--aspect={@aspect}>
    <canvas
      role="img"
      aria-label={describe_clues(game.clues)}
      on.mount={await animate(element)}
    ></canvas>
  </div>
}

fn animate(canvas: HTMLCanvasElement) {
  loop {
    _ = await Window.next_frame()
    paint(canvas, Scene { clues: game.clues })
  }
}

fn describe_clues(clues: Clues) -> Text {
  "Spoonfuls: {listed(clues.spoonfuls)}. Puddles: {listed(clues.puddles)}."
}

fn listed(amounts: [Int]) -> Text { amounts.map(drops => "{drops}").join(", ") }
