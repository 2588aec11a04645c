import icons { Icon }
import ./bakery { Portion }
import ./commands { serve }
import ./game

pub view Menu() {
  <nav class="setting" aria-label="Puzzles">
    <div class="choices">
      for portion in Portion.all {
        <button aria-pressed={game.order.portion == portion} on.click={choose(portion)}>
          {portion.label}
        </button>
      }
    </div>
    <div class="spread">
      <button
        class="ghost icon"
        aria-label="Previous puzzle"
        disabled={game.order.number == 1}
        on.click={serve(game.order.moved_by(-1))}
      >
        <Icon name={icons.chevron_left}/>
      </button>
      <p>
        <b>"{game.order.portion.label} no. {game.order.number}"</b>
        if game.solved_count > 0 { <small>"{game.solved_count} finished in all"</small> }
      </p>
      <button class="ghost icon" aria-label="Next puzzle" on.click={serve(game.order.moved_by(1))}>
        <Icon name={icons.chevron_right}/>
      </button>
    </div>
  </nav>
}

fn choose(portion: Portion) {
  if portion != game.order.portion { serve(game.last_order_of(portion)) }
}

pub view AnotherHelping() {
  <div class="choices">
    <button class="primary" on.click={serve(game.order.moved_by(1))}>
      "Another helping"<Icon name={icons.arrow_right}/>
    </button>
  </div>
}
