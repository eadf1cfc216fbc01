import icons { Icon }
import ../game

pub view Controls() {
  <div class="controls">
    <button on.click={game.start_over()}><Icon name={icons.rotate_ccw}/>"Start over"</button>
    <button on.click={game.deal_again()}><Icon name={icons.shuffle}/>"New desk"</button>
  </div>
}
