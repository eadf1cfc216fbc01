// What the desk and the docket show: the game as it is, or the moment that's being planned.
import ./game
import ./pencil
import ./rules/application { Application }
import ./rules/forecast

pub live time = pencil.moment else game.now

pub live application = if pencil.moment is some(moment) {
  penciled_through(moment)
} else {
  game.application
}

// What a press at this moment would be judged by. In pencil, it takes the place of one that's
// there.
pub live before_press = if pencil.moment is some(moment) {
  penciled_through(moment - 1)
} else {
  game.application
}

fn penciled_through(moment: Int) -> Application {
  forecast.after(game.application, pencil.waiting.filter(press => press.time <= moment))
}
