// The clerk's advice, which follows the game once it has been asked for.
import ./game
import ./rules/chances { leeway }
import ./rules/clerk
import ./rules/sheet { Press }

var plan: List<Press> = []

pub live is_wanted = game.attempt.was_advised and game.application.status() == :open
pub live next_press = if @is_wanted { @plan.first() } else { none }

task keep_advising {
  run while @is_wanted

  @plan = []
  loop {
    presses = game.application.entries.size
    @plan = clerk.advise(game.application, game.now, @plan) else []
    while game.application.entries.size == presses and not is_missed() {
      _ = await Window.next_frame()
    }
  }
}

fn is_missed() -> Bool {
  @plan.first() is some(press) and game.now > press.time + leeway
}
