// The clerk's advice, which follows the game once it has been asked for.
import ./game
import ./pencil
import ./rules/clerk { Advice }
import ./rules/room { leeway }

var latest: Advice? = none

pub live is_wanted = game.attempt.was_advised and game.application.status() == :open
pub live on_show = if @is_wanted and not pencil.is_planning { @latest } else { none }
pub live next_press = @on_show?.presses.first()

task keep_advising {
  run while @is_wanted

  @latest = none
  loop {
    presses = game.application.entries.size
    @latest = clerk.advise(game.application, game.now, @latest)
    while game.application.entries.size == presses and not is_missed() {
      _ = await Window.next_frame()
    }
  }
}

fn is_missed() -> Bool {
  @latest?.presses.first() is some(press) and game.now > press.time + leeway
}
