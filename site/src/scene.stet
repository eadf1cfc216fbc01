// What the desk and the docket show: the game as it is, or the moment that's being planned.
import ./game
import ./pencil

pub live time = pencil.moment else game.now
