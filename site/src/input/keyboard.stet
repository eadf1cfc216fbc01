// What each key does.
import widgets/shortcuts { Command }
import ../game { Pace }
import ../hand
import ../pencil
import ./arrows
import ./double_click

pub type Shortcut =
  | pause
  | pace(Pace)
  | plan
  | step(Int)
  | rub_out
  | stop_planning
  | advice
  | demonstration
  | start_over
  | new_desk
  | offices
  | cabinet
  | guidance

pub const commands: List<Command<Shortcut>> = [
  Command { id: :pause, label: "Pause", keys: "p" },
  Command { id: :pace(:slow), label: "Slow pace", keys: "1" },
  Command { id: :pace(:normal), label: "Normal pace", keys: "2" },
  Command { id: :pace(:fast), label: "Fast pace", keys: "3" },
  Command { id: :plan, label: "Plan in pencil", keys: "l" },
  Command { id: :step(-1), label: "Plan earlier", keys: "," },
  Command { id: :step(1), label: "Plan later", keys: "." },
  Command { id: :rub_out, label: "Rub out this press", keys: "x" },
  Command { id: :stop_planning, label: "Stop planning", keys: "escape" },
  Command { id: :advice, label: "Ask the clerk", keys: "h" },
  Command { id: :demonstration, label: "Watch the clerk", keys: "v" },
  Command { id: :start_over, label: "Start over", keys: "r" },
  Command { id: :new_desk, label: "New desk", keys: "n" },
  Command { id: :offices, label: "Strictness", keys: "s" },
  Command { id: :cabinet, label: "Cases", keys: "c" },
  Command { id: :guidance, label: "How to play", keys: "?" },
]

var listener = shortcuts.Listener()

// Space or Enter, while the desk has the focus.
pub fn press_stamp(event: KeyEvent) {
  if not event.repeat { hand.press() }
}

pub fn key_up(event: KeyEvent) { arrows.release(event.key) }

// These keys work anywhere on the page.
pub fn key_down(event: KeyEvent) {
  // In the file, the arrows are left to scroll. With Alt or Meta, they're the browser's.
  is_steering =
    event.key.starts_with("Arrow") and not (game.is_reading_file or event.alt or event.meta)
  if is_steering {
    event.prevent_default()
    Window.focus("desk")
    arrows.hold(event.key)
  } else if @listener.press(event, commands) is some(shortcut) {
    if not event.repeat or shortcut is :step(_) { run(shortcut) }
  }
}

fn run(shortcut: Shortcut) {
  match shortcut {
    :pause => {
      // A click straight after this is aimed, and isn't half of a double one.
      double_click.forget()
      game.toggle_pause()
    }
    :pace(pace) => game.set_pace(pace)
    :plan => pencil.toggle()
    :step(quarters) => pencil.step(quarters)
    :rub_out => if pencil.moment is some(moment) { pencil.rub_out(moment) }
    :stop_planning => pencil.leave()
    :advice => game.take_advice()
    :demonstration => game.demonstrate()
    :start_over => game.start_over()
    :new_desk => game.deal_again()
    :offices => game.show(:offices)
    :cabinet => game.show(:cabinet)
    :guidance => game.show(:guidance)
  }
}
