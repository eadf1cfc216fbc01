import widgets/dialog
import ../game
import ../input/double_click

// Every dialog is drawn in this. A click never leaves a dialog, so the page can't note it.
pub view OverlayDialog(children: view(), ...dialog) {
  <dialog.Dialog on.close={game.show(none)} on.pointerdown={double_click.note_elsewhere(event)} ...>
    children()
  </dialog.Dialog>
}
