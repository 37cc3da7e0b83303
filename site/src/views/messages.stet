// Says when something of the player's has been lost or undone, which might pass unnoticed.
import widgets/toasts
import ../game
import ./undo { name_of }

pub view Messages() {
  task tell_of_lost_save {
    run while game.is_save_lost

    await keep_showing("Your saved game couldn't be read, so this is a fresh one.")
  }

  // Each dropped move is announced afresh.
  task tell_of_dropped_move {
    run while game.dropped_moves > 0
    restart on game.dropped_moves

    await keep_showing("Another tab changed the game, so your move wasn't made.")
  }

  task tell_of_undo {
    restart on game.undone

    change = game.undone else return
    await keep_showing("Undid {name_of(change)}", kind: :info)
  }

  // An alert is announced even if it's there as the page opens.
  <toasts.ToastList role="alert"/>
}

// Only a toast with a button goes when its task stops. style.css hides the button, since it's the
// next move that ends a message.
fn keep_showing(text: Str, kind: toasts.Kind = :warning) {
  _ = await toasts.show_with_button(text, "OK", kind: kind, duration: 0s)
}
