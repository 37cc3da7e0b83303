// Publishing, filing and releasing can't be taken back, so the page makes them only from here. This
// asks any question first, and keeps a double press from making two of them.
import browser
import widgets/dialog
import ./game
import ./presses { double_press_time }

pub type FinalMove = publish | file | release_week | release_the_rest

pub data Question { title: Text, detail: Text, accept: Text }

// Publish rests while the chart counts down, which holds up no other move.
pub action publish_week(pressed_at: F64) {
  skip if running

  if await attempt(:publish, pressed_at, none) != :not_meant { await sleep(800ms) }
}

// The button goes once it has filed or released, so the focus needs a new place.
pub action file_or_release(move: FinalMove, pressed_at: F64, question: Question?) {
  skip if running

  ending = await attempt(move, pressed_at, question)
  if ending == :not_meant { return }
  has_news = ending == :made and move == :release_week and game.stage is :climb(_)
  Window.focus(if has_news { "news-{game.weeks_out}" } else { "stage-title" })
}

// A move is dropped if another tab has changed the game.
type Ending = not_meant | dropped | made

// A press that was made before this time isn't meant, however late the page gets to it. The answer
// to a question always is.
var paused_until = 0.0

fn attempt(move: FinalMove, pressed_at: F64, question: Question?) -> Ending {
  // Another tab may play on while the player is being asked.
  seen = game.shown
  is_meant = match question {
    some(asked) => await dialog.confirm(asked.title, asked.detail, accept: asked.accept)
    none => pressed_at >= @paused_until
  }

  if not is_meant { return :not_meant }
  is_made = match move {
    :publish => game.publish(seen)
    :file => game.file(seen)
    :release_week => game.release_week(seen)
    :release_the_rest => game.release_the_rest(seen)
  }

  // A second half mustn't put out the next week, or make the move that the first half couldn't.
  // This press was made by now, so the pause covers half a second from that too.
  if move is :publish | :release_week or not is_made {
    @paused_until = window.performance.now() + double_press_time
  }

  if is_made { :made } else { :dropped }
}
