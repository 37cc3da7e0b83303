import ../presses
import ../rules/figures { Amount, Channel, max_amount }
import ./channel_icon { ChannelIcon }

// A browser's slider moves as soon as a finger lands, before it's known whether that finger has
// come to scroll. So what the slider reports is only booked while the grip is `free`.
type Grip = free | undecided(Landing) | ignored

// `amount` is what the slider has reported, which a tap would book.
data Landing { x: F64, y: F64, stops_a_scroll: Bool, amount: Amount? = none }

// A finger that has gone this many pixels isn't tapping, and the browser knows whether to scroll.
const tap_radius = 16.0

// A slider for one channel. `label` is its whole name, for when several weeks are on the screen.
pub view Fader(channel: Channel, label: Str, amount: Amount, on.slide: Amount) {
  var grip = Grip.free

  // A mouse needs no care here, since the page stops the mousedown of a double click's second half.
  fn land(event: PointerEvent) {
    @grip = if not event.touch and not event.pen {
      :free
    } else if presses.is_second_half(event) {
      :ignored
    } else {
      :undecided(Landing {
        x: event.client_x,
        y: event.client_y,
        stops_a_scroll: presses.is_scrolling,
      })
    }
  }

  fn follow(event: PointerEvent) {
    :undecided(landing) = @grip else return
    (across, down) = ((event.client_x - landing.x).abs(), (event.client_y - landing.y).abs())
    if across.hypot(down) >= tap_radius {
      @grip = if across > down { :free } else { :ignored }
    }
  }

  fn slide(to: Amount) {
    match @grip {
      :free => on.slide(to)
      :undecided(landing) => @grip = :undecided(Landing { ..landing, amount: to })
      :ignored => {}
    }
  }

  fn lift() {
    if @grip is :undecided(landing) and not landing.stops_a_scroll and landing.amount is some(to) {
      on.slide(to)
    }

    @grip = :free
  }

  // The label hears the moves, since an input that did would capture the pointer from its thumb. A
  // pen that sends a mousedown is acting as a mouse, and can't scroll. A scrolling finger is
  // ignored until its touch ends, since the slider may go on following it after the pointercancel.
  <label
    class="fader channel-{channel.name}"
    style.--filled="{amount * 100 / max_amount}%"
    on.pointermove={follow(event)}
  >
    <span><ChannelIcon channel={channel}/>{channel.label}</span>
    <b aria-hidden="true">"{amount}"</b>
    <input
      class="filled-bar"
      type="range"
      aria-label={label}
      min="0"
      max={max_amount}
      value={amount}
      on.input={slide(value)}
      on.pointerdown={land(event)}
      on.mousedown={@grip = :free}
      on.pointerup={lift()}
      on.pointercancel={@grip = :ignored}
      on.touchend={@grip = :free}
      on.touchcancel={@grip = :free}
    />
  </label>
}
