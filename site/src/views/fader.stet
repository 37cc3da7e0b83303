import icons { Icon }
import ../presses
import ../rules/figures { Amount, Channel, max_amount }

// A browser's slider moves as soon as a finger lands, before it's known whether that finger has
// come to scroll. So what the slider reports is only booked while the grip is `free`.
type Grip = free | undecided(Landing) | ignored

// `amount` is what the slider has reported, which a tap would book.
data Landing { x: F64, y: F64, stops_a_scroll: Bool, amount: Amount? = none }

// A finger that has gone this many pixels isn't tapping, and the browser knows whether to scroll.
const tap_radius = 16.0

// A slider for one channel. `label` is its whole name, for when several weeks are on the screen.
pub view Fader(channel: Channel, label: Str, amount: Amount, on.slide: Amount) {
  var grip = Grip.free

  fn land(event: PointerEvent) {
    @grip = if presses.is_second_half(event) {
      :ignored
    } else if event.touch or event.pen {
      :undecided(Landing {
        x: event.client_x,
        y: event.client_y,
        stops_a_scroll: presses.is_scrolling,
      })
    } else {
      :free
    }
  }

  fn follow(event: PointerEvent) {
    :undecided(landing) = @grip else return
    (across, down) = ((event.client_x - landing.x).abs(), (event.client_y - landing.y).abs())
    if across.hypot(down) >= tap_radius {
      @grip = if across > down { :free } else { :ignored }
    }
  }

  fn slide(to: Amount) {
    match @grip {
      :free => on.slide(to)
      :undecided(landing) => @grip = :undecided(Landing { ..landing, amount: to })
      :ignored => {}
    }
  }

  fn lift() {
    if @grip is :undecided(landing) and not landing.stops_a_scroll and landing.amount is some(to) {
      on.slide(to)
    }

    @grip = :free
  }

  <label class="fader channel-{channel.name}" style.--filled="{amount * 100 / max_amount}%">
    <span><ChannelIcon channel={channel}/>{channel.label}</span>
    <b aria-hidden="true">"{amount}"</b>
    <input
      type="range"
      aria-label={label}
      min="0"
      max={max_amount}
      value={amount}
      on.input={slide(value)}
      on.pointerdown={land(event)}
      on.pointermove={follow(event)}
      on.pointerup={lift()}
      on.pointercancel={@grip = :ignored}
      on.touchend={@grip = :free}
      on.touchcancel={@grip = :free}
    />
  </label>
}

pub view ChannelIcon(channel: Channel) {
  match channel {
    :plays => <Icon name={icons.radio}/>
    :sales => <Icon name={icons.store}/>
    :concerts => <Icon name={icons.mic_vocal}/>
  }
}
