import icons { Icon }
import ../rules/figures { Amount, Channel, max_amount }

// A slider for one channel. `label` is its whole name, for when several weeks are on the screen.
pub view Fader(channel: Channel, label: Str, amount: Amount, on.slide: Amount) {
  <label class="fader channel-{channel.name}" style.--filled="{amount * 100 / max_amount}%">
    <span><ChannelIcon channel={channel}/>{channel.label}</span>
    <b aria-hidden="true">"{amount}"</b>
    <input
      type="range"
      aria-label={label}
      min="0"
      max={max_amount}
      value={amount}
      on.input={on.slide(value)}
    />
  </label>
}

pub view ChannelIcon(channel: Channel) {
  match channel {
    :plays => <Icon name={icons.radio}/>
    :sales => <Icon name={icons.store}/>
    :concerts => <Icon name={icons.mic_vocal}/>
  }
}
