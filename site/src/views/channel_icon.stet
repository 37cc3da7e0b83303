import icons { Icon }
import ../rules/figures { Channel }

pub view ChannelIcon(channel: Channel) {
  match channel {
    :plays => <Icon name={icons.radio}/>
    :sales => <Icon name={icons.store}/>
    :concerts => <Icon name={icons.mic_vocal}/>
  }
}
