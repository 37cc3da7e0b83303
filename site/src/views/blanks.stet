// The formula written out line by line, with its caps and lingering to choose.
import ../game
import ../rules/figures { Channel }
import ../rules/formula { Cap, Linger }
import ../rules/guess { Mark }

pub view Blanks() {
  <div class="blanks">
    for channel in Channel.all { <Term channel={channel}/> }
    <div class="term" role="radiogroup" aria-label="Lingering">
      <span>"+ last week's score ×"</span>
      for linger in Linger.all {
        <Choice mark={:linger(linger)} group="linger" label="Keep {linger.symbol} of last week">
          {linger.symbol}
        </Choice>
      }
    </div>
  </div>
}

view Term(channel: Channel) {
  <div class="term channel-{channel.name}" role="radiogroup" aria-label="Cap on {channel.noun}">
    <span>
      <span class.first={channel == :plays}>"+ "</span>
      <b class="weight">
        if game.guess.weights is some(weights) { "{weights.get(channel)}" } else { "?" }
      </b>
      " × "
      <b>{channel.noun}</b>
      ", up to"
    </span>
    for cap in Cap.all {
      <Choice mark={:cap(channel, cap)} group="cap-{channel.name}" label={cap_label(channel, cap)}>
        if cap == :uncapped { "all" } else { "{cap.limit}" }
      </Choice>
    }
  </div>
}

fn cap_label(channel: Channel, cap: Cap) -> Text {
  if cap == :uncapped { "Count all {channel.noun}" } else { "Cap {channel.noun} at {cap.limit}" }
}

view Choice(mark: Mark, group: HtmlName, label: Str, children: view()) {
  live left = game.support(mark)

  <label class="choice" class.dropped={@left == 0}>
    <input
      type="radio"
      name={group}
      aria-label={label}
      aria-description="{@left} left"
      checked={game.guess.marks().has(mark)}
      on.change={game.pencil_in(mark)}
    />
    <b>children()</b>
    <small class="left">{@left.with_commas()}</small>
  </label>
}
