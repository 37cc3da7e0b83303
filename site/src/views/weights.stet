// Every way to share out the weights, laid out as a triangle of records. The nearer one is to a
// corner, the more that corner's channel counts.
import ../game
import ../rules/figures { Channel }
import ../rules/formula { Weights, all_formulas, all_weights, max_weight }
import ./channel_icon { ChannelIcon }

const formulas_per_record = all_formulas().size / all_weights().size

pub view WeightTriangle() {
  <div class="triangle" role="radiogroup" aria-label="Weights">
    <Corner channel={:plays}/>
    for plays in reverse 1..=max_weight {
      <div class="shelf">
        for weights in all_weights().reversed() if weights.plays == plays key weights.sales {
          <Record weights={weights}/>
        }
      </div>
    }
    <div class="base"><Corner channel={:sales}/><Corner channel={:concerts}/></div>
  </div>
}

view Corner(channel: Channel) {
  <span class="corner channel-{channel.name}">
    <ChannelIcon channel={channel}/>
    "{channel.noun} count most"
  </span>
}

// The rim shows how many of the formulas with these weights are left.
view Record(weights: Weights) {
  live left = game.support(:weights(weights))
  live name = "Plays {weights.plays}, sales {weights.sales}, concerts {weights.concerts}"

  <label class="record" class.dropped={@left == 0}>
    <input
      type="radio"
      name="weights"
      aria-label={@name}
      aria-description="{@left} left"
      data-tip="{@name}: {@left} left"
      checked={game.guess.weights == weights}
      on.change={game.pencil_in(:weights(weights))}
    />
    <svg viewBox="-20 -20 40 40" aria-hidden="true">
      <circle class="vinyl" r="18.5"/>
      <circle
        class="rim"
        r="16"
        pathLength={formulas_per_record}
        style.stroke-dasharray="{@left} {formulas_per_record}"
      />
      <text>
        for channel in Channel.all {
          if channel != :plays { <tspan class="dot">"·"</tspan> }
          <tspan class="channel-{channel.name}">"{weights.get(channel)}"</tspan>
        }
      </text>
      <path class="strike" d="M-12 4L12 -4"/>
      <circle class="pencil" r="20"/>
    </svg>
  </label>
}
