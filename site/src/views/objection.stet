// Names two songs that a formula would misorder, and shows the sums.
import ../rules/chart { Entry }
import ../rules/figures { Channel }
import ../rules/formula { Formula }
import ../rules/notebook { Objection }
import ./sleeve { Sleeve }

pub view Evidence(objection: Objection, formula: Formula) {
  (upper, lower) = (objection.upper, objection.lower)

  <div class="evidence">
    <Working position={objection.position} entry={upper} formula={formula}/>
    <Working position={objection.position + 1} entry={lower} formula={formula}/>
    if upper.score(formula) == lower.score(formula) {
      <p class="tie">"That's a tie, which {lower.song.title} would win as the older release."</p>
    }
  </div>
}

view Working(position: Int, entry: Entry, formula: Formula) {
  <div class="working">
    <b class="rank">"#{position}"</b>
    <Sleeve song={entry.song} size={32}/>
    <div>
      <b class="named">{entry.song.title}</b>
      <small class="sum">
        for channel in Channel.all {
          if channel != :plays { " + " }
          <span class="channel-{channel.name}">
            "{formula.weights.get(channel)}×{formula.counted(channel, entry.figures)}"
          </span>
        }
        if not entry.earlier.is_empty() {
          " + {formula.lingering(formula.score(entry.earlier))} lingering"
        }
      </small>
    </div>
    <b class="total">"{entry.score(formula)}"</b>
  </div>
}
