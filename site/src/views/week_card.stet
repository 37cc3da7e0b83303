// A coming week of the second single's campaign, as the formula in use expects it to go.
import ../game
import ../rules/campaign { keeps_promise, position_after, score_needed }
import ../rules/chart { Chart, Entry }
import ../rules/climb { Climb }
import ../rules/figures { Channel }
import ../rules/formula { Formula }
import ../rules/odds { Odds }
import ./fader { Fader }
import ./promises { odds_text, promise_text }
import ./releasing { ReleaseWeek }
import ./sleeve { Sleeve }

// Every week is drawn to the same scale, on which `top_score` fills the height.
pub view WeekCard(
  climb: Climb,
  formula: Formula,
  odds: Odds,
  week: Int,
  chart: Chart,
  top_score: Int,
) {
  live position = position_after(climb.season, game.campaign[..week], formula)
  live is_kept = keeps_promise(chart, climb.season.single, week)
  live needed = score_needed(climb.season, week, formula)
  live keeping = odds.keeping(game.campaign, week, week)
  live short = @needed - formula.score(game.campaign[..week])

  <section class="panel week" class.kept={@is_kept} aria-label="Week {week}">
    <header>
      <h2>"Week {week} " <small>"Forecast"</small></h2>
      <p>{promise_text(week)}</p>
    </header>
    <Skyline chart={chart} formula={formula} needed={@needed} top_score={top_score}/>
    <p class="standing">
      <b class="expected">"#{@position}"</b>
      <span class="margin">
        if @short > 0 {
          "{@short.with_noun("point", "points")} short"
        } else {
          "✓ {-@short} to spare"
        }
      </span>
    </p>
    <p class="chance filled-bar" style.--filled="{@keeping * 100 / game.notebook.candidates.size}%">
      <b class="odds">{odds_text(@keeping)}</b>
      " formulas would keep the promise"
    </p>
    <div>
      for channel in Channel.all {
        <Fader
          channel={channel}
          label="{channel.label} in week {week}"
          amount={game.campaign[week - 1].get(channel)}
          on.slide={game.book_campaign(week, channel, value)}
        />
      }
    </div>
    if week == game.weeks_out + 1 {
      <ReleaseWeek week={week} forecast={@position} is_kept={@is_kept}/>
    }
  </section>
}

const width = 176
const floor = 144.0
const tallest = 130.0

fn height_of(points: Int, top_score: Int) -> F64 { F64(points) * tallest / F64(top_score) }

// Number one is on the right, so that the single climbs a staircase.
view Skyline(chart: Chart, formula: Formula, needed: Int, top_score: Int) {
  live step = width / chart.entries.size
  live line_y = floor - height_of(needed, top_score)

  <svg viewBox="0 0 {width} 168" role="img" aria-label="Expected scores. Yours needs {needed}.">
    <line class="needed" x2={width} y1={@line_y} y2={@line_y}/>
    // The towers keep their order in the markup, so that they can slide past each other.
    for entry in chart.entries.sorted_by(entry => entry.song.released) key entry.song.title {
      position = chart.position_of(entry.song) else continue
      <g class="tower" style.translate="{width - position * @step + (@step - 20) / 2}px">
        // At the top of a view, this would be the title of the browser's tab.
        <title>{entry.song.title}</title>
        <Tower entry={entry} formula={formula} top_score={top_score} line_y={@line_y}/>
      </g>
    }
  </svg>
}

// A score stands this far above its tower, and needs this much room there in all.
const score_gap = 4.5
const score_room = 18.0

// If the dashed line would cut through the score, that stands on the line instead.
fn score_y(tower_y: F64, line_y: F64) -> F64 {
  (if tower_y - score_room < line_y < tower_y { line_y } else { tower_y }) - score_gap
}

view Tower(entry: Entry, formula: Formula, top_score: Int, line_y: F64) {
  score = entry.score(formula)
  height = height_of(score, top_score)

  if entry.song.is_ours {
    // Each layer is drawn from the floor, in front of the taller ones.
    for layer in layers(entry, formula).reversed() key layer.name {
      reach = height_of(layer.reach, top_score)
      <rect class="layer channel-{layer.name}" width="20" y={floor - reach} height={reach}/>
    }
  } else {
    <rect class="rival" width="20" y={floor - height} height={height}/>
  }

  // Three digits are squeezed to fit over their own tower.
  <text
    class="points"
    class.ours={entry.song.is_ours}
    x="10"
    y={score_y(floor - height, line_y)}
    textLength={if score >= 100 { some(18) } else { none }}
    lengthAdjust="spacingAndGlyphs"
  >
    "{score}"
  </text>
  <Sleeve song={entry.song} size={20} y={147}/>
}

// `reach` is the score so far, counting the layers below.
data Layer { name: Text, reach: Int }

fn layers(entry: Entry, formula: Formula) -> List<Layer> {
  var reach = formula.lingering(formula.score(entry.earlier))
  var stacked: List<Layer> = [Layer { name: "lingering", reach }]
  for channel in Channel.all {
    reach += formula.points(channel, entry.figures)
    stacked.push(Layer { name: channel.name, reach })
  }

  stacked
}
