// Where the remaining formulas would put the single, if this week's plan were published.
import ../game
import ../rules/forecast { advice_on, forecast, most_telling_plan }

pub view Outlook() {
  live candidates = game.trial.notebook.candidates
  live tally = forecast(@candidates, game.single, game.rivals)
  live most = @tally.max() else 0
  var is_stuck = false

  fn suggest() {
    if most_telling_plan(@candidates, game.single, game.rivals) is some(plan) {
      game.use_plan(plan)
    } else {
      @is_stuck = true
    }
  }

  <div class="outlook" tabindex="-1">
    <h3>"Where would it chart?"</h3>
    <Votes tally={@tally} most={@most}/>
    <p class="advice">
      match advice_on(@tally) {
        :one_left => "One formula is left, so there's nothing more to learn. File it from the notebook."
        :good_test => "The formulas disagree, which makes a good test. At most {@most.with_commas()} will be left."
        :weak_test => "Most of the formulas agree, so this is a weak test. Try other amounts."
        :all_agree if @is_stuck => "No plan splits them this week, but the rivals' order might."
        :all_agree => {
          "They all agree, so your own position will teach you nothing. "
          <button class="link" on.click={suggest()}>"Find a better test"</button>
        }
      }
    </p>
  </div>
}

const width = 256
const floor = 76
const tallest = 60

view Votes(tally: List<Int>, most: Int) {
  live step = width / tally.size
  live spoken = List.filled_by(tally.size, at => "{tally[at]} say number {at + 1}").join(", ")

  <svg viewBox="0 0 {width} 94" role="img" aria-label="Of the formulas that are left, {@spoken}">
    for at, votes in tally key at {
      // Even one vote in thousands gets a bar that can be seen.
      height = (votes * tallest).ceil_div(max(most, 1))
      middle = at * @step + @step / 2
      <rect class="bar" x={at * @step + 3} y={floor - height} width={@step - 6} height={height}/>
      <text class="votes" class.none={votes == 0} x={middle} y={floor - height - 4}>
        {votes.with_commas()}
      </text>
      <text x={middle} y="90">"#{at + 1}"</text>
    }
    <line x2={width} y1={floor} y2={floor}/>
  </svg>
}
