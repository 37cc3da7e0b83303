// The last stage: how the second single really did, and what the secret was.
import ../game
import ../rules/campaign { cost, keeps_promise, position_after }
import ../rules/chart { Chart }
import ../rules/climb { Award, Outcome }
import ../rules/figures { pounds }
import ../rules/notebook { first_objection }
import ../rules/puzzle { autumn_weeks }
import ./disc { Disc }
import ./formula_text { FormulaText, figures_text }
import ./objection { Evidence }
import ./promises { promise_text }
import ./scored_charts { ScoredCharts }

pub view Results(outcome: Outcome) {
  live charts = outcome.charts()

  <main class="briefed">
    <Prize outcome={outcome}/>
    <ol class="countdown">
      for at, chart in @charts key at {
        <WeekResult outcome={outcome} week={at + 1} chart={chart}/>
      }
    </ol>
    <Reveal outcome={outcome} charts={@charts}/>
    <ScoredCharts
      charts={@charts}
      weeks_out={autumn_weeks}
      formula={outcome.secret}
      title="The real charts"
      note="These are the scores that nobody was meant to see."
    />
  </main>
}

table headline(award: Award) -> Str {
  :platinum    => "Platinum!"
  :gold        => "A gold disc"
  :silver      => "A silver disc"
  :bargain_bin => "The bargain bin"
}

table remark(award: Award) -> Str {
  :platinum    => "The right formula, every promise kept, and not a penny wasted."
  :gold        => "Every promise kept. Platinum takes filing the exact formula, and the lowest price too."
  :silver      => "It was nearly a countdown. Gold takes all five promises."
  :bargain_bin => "The band isn't returning your calls. Silver takes three promises."
}

view Prize(outcome: Outcome) {
  <section class="panel prize dark" aria-labelledby="stage-title">
    <Disc award={outcome.award()}/>
    <h2 id="stage-title" tabindex="-1">{headline(outcome.award())}</h2>
    <p>{remark(outcome.award())}</p>
    <dl>
      <dt>"Weeks of testing"</dt><dd>"{game.trial.spent.size}"</dd>
      <dt>"Promises kept"</dt><dd>"{outcome.promises_kept()} of {autumn_weeks}"</dd>
      <dt>"Spent on the climb"</dt><dd>{pounds(cost(outcome.campaign))}</dd>
      <dt>"Lowest price"</dt><dd>{pounds(cost(outcome.cheapest))}</dd>
    </dl>
    <button class="primary big" on.click={play_on()}>"Play puzzle {game.next_number}"</button>
  </section>
}

fn play_on() {
  game.start(game.next_number)
  Window.focus("stage-title")
}

view WeekResult(outcome: Outcome, week: Int, chart: Chart) {
  live real = position_after(outcome.season, outcome.campaign[..week], outcome.secret)
  live expected = position_after(outcome.season, outcome.campaign[..week], game.formula_for(week))
  live is_kept = keeps_promise(chart, outcome.season.single, week)

  <li class="panel" class.kept={@is_kept} style.--week={week}>
    <h3>"Week {week}"</h3>
    <b class="reached">"#{@real}"</b>
    <p class="promise">"{if @is_kept { "✓" } else { "✗" }} {promise_text(week)}"</p>
    <small class="surprise">
      if @expected == @real { "As forecast" } else { "Forecast #{@expected}" }
    </small>
  </li>
}

view Reveal(outcome: Outcome, charts: List<Chart>) {
  <section class="panel reveal" aria-labelledby="reveal-title">
    <header>
      <h2 id="reveal-title">
        if outcome.is_cracked() { "You cracked it" } else { "Not quite the formula" }
      </h2>
    </header>
    <dl>
      <dt>"The secret"</dt>
      <dd class="secret"><FormulaText formula={outcome.secret}/></dd>
      if not outcome.is_cracked() {
        <dt>"You filed"</dt>
        <dd class="yours"><FormulaText formula={outcome.filed}/></dd>
      }
      <dt>"A cheapest climb"</dt>
      <dd class="cheapest">{outcome.cheapest.map(figures_text).join(" › ")}</dd>
    </dl>
    if first_objection(:second, charts, outcome.filed) is some(objection) {
      <div class="slip edged-note">
        <p>
          "The second single's week {objection.week} gave it away. "
          "The formula that you filed would have swapped these two:"
        </p>
        <Evidence objection={objection} formula={outcome.filed}/>
      </div>
    } else if not outcome.is_cracked() {
      <p>"No chart ever showed the difference."</p>
    }
  </section>
}
