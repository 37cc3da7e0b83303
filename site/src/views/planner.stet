// The second stage, where the player plans the second single's climb with the filed formula.
import widgets/dialog
import ../game
import ../rules/campaign { charts_for, cost, promises_kept }
import ../rules/climb { Climb, cushion }
import ../rules/figures { Channel, pounds }
import ../rules/puzzle { autumn_weeks }
import ./desk { Single }
import ./formula_text { FormulaText }
import ./scored_charts { ScoredCharts }
import ./week_card { WeekCard }

pub view Planner(climb: Climb) {
  live charts = charts_for(climb.season, game.campaign, climb.filed)
  live top_score = @charts.map(chart => chart.entries[0].score(climb.filed)).max() else 0

  <main class="briefed">
    <Briefing climb={climb}/>
    <div class="weeks">
      for at, chart in @charts key at {
        <WeekCard climb={climb} week={at + 1} chart={chart} top_score={@top_score + 1}/>
      }
      <p class="key">
        "Your tower stacks points from "
        <b class="channel-lingering">"last week"</b>
        for channel in Channel.all {
          if channel == :concerts { " and " } else { ", " }
          <b class="channel-{channel.name}">{channel.noun}</b>
        }
        ". Reach the dashed line to keep that week's promise."
      </p>
      <p class="running-total" class.over={cost(game.campaign) > climb.budget} aria-hidden="true">
        "{pounds(cost(game.campaign))} of {pounds(climb.budget)}"
      </p>
    </div>
    <ScoredCharts
      charts={@charts}
      formula={climb.filed}
      title="Your forecast"
      note="The rivals' bookings are certain. The scores are only as good as your formula."
    />
  </main>
}

view Briefing(climb: Climb) {
  live kept = promises_kept(climb.season, game.campaign, climb.filed)
  live is_over_budget = cost(game.campaign) > climb.budget

  <section class="panel briefing dark" aria-labelledby="stage-title">
    <header><h2 id="stage-title" tabindex="-1">"The climb"</h2></header>
    <Single song={climb.season.single} caption="Your second single"/>
    <p>
      "You've promised the band a countdown: top 5, 4, 3, 2, and then No. 1. "
      "Book all five weeks now, from one pot."
    </p>
    <div class="filed">
      <h3>"Every forecast uses your formula"</h3>
      <FormulaText formula={climb.filed}/>
    </div>
    <Budget climb={climb}/>
    <p class="forecast" role="status">"You expect to keep {@kept} of {autumn_weeks} promises."</p>
    <button class="primary big" disabled={@is_over_budget} on.click={release(@kept)}>
      "Release the single"
    </button>
  </section>
}

action release(promises_expected: Int) {
  skip if running

  // Another tab may play on while the player is being asked.
  seen = game.shown
  if promises_expected < autumn_weeks {
    detail = "By your own formula, this plan breaks a promise. A single only comes out once."
    if not await dialog.confirm("Release it anyway?", detail, accept: "Release it") { return }
  }

  game.release(seen)
  Window.focus("stage-title")
}

view Budget(climb: Climb) {
  live spent = cost(game.campaign)

  <div class="budget" class.over={@spent > climb.budget}>
    <p>
      <b class="spent">"{pounds(@spent)} of {pounds(climb.budget)}"</b>
      if @spent > climb.budget { <span>"{pounds(@spent - climb.budget)} over"</span> }
    </p>
    <div class="meter" style.--filled="{min(@spent * 100 / climb.budget, 100)}%"></div>
    <small class="terms">
      "By your formula it can be done for {pounds(climb.least_cost())}. You have {pounds(cushion)} "
      "on top, and {pounds(climb.weeks_saved)} for the weeks that you saved. Platinum takes the "
      "exact formula and the lowest price."
    </small>
  </div>
}
