// The second stage, where the player plans the second single's climb and releases it.
import widgets/tabs
import ../game
import ../presses
import ../rules/campaign { cost, expected_charts, keeps_promise }
import ../rules/chart { Chart }
import ../rules/climb { Climb, cushion }
import ../rules/figures { Channel, pounds }
import ../rules/formula { Formula }
import ../rules/odds { Odds }
import ../rules/puzzle { autumn_weeks }
import ./charts { Charts }
import ./formula_text { FormulaText }
import ./notebook { NotebookPanel }
import ./objection { Evidence }
import ./promises { odds_text }
import ./releasing { ReleaseTheRest }
import ./scored_charts { ScoredCharts }
import ./single { Single }
import ./week_card { WeekCard }
import ./week_out { WeekOut }

table Sheet | label: Str {
  plan      | "The plan"
  notebook  | "Notebook and charts"
}

pub view Planner(climb: Climb) {
  var sheet = Sheet.plan
  live formula = game.formula_in_use else panic("a formula has been filed")
  live odds = Odds(climb.season, game.notebook.candidates)
  live charts = expected_charts(game.notebook.second_charts, climb.season, game.campaign, @formula)
  live are_kept =
    List.filled_by(autumn_weeks, at => keeps_promise(@charts[at], climb.season.single, at + 1))

  // The button that was pressed goes with its sheet, so the focus needs a new place.
  fn turn_to(chosen: Sheet) {
    @sheet = chosen
    Window.focus("sheets")
  }

  <main class="briefed">
    <Briefing climb={climb} formula={@formula} odds={@odds} are_kept={@are_kept}/>
    <div id="sheets" class="pages" tabindex="-1">
      <tabs.Tabs
        id="pages"
        aria-label="The climb"
        items={Sheet.all}
        selected={@sheet}
        on.select={@sheet = value}
      >
        view label(it) { {it.label} }
      </tabs.Tabs>
      <tabs.Panel id="pages" class="sheet sheet-{@sheet.name}">
        match @sheet {
          :plan => <PlanSheet
            climb={climb}
            formula={@formula}
            odds={@odds}
            charts={@charts}
            on.rethink={turn_to(:notebook)}
          />
          :notebook => {
            <NotebookPanel on.switch={turn_to(:plan)}/>
            <Charts/>
          }
        }
      </tabs.Panel>
    </div>
  </main>
}

view PlanSheet(climb: Climb, formula: Formula, odds: Odds, charts: List<Chart>, on.rethink) {
  live top_score =
    charts[game.weeks_out..].map(chart => chart.entries[0].score(formula)).max() else 0

  <div class="weeks" on.mousedown={presses.stop_selecting_by_clicks(event)}>
    for at, chart in charts[..game.weeks_out] key at {
      <WeekOut single={climb.season.single} week={at + 1} chart={chart}/>
    }
    <DroppedFormula formula={formula} on.rethink={on.rethink()}/>
    for at, chart in charts if at >= game.weeks_out key at {
      <WeekCard
        climb={climb}
        formula={formula}
        odds={odds}
        week={at + 1}
        chart={chart}
        top_score={@top_score + 1}
      />
    }
    <p class="key">
      "Your tower stacks points from "
      <b class="channel-lingering">"last week"</b>
      for channel in Channel.all {
        if channel == :concerts { " and " } else { ", " }
        <b class="channel-{channel.name}">{channel.noun}</b>
      }
      ". Reach the dashed line to keep that week's promise."
    </p>
    <p class="running-total" class.over={game.is_over_budget} aria-hidden="true">
      "{pounds(cost(game.campaign))} of {pounds(climb.budget)}"
    </p>
  </div>
  <ScoredCharts
    key={game.weeks_out}
    charts={charts}
    weeks_out={game.weeks_out}
    formula={formula}
    title="Your forecast"
    note="The rivals' bookings are certain. The scores are only as good as your formula."
  />
}

view DroppedFormula(formula: Formula, on.rethink) {
  live found = game.notebook.objection_to(formula)

  if @found is some(objection) {
    <div class="dropped-formula edged-note" role="alert">
      <p>
        <b class="danger">"Your formula is out. "</b>
        "In the {objection.single.name} single's week {objection.week} it would swap these two. "
        "The forecasts still use it, until you "
        <button class="link" on.click={on.rethink()}>"choose another"</button>
        "."
      </p>
      <Evidence objection={objection} formula={formula}/>
    </div>
  }
}

// `are_kept` says of each week's promise whether it was kept, or else is forecast to be.
view Briefing(climb: Climb, formula: Formula, odds: Odds, are_kept: List<Bool>) {
  live kept = are_kept.count(is_kept => is_kept)
  live keeping_all = odds.keeping(game.campaign, game.weeks_out + 1, autumn_weeks)

  <section class="panel briefing dark" aria-labelledby="stage-title">
    <header><h2 id="stage-title" tabindex="-1">"The climb"</h2></header>
    <Single song={climb.season.single} caption="Your second single"/>
    <p>
      "You've promised the band a countdown: top 5, 4, 3, 2, and then No. 1. "
      "Book all five weeks from one pot. Each can be rebooked until it's out."
    </p>
    <div class="filed">
      <h3>
        if formula == climb.filed {
          "Every forecast uses your formula"
        } else {
          "Every forecast now uses"
        }
      </h3>
      <FormulaText formula={formula}/>
      if not game.notebook.candidates.has(formula) { <span class="badge danger">"Ruled out"</span> }
    </div>
    <Budget climb={climb} has_switched={formula != climb.filed}/>
    <div class="prospects">
      <p class="forecast" role="status">"You expect to keep {@kept} of {autumn_weeks} promises."</p>
      <p>
        <b class="overall-odds">{odds_text(@keeping_all)}</b>
        " formulas in the notebook would keep every coming promise."
      </p>
    </div>
    <ReleaseTheRest are_kept={are_kept[game.weeks_out..]}/>
  </section>
}

view Budget(climb: Climb, has_switched: Bool) {
  live spent = cost(game.campaign)

  <div class="budget" class.over={game.is_over_budget}>
    <p>
      <b class="spent">"{pounds(@spent)} of {pounds(climb.budget)}"</b>
      if game.is_over_budget { <span>"{pounds(@spent - climb.budget)} over"</span> }
    </p>
    <div class="meter filled-bar" style.--filled="{min(@spent * 100 / climb.budget, 100)}%"></div>
    <small class="terms">
      if has_switched { "By the formula that you filed " } else { "By your formula " }
      "it can be done for {pounds(climb.least_cost())}. You have {pounds(cushion)} "
      "on top, and {pounds(climb.weeks_saved)} for the weeks that you saved. Platinum takes "
      "filing the exact formula, and the lowest price."
    </small>
  </div>
}
