// Where the player spends the week's budget on the first single.
import ../final_moves
import ../game
import ../rules/figures { Channel, bookings, pounds }
import ../rules/plan { weekly_budget }
import ../rules/puzzle { spring_weeks }
import ./fader { Fader }
import ./outlook { Outlook }
import ./single { Single }

pub view Desk() {
  <section class="panel desk dark" aria-labelledby="stage-title" tabindex="-1">
    <header>
      <h2 id="stage-title" tabindex="-1">"The desk"</h2>
      <p>"Week {min(game.week, spring_weeks)} of {spring_weeks}"</p>
    </header>
    <Single song={game.single.song} caption="Your first single"/>
    if game.trial.weeks_left() > 0 {
      <Bookings/>
    } else {
      <p>"The single has run its course. File your best formula from the notebook."</p>
    }
  </section>
}

view Bookings() {
  <div class="faders">
    for channel in Channel.all {
      <Fader
        channel={channel}
        label="{channel.label} this week"
        amount={game.plan.get(channel)}
        on.slide={game.book(channel, value)}
      />
    }
    <p class="spending">
      <b>"{pounds(bookings(game.plan))} of {pounds(weekly_budget)}"</b>
      <small>"Each costs {pounds(1)}."</small>
    </p>
  </div>
  <Outlook key="{game.number} {game.week}"/>
  <button class="primary big" on.click={final_moves.publish_week(event.time_stamp)}>
    "Publish week {game.week}"
  </button>
}
