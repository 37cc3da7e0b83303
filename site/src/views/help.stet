// The premise, and the rules in full.
import widgets/dialog
import ../rules/figures { max_amount, pounds }
import ../rules/formula { total_weight }
import ../rules/plan { weekly_budget }
import ../rules/puzzle { spring_weeks }

pub view Premise() {
  <div class="premise">
    <p class="lead">
      "You run a tiny record label. The chart ranks songs by a secret formula, and positions are "
      "all that it ever tells you."
    </p>
    <ol>
      <li>
        <b>"Experiment. "</b>
        "Spend the week's {pounds(weekly_budget)} at the desk, and publish the chart."
      </li>
      <li>
        <b>"Deduce. "</b>
        "The notebook drops each formula that would misorder two songs. File the one you believe."
      </li>
      <li><b>"Cash in. "</b>"Use it to take a second single to No. 1, a week at a time."</li>
    </ol>
  </div>
}

pub view Help(on.close) {
  <dialog.Dialog class="help" aria-labelledby="help-title" on.close={on.close()}>
    <h2 id="help-title" tabindex="-1" autofocus>"How to play"</h2>
    <Premise/>
    <h3>"What's known about the formula"</h3>
    <ul>
      <li>"Plays, sales and concerts each have a weight. The three add up to {total_weight}."</li>
      <li>"At least one is capped, at 4, 6 or 8 a week. Anything over its cap earns nothing."</li>
      <li>"A song keeps ¼, ½ or ¾ of last week's score, rounded down to a whole number."</li>
      <li>"Every song is scored the same way, and ties go to the older release."</li>
    </ul>
    <h3>"The climb"</h3>
    <ul>
      <li>
        "Book five weeks from one pot, and release them one at a time or all at once. A week that's "
        "out is final, but you can rebook the rest."
      </li>
      <li>
        "Each real chart drops more formulas. The odds count how many of those left would keep a "
        "promise."
      </li>
      <li>
        "To change your mind, pencil in another formula that's still in the notebook, and plan with "
        "it. The one that you filed still sets the budget, and platinum needs it to be the secret."
      </li>
    </ul>
    <h3>"Undo"</h3>
    <ul>
      <li>
        "Undo, at the foot of the window, takes back your latest change to the bookings or the pencil "
        "marks. Press it again for the one before. There's no redo."
      </li>
      <li>"It doesn't take back publishing, filing, switching formula or a week that's out."</li>
      <li>"It forgets your changes if you reload, start a puzzle or play on in another tab."</li>
    </ul>
    <h3>"Tips"</h3>
    <ul>
      <li>
        "A good week is one that you can't predict. Move the faders until the green bars spread."
      </li>
      <li>"Once 12 formulas or fewer are left, the notebook lists them for you to pick from."</li>
      <li>"To find a cap, go past it. You can book up to {max_amount} of one thing."</li>
      <li>
        "You have {spring_weeks} weeks. Each one that you don't need adds {pounds(1)} to the second "
        "single's pot, but money that's left in a week isn't kept."
      </li>
    </ul>
    <button class="primary" on.click={on.close()}>"Got it"</button>
  </dialog.Dialog>
}
