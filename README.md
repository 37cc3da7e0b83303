# Cracking the Weekly Chart

A deduction game. You run a tiny record label, and an invented music chart ranks songs by a secret formula. It publishes positions, and never scores.

1. **Experiment.** For up to eight weeks, spend £120 on radio plays, shop sales and concerts for your first single. The desk shows where the remaining formulas would put it, and a good plan is one that they disagree about.
2. **Deduce.** The notebook starts with 6,912 formulas, and each chart drops some. Pencil in the weights, the caps and the lingering. If your guess is out, the notebook names two songs that it would swap, and shows the sums. File a formula when you're sure, or gamble early for a larger budget.
3. **Cash in.** Plan five weeks for a second single with your formula: top 5, 4, 3, 2 and then No. 1. The real chart judges it. Platinum takes the exact formula and the lowest price.

There are 999 numbered puzzles, and a number gives everyone the same one. The game is saved in the browser.

    stet run --watch    # serves it at http://127.0.0.1:8080
    stet test           # needs Node 22.15 or later, and Chromium
    stet prove
    stet release        # writes the site to site/dist

It's written in Stet, whose pages are experimental. It has been tried only in Chromium.

## The rules

    score = a weight × plays, up to a cap
          + a weight × sales, up to a cap
          + a weight × concerts, up to a cap
          + ¼, ½ or ¾ of last week's score, rounded down

- Scores are whole numbers, every song uses the same formula, and ties go to the older release.
- The notebook drops a formula only when it would misorder two songs on a published chart, and it can name them.

The brief left the rest open, and these are the choices made here.

- The weights are at least 1 and add up to 10, so that no formula is a multiple of another. Each cap is 4, 6, 8 or none.
- The secret always caps something. The notebook still keeps the formulas that cap nothing until a chart rules them out, since that's its only ground for dropping one.
- You see every song's figures and position, including what the rivals have booked for next week.
- The second single's budget is the price of the cheapest climb, plus £20, plus £10 for each week of testing that you didn't use.
- A puzzle isn't sure to come down to one formula in eight weeks, and then you file your best guess.
- The desk offers to find a better plan only when several formulas are left and all agree about yours. If you never move a fader, and take that offer whenever it's made, 868 of the 999 puzzles (87%) come down to one formula.

## What's proved

These hold for every input. They're about the code in site/src/rules, and not about what's drawn.

- One week's score is the sum above, a whole number from 0 to 480. Doing more, or having scored more last week, never lowers it.
- Ranking loses and repeats no song, and never puts one above a higher score, or above an older release with the same score.
- All of the first single's charts are in the order of the one secret formula.
- The notebook holds a formula if, and only if, that formula misorders no two songs on a published chart. So it never drops the secret, and if one formula is left, that's the secret.
- For every formula that's dropped, the notebook names two songs, with the week and the positions that they really had, which that formula would put the other way round.
- A formula can be filed if, and only if, it's still in the notebook.
- Moving a fader never takes a week over its budget. A climb can be released if, and only if, it's within its own.
- The forecast for a week counts, for each position, the formulas that would put the single there.

One rule is checked on every call: the second single's budget covers a campaign that keeps all five promises. The search for that campaign tests its own answer, and panics if it has none. A test runs it on all 999 puzzles.

## What's only tested

- Adding up a song's score over several weeks, and gathering each week's figures. The claims about order rely on both.
- That no formula is listed twice, which the notebook's counts depend on.
- That the position which is forecast by counting rivals is the one that ranking gives, and that the dashed line is just the score that's needed.
- That no climb is cheaper than the one that's found. It's compared with a brute-force search on 40 puzzles.
- Dealing puzzles, suggesting a plan, judging a half-filled guess, and the awards.
- The page: its tables, counts, sums and drawings are read back and compared with worked answers. Other tests cover reloads, two tabs, double clicks, a damaged save, a phone's width and random clicking.

The secret isn't hidden from someone who reads the code, since it's dealt in the browser.

## The code

| Where | What |
|-|-|
| site/src/rules | Plain types and functions, with their claims. Start at formula, chart, notebook and trial. |
| site/src/game.stet | The saved game, and the moves that change it |
| site/src/views | One file for each part of the page, with its styles and tests beside it |

The page uses Stet's look, data table, tabs, dialogs, tooltips and icons. It leaves out toasts, since each message belongs beside the thing that it's about and shouldn't fade. The faders are the browser's own sliders, since they have one thumb.
