# Cracking the Weekly Chart

A deduction game. You run a tiny record label, and an invented music chart ranks songs by a secret formula. It publishes positions, and never scores.

1. **Experiment.** For up to eight weeks, spend £120 on radio plays, shop sales and concerts for your first single. The desk shows where the remaining formulas would put it, and a good plan is one that they disagree about.
2. **Deduce.** The notebook starts with 6,912 formulas, and each chart drops some. Pencil in the weights, the caps and the lingering. If your guess is out, the notebook names two songs that it would swap, and shows the sums. File a formula when you're sure, or gamble early for a larger budget.
3. **Cash in.** Plan five weeks for a second single: top 5, 4, 3, 2 and then No. 1. Release it a week at a time, or all at once. Each real chart drops more formulas, so you can watch the odds, rebook the weeks to come, and plan with another formula. Platinum takes filing the exact formula, and the lowest price.

Undo takes back your changes to the bookings and the pencil marks, one at a time.

There are 999 numbered puzzles, and a number gives everyone the same one. The game is saved in the browser.

    stet run --watch    # serves it at http://127.0.0.1:8080
    stet test           # needs Node 22.15 or later, and Chromium
    stet test --scripts # also runs test/, which drives the built site in Chromium
    stet prove
    stet release        # writes the site to site/dist

It's written in Stet, whose pages are experimental. It has been tried only in Chromium.

## The rules

    score = a weight × plays, up to a cap
          + a weight × sales, up to a cap
          + a weight × concerts, up to a cap
          + ¼, ½ or ¾ of last week's score, rounded down

- Scores are whole numbers, every song uses the same formula, and ties go to the older release.
- The notebook drops a formula if, and only if, it would misorder two songs on a published chart of either single, and it can name them.
- Once a week is out, its bookings and its chart never change until you start a puzzle, and the results show that same chart.
- Until the second single's week 5 is out, published positions are all that you learn of the secret. Then the results show everything, including the real lowest price.

The brief left the rest open, and these are the choices made here.

- The weights are at least 1 and add up to 10, so that no formula is a multiple of another. Each cap is 4, 6, 8 or none.
- The secret always caps something. The notebook still keeps the formulas that cap nothing until a chart rules them out, since that's its only ground for dropping one.
- You see every song's figures and position, including what the rivals have booked for next week.
- When 12 formulas or fewer are left, the notebook lists them. Picking one only pencils it in.
- Publishing a week, filing and releasing are final, in every tab, until you start a puzzle afresh.
- A move counts only in the game that you were looking at. If another tab has changed anything that this one hasn't shown, or while you were being asked about filing or releasing, your move isn't made, and you see the game as it now is. Releasing a week, switching formula and Undo are moves too. The page says why, until your next move that counts or a reload. A tab that only follows another says nothing.
- One game is saved at a time. Starting a puzzle replaces it, with a warning if you've made any move and the second single's week 5 isn't out. Undo can't bring that game back, so the warning takes the focus, and Enter does nothing there. Tab goes on to the number.
- A save that can't be read opens as a fresh puzzle 1, and the page says so until your first move. Its text is then kept under `weekly-chart.unread`.
- In a contrast theme (forced colors), the faders, the bars and the chosen caps and lingering take the theme's colors. A choice that's ruled out is struck through, and has no box unless it's chosen.
- No two songs share a release day, so every tie has a winner.
- What a number deals must never change, since a save holds only the number and the moves.
- The second single's budget is the price of the cheapest climb by the formula that you filed, plus £20, plus £10 for each week of testing that you didn't use. If that formula is wrong, the budget may be too small for the real chart.
- A finished game stays finished, with the same award. Earlier versions set the budget from the real lowest price, so a release that they saved counts just if it was within that budget. A climb that they left unreleased keeps its bookings, has no week out, and gets today's budget.
- A puzzle isn't sure to come down to one formula in eight weeks, and then you file your best guess.
- The desk offers to find a better plan only when several formulas are left and all agree about yours. If you never move a fader, and take that offer whenever it's made, 868 of the 999 puzzles (87%) come down to one formula.

Presses:

- Scrolling never changes a booking, or what Undo would take back. A finger on a fader books once it has gone 16 pixels, more sideways than up or down, or else when it lifts where it landed. One that lands on a gliding page only stops it, unless it then drags sideways.
- The second half of a double press does nothing to what the first uncovered. For half a second after a press on a button, or outside a dialog, one within 48 pixels of it moves no fader, takes no focus and selects nothing. A fader can be grabbed again at once.
- Two presses within half a second publish or release one week, wherever they land and by whatever means. Any press that was made before the page had put a week out, or up to half a second after, puts out no other. Publish also rests for 0.8 seconds, while the chart counts down. The same half second follows a filing or a release that was dropped because of another tab.
- Presses are timed by when the device says that they were made, so there's no limit to how late the page can be. The limits are these: a device that's too busy to time a touch correctly can still spend two weeks, each tab times only its own presses, and the answer to a question always counts.

During the climb:

- The weeks come out in order, and none can while the five weeks' total is over the budget. "Release the single" releases all that are left, as if in turn.
- Releasing asks first if your forecast breaks the promise of a week that it would release. A promise that's already broken isn't asked about.
- A week that's out shows its real order and no scores, not even your own formula's. "You expect to keep 4 of 5 promises" counts those weeks as they really went.
- The odds count the notebook's formulas that would keep a coming week's promise with the bookings as they stand, and those that would keep every coming promise.
- Forecasts start from the filed formula. You can switch to any other that's penciled in and still in the notebook, and back again on the same terms. If a chart drops the one in use, the planner says so, and goes on using it until you switch.
- The filed formula alone sets the price and the budget, and is the one that platinum judges.
- Pointing at a tower names its song. The browser's tab has the game's name, here and on every other screen.
- A double click on the plan's cards selects no text, though a drag does.
- The results compare each week with the forecast that you had when you released it.

Undo:

- The one button stays at the foot of the window. It takes back the latest change, and each further press the one before. There's no limit, and no redo.
- A change is a fader's move, taking the desk's better test, a pencil mark, a pick from the list, or Erase. One that leaves everything as it was doesn't count.
- Moves of one fader are one change, until you make any other move. Looking at a chart, the notebook or the help isn't a move.
- Undoing a change puts back exactly what it altered, including the faders that it pulled down, and touches nothing else. It never takes the desk's week over £120. It can take the climb over its budget, as a fader can.
- Publishing, filing, switching formula and releasing aren't changes. Undo leaves them as they are, and reaches the changes from before them. So after publishing it moves the desk's faders for the coming week, and after filing it rubs out marks but leaves the filed formula.
- A week that's out is final, so Undo passes over the changes to its bookings. It also passes over the desk's once that has closed, by filing or after week 8. The results have no Undo.
- The page names what went back, until your next move or another tab's.
- Each tab has its own changes, and forgets them at a reload, when you start a puzzle, and when another tab changes the game.

## What's proved

These hold for every input, in calls that don't panic. They're about the code in site/src/rules. The page's part is only tested: turning a press into the move that you meant, handing the rules the right charts and formula, saving the game, and drawing the answers.

**Scores and charts**

- A song's score is the sum above, taken week by week from nothing, whoever's song it is. It's a whole number from 0 to 480. Doing more, or having scored more last week, never lowers a week's score.
- A week's chart has each song that's out, once, with its own figures since its debut. It never puts one above a higher score, or above an older release with the same score.
- The real charts of both singles are in the order of the puzzle's one secret, whatever formula was filed.
- Forecasts and promises use the same position that the week's chart would show by that formula. The desk's forecast counts, for each position, the formulas that would put the single there.
- The planner's five charts are the real ones for the weeks that are out, and the given formula's for the rest.
- A promise is kept if, and only if, the single reaches the score that the dashed line is drawn from. The odds count just the formulas that would keep the promises in question.

**The notebook and the secret**

- The notebook holds a formula if, and only if, that formula misorders no two songs on a published chart of either single. So it never drops the secret, a dropped formula never comes back, and if one formula is left, that's the secret.
- For every formula that's dropped, the notebook names two songs, with the single, the week and the positions that they really had, which that formula would put the other way round.
- A guess, even with blanks, is ruled out if, and only if, every way to finish it has been dropped.
- The notebook's list has all its formulas if there are 12 or fewer, and otherwise none.
- Until the results, only positions tell you about the secret. If any other formula that's still in the notebook had been the secret, with the same rivals and moves, you'd have the same charts, notebook, price and budget.
- There's no climb without a filed formula, and no results until the last week is released.

**Moves and awards**

- No move, not even starting a puzzle, changes a saved game that differs from the one that the player was shown.
- Only publishing adds a week to the first single, only filing records a filed formula, and only releasing the second single's last week ends the game, even in an old save. Releasing one of weeks 1 to 4 puts out just that week.
- Apart from starting a puzzle, no move changes a published week. Once a formula is filed, none replaces it or adds a week to the first single. Once a week of the second is out, none changes its bookings or its chart, and the results have that same chart. Once week 5 is out, none changes the results. This is about the saved game, so it holds whichever tab makes the move.
- Until you've filed, the formula that's penciled in can be filed if, and only if, it's still in the notebook. During the climb, the next week, or all that are left, can be released if, and only if, the five weeks' total is within the budget. A week that isn't out can be rebooked.
- During the climb, the player can switch to the penciled formula if, and only if, it's still in the notebook. That changes the formula for the coming weeks, and nothing else. No pencil mark, booking or release changes which formula forecasts a week.
- Moving a fader on the desk never takes the week over its budget. The climb's budget is the lowest price that was found for the filed formula, plus £20, plus £10 for each week of testing that you didn't use.
- A release that an earlier version saved gives results if, and only if, it was within that version's budget.
- The award follows from the positions on the five real charts. Silver takes three promises and gold all five. Platinum also takes filing the secret, at no more than the lowest price that was found for it.

**Undo**

These are proved one step at a time. That Undo puts back the right amounts and marks after several presses, or after other moves, is only tested.

- Undo remembers a change if, and only if, it altered the game. Undoing it straight away gives exactly the game from before it, and the earlier changes are still remembered.
- When a fader's moves are joined into one change, Undo goes back to before the first of them. If they leave the game as it began, the change is forgotten. Deciding which moves to join is only tested.
- Whatever has been done since, undoing a change touches only the desk, or only the marks, or only that one fader of a week that isn't out. It leaves the desk's week within £120. Undo is a move, so it can't take back anything that's final.
- Publishing, filing, switching and releasing leave the desk, the marks and the climb's bookings as they are. They make Undo forget only the changes to a week that's out, or to a desk that has closed. Starting a puzzle makes it forget them all.

## What's checked in other ways

- **By the compiler.** package.stet lets only rules/replay deal a puzzle, lets only rules/progress ask for the results, and stops a view from trying out moves on a copy of the game. game.stet itself could still try them out.
- **On every call.** The second single's budget covers a campaign that keeps all five promises by the filed formula, and so on the real chart if you filed the secret. The search for that campaign tests its own answer, and panics if it has none.
- **On every deal.** No two songs of a season share a release day. The proofs about positions and the secret rely on that.

Tests run those last two on all 999 puzzles, and the search on a sample of wrong formulas too.

## What's only tested

- What each number deals. The first puzzle is written out in a test, and one hash pins all 999. That includes each rival's debut week and figures. The browser's deal is compared on a few.
- The tables' numbers, such as the caps of 4, 6 and 8 and the weekly £120, and the adding up of a campaign's price, which the claims share with the code.
- That no formula is listed twice, which the notebook's counts depend on.
- That no climb is cheaper than the one that's found. It's compared with a brute-force search for all 999 secrets, and for a sample of other formulas.
- That releasing the rest at once ends just as releasing them in turn does. Generated climbs are played both ways, and compared with a plain model.
- Which moves count as one fader's, and whole runs of changes, final moves and Undo. Generated ones are compared with a plain model.
- That game.stet tells the history of each move, and forgets it at a reload or another tab's change. Also the words for what went back, and that Undo is in reach on a phone.
- The desk's advice and suggestions. The 87% comes from a test that plays every puzzle by the desk's own functions, without the page.
- That game.stet hands the rules the real number and moves, asks only for the charts of weeks that are out, and makes each move on the newest save. The proofs about the secret and about final moves rely on that. Tests cover a second tab that plays on while a question is open, and every control in a tab that has missed a save.
- The messages about an unreadable save and a dropped move: when they come and go, and that they're in view on a phone and above the chooser. They're marked as alerts, but no real screen reader has been tried.
- That the planner hands the rules the formula in use and the notebook's formulas, and when a release asks first.
- That scrolling changes no booking, while a tap and a sideways drag do. Tests swipe in eight ways, and stop a gliding page.
- That a double press does just what a single one does. Fourteen presses that publish, file, release or close a dialog are made both ways, on a phone, a tablet and a desktop, and again with a fader put under the pointer.
- That two presses within half a second put out one week, by finger, mouse or Enter. The tests stand in for a busy page by sending the second press late, marked with the time when it was made.
- That the faders, marks and bars show in a light and a dark contrast theme, going by the pixels.
- The name of the browser's tab on every screen, and that each tower has a title.
- The page: its tables, counts, sums and drawings are read back and compared with worked answers. Other tests cover reloads, double clicks, Enter pressed twice or held, old saves, a damaged one, full storage, a phone's width, the size of the drawings' labels, the dashed line keeping off the towers' scores, a double click selecting no text, the tooltips by keyboard and random clicking.

## What's checked only by hand

All of it was in Chromium, with touch, slow processors and contrast themes emulated. No real phone, pen or Windows theme has been tried.

- A double tap on Publish with the page really busy: eight tries with the processor slowed by 20 times, and eight with the page blocked for 1.7 seconds. Each published one week. Swipes were tried at that speed too.
- That the contrast themes are easy to read, and the desk's forecast in them.
- That pointing at any part of each tower reaches its title. The browser draws the tooltip itself, and that hasn't been seen.

The faders' speed was measured by hand, and has no test. With all 6,912 formulas left, a step on the climb takes about 10 ms in Chromium on a desktop, even with 3,000 changes to undo.

## Limits

- The secret isn't hidden from someone who reads the code, since it's dealt in the browser.
- A browser that's killed can lose about the last minute's moves, even published weeks, with no message.
- A browser has no lock on its storage, so if two tabs save within a few milliseconds, one move can be lost.
- When storage is full, the notice covers Undo until it's dismissed, and then doesn't come back.
- A version from before weekly releases doesn't know which weeks are out, so if one saves a climb that's under way, it goes back to having none out.
- A formula that caps nothing can be listed and filed with no warning, though it can't be the secret.
- In a tab that has missed a save, a double press's second half can open a question, but can't answer it.

## The code

| Where | What |
|-|-|
| site/src/rules | Plain types and functions, with their claims. Start at formula, chart, notebook and trial. The moves are in progress, history has the way back from each change, replay keeps the secret from the page, and odds counts the climb's chances. |
| site/src/game.stet | Keeps the game in the browser, and passes the player's moves to it |
| site/src/presses.stet | Knows when a press is a double press's second half, or lands on a scrolling page |
| site/src/views | One file for each part of the page, with its styles and tests beside it |
| test | Scripts for what a page test can't set up: contrast themes, late presses, a flick and a pen |

The page uses Stet's look, data table, tabs, dialogs, toasts, tooltips and icons. Its toasts don't fade and have no buttons, since it's the next move that ends one. The faders are the browser's own sliders, since they have one thumb. The card of a week that's out and the notebook's last formulas are plain lists, since they have no columns to sort. Undo doesn't use extra/undo, whose steps are whole copies that can't be looked at or passed over, as the changes to a week that's out have to be.
