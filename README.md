# Cracking the Weekly Chart

This is a game of deduction, played in a browser. You run a tiny record label, and an invented music chart ranks songs by a secret formula. The chart publishes positions and never scores. Your aim is to work out the formula, and then use it to take a single to No. 1.

## Running it

The game is written in Stet, and needs Node 22.15 or later. The tests also need Chromium.

    stet run            # serves the game at http://127.0.0.1:8080
    stet test --scripts # runs the tests, and the scripts in test/
    stet prove          # proves the claims
    stet release        # writes the site to site/dist

## Playing

1. **Experiment.** For up to eight weeks, spend £120 on radio plays, shop sales and concerts for your first single. The desk shows where the remaining formulas would put it, and a good plan is one that they disagree about.
2. **Deduce.** Each chart drops formulas from the notebook. Pencil in a guess, and if it's out, the notebook names two songs that it would swap. File a formula when you're sure, or gamble early for a larger budget.
3. **Climb.** Book five weeks for a second single, which has promised to reach the top 5, 4, 3, 2 and then No. 1. Release it a week at a time, or all at once. Three kept promises earn silver, and five earn gold. Platinum also takes filing the exact formula, and paying the lowest price.

For example, run `stet run`, and open http://127.0.0.1:8080 in a browser that has no saved game. You're in puzzle 1, and the notebook says "6,912 formulas fit".

1. Leave the faders at 4, 4, 4, and press "Publish week 1". Your single enters at No. 3, and 1,368 formulas fit.
2. Publish weeks 2, 3 and 4 in the same way. The notebook's count reads "6,912 › 1,368 › 60 › 18 › 6".
3. Those six all agree about your plan, so press "Find a better test", which books 8 sales and nothing else. Publish week 5, and 2 formulas fit.
4. Lower the sales to 6, book 4 concerts, and publish week 6. Now "1 formula fits". Pick it from the list, and press "File this formula". The climb opens at "£0 of £320".

## Rules that must always hold

- Scores are whole numbers, every song uses the same formula, and ties go to the older release.
- The notebook drops a formula if, and only if, it would misorder two songs on a published chart of either single, and it can name them.
- Until the second single's week 5 is out, published positions are all that you learn of the secret. Then the results show everything, including the real lowest price.
- Publishing, filing and releasing are final, in every tab, until you start a puzzle. A week that's out keeps its bookings and its chart, and the results show that same chart.
- A move counts only in the game that you were looking at. If another tab has changed the game unseen, or while you were being asked a question, your move is dropped and you see the game as it now is.
- There are 999 numbered puzzles. What a number deals must never change, since a save holds only the number and the moves.
- A game that an earlier version saved still opens, and a finished one keeps its award. Those versions set the budget from the real lowest price, so a release that they saved counts just if it was within that budget. A climb that they left unreleased keeps its bookings, has no week out, and gets today's budget.

## The other rules

### The formula and the notebook

    score = a weight × plays, up to a cap
          + a weight × sales, up to a cap
          + a weight × concerts, up to a cap
          + ¼, ½ or ¾ of last week's score, rounded down

- The weights are at least 1 and add up to 10. Each cap is 4, 6, 8 or none, and the secret always caps something.
- No two songs share a release day, so every tie has a winner.
- You see every song's figures and position, and what the rivals have booked for next week.
- The desk offers to find a better plan only when several formulas are left and all agree about yours.
- When 12 formulas or fewer are left, the notebook lists them. Picking one only pencils it in.
- Eight weeks may not leave just one formula, and then you file your best guess. Filing asks first if more than one is left.

### The climb

- The budget is the price of the cheapest climb by the filed formula, plus £20, plus £10 for each week of testing that you didn't use. If that formula is wrong, the budget may be too small for the real chart.
- The weeks come out in order, and none can while the five weeks' total is over the budget. "Release the single" releases all that are left, as if in turn.
- Releasing asks first if your forecast breaks the promise of a week that it would release.
- A week that's out shows its real order and no scores. The count of promises that you expect to keep takes those weeks as they really went.
- The odds count the notebook's formulas that would keep a coming week's promise with the bookings as they stand, and those that would keep every coming promise.
- Forecasts start from the filed formula, and you can switch to any that's penciled in and still in the notebook. If a chart drops the one in use, the planner says so, and uses it until you switch. A switch changes neither the price, the budget nor the formula that platinum judges.
- The results compare each week with the forecast that you had when you released it.

### Undo

- Undo stays at the foot of the window until the results. Each press takes back one more change, with no limit and no redo. The page names what went back, until your next move or another tab's.
- A change is a fader's move, the desk's better test, a pencil mark, a pick from the list or Erase, provided that it altered something. Moves of one fader are one change until you make any other move, and looking around isn't a move.
- Undo puts back exactly what a change altered, including any faders that it pulled down. It never takes the desk over £120, but it can take the climb over its budget.
- Undo leaves final moves and switches of formula as they are, and reaches the changes from before them. So after publishing, it moves the desk's faders for the coming week. It passes over changes to a week that's out, and to a desk that has closed by filing or after week 8.
- Each tab has its own changes. It forgets them at a reload, when you start a puzzle, and when another tab changes the game.

### Saving

- The browser keeps one game, and every tab follows it. A tab whose move was dropped, even an Undo or a switch, says why until its next move that counts or a reload. A tab that only follows another says nothing.
- Starting a puzzle replaces the game, with a warning if you've made any move and haven't finished. The warning takes the focus, so Enter does nothing there, and Tab goes on to the number.
- A save that can't be read opens as a fresh puzzle 1, and the page says so until your first move. Its text is then kept under `weekly-chart.unread`.

### Presses and the screen

- A double press does what a single one does. For half a second after a press on a button, or outside a dialog, another within 48 pixels moves no fader, takes no focus and selects nothing. For half a second after a week goes out or a final move is dropped, no press of any kind makes a final move, unless it answers a question. Presses are timed by when they were made, however late the page gets to them.
- Publish also rests for 0.8 seconds, while the chart counts down.
- A double click on the plan's cards selects no text, though a drag does. The faders are left alone, so one can be grabbed again at once.
- Scrolling never changes a booking, or what Undo would take back. A finger on a fader books once it has gone 16 pixels, more sideways than up or down, or when it lifts where it landed. One that lands on a gliding page only stops it, unless it then drags sideways.
- In a contrast theme, the faders, the bars and the chosen marks take the theme's colors. A choice that's ruled out is struck through, and has no box unless it's chosen.
- Pointing at a tower names its song, and the browser's tab always has the game's name.

## What's proved

These hold for every input, in calls that don't panic. They're about the code in site/src/rules, and not the page that calls it.

- **Scores.** Any song's score is the sum above, taken week by week from nothing, and is from 0 to 480. Doing more, or having scored more last week, never lowers it.
- **Charts.** A chart has each song that's out, once, with its own figures. It never puts one above a higher score, or above an older release with the same score. Both singles' real charts follow the puzzle's one secret, whatever was filed.
- **Forecasts.** The desk's counts, the planner's coming weeks and the odds agree with the charts that each formula would give, and the planner has the real charts for the weeks that are out. A promise is kept if, and only if, the single reaches the score that the dashed line is drawn from.
- **The notebook.** It holds just the formulas that fit every published chart, so it never drops the secret, and never takes a dropped formula back. For each dropped one it names two songs, with their real week and positions, that the formula would swap. A guess with blanks is ruled out just if every way to finish it is. The list has all the formulas if there are 12 or fewer, and otherwise none.
- **The secret.** If any other formula in the notebook had been the secret, the same rivals and moves would have given you the same charts, notebook, price and budget, until the results.
- **Final moves.** No move changes a saved game that differs from the one that the player was shown. Apart from starting a puzzle, only publishing adds a week to the first single, only filing records a formula, and only releasing puts out a week of the second. None of those, nor the results, can then change. There's no climb without a filed formula, and no move ends the game but releasing the last week.
- **What's allowed.** You can file once, or switch during the climb, just if the penciled formula is still in the notebook. A switch changes only the formula for the coming weeks, and no mark, booking or release does that. You can release just if the five weeks are within the budget, and can rebook any week that isn't out. The desk never goes over its budget.
- **Budgets and awards.** The budget is as given above, from the lowest price that was found. The award follows from the five real charts, the filed formula and the lowest price that was found for the secret. An earlier version's release gives results just if it was within that version's budget.
- **One step of Undo.** A change is remembered just if it altered the game, and undoing it straight away gives exactly the game from before it, or from before the first of a fader's joined moves. Whatever has been done since, undoing touches only the desk, the marks or one fader of a week that isn't out. A final move or a switch leaves those as they are, and makes Undo forget only the changes that it makes final. Starting a puzzle forgets them all.

Two more rules aren't proved, but are checked on every call, and tests run them on all 999 puzzles. One is that no two songs share a release day. The other is that the budget covers a climb that keeps every promise by the filed formula.

The compiler also enforces package.stet. Only rules/replay can deal a puzzle, only rules/progress can ask for the results, and only final_moves.stet can ask the game for a final move. A view can't try out moves on a copy of the game, though game.stet could.

## What's only tested

- What each number deals is pinned by one hash of all 999. Tests also cover the tables' numbers, the adding up of prices, and that no formula is listed twice.
- The lowest price is compared with a brute-force search, for all 999 secrets and a sample of other formulas.
- Generated climbs and runs of Undo are compared with plain models. That covers releasing in turn or all at once, which moves count as one fader's, and Undo after several presses or other moves.
- The desk's advice is tested by playing every puzzle. If you never move a fader, and take each better test, 868 of the 999 come down to one formula.
- The whole page is only tested. That includes making the move that you meant on the newest save, handing the rules the right number, moves and formula, and asking only for the charts of weeks that are out. The proofs about the secret and final moves rely on those.
- Page tests compare the tables, counts and drawings with worked answers. They also cover the questions and messages, two tabs, old and damaged saves, full storage, the keyboard, touch, a phone's width and random clicking.
- Scripts drive Chromium through double presses, late presses, a flick, a pen and contrast themes.

A few things were checked only by hand. They are a double tap on a page that's really busy, how easy the contrast themes are to read, and that pointing at a tower reaches its title. So was the faders' speed, which is about 10 ms a step on a desktop with all 6,912 formulas left.

## Limits

- Stet's pages are experimental, and the game has been tried only in Chromium. No real phone, pen, screen reader or Windows contrast theme has been tried.
- The secret isn't hidden from someone who reads the code, since it's dealt in the browser.
- A browser that's killed can lose about the last minute's moves, even published weeks, with no message.
- If two tabs save within a few milliseconds, one move can be lost.
- When storage is full, the notice covers Undo until it's dismissed, and then doesn't come back.
- If a version from before weekly releases saves a climb that's under way, it goes back to having no week out.
- A formula that caps nothing can be listed and filed with no warning, though it can't be the secret.
- In a tab that has missed a save, a double press's second half can open a question, but can't answer it.
- Each tab times only its own presses, and a device that's too busy to time a touch correctly can still spend two weeks on a double tap.

## The code

| Where | What it holds |
|-|-|
| site/src/rules | These are plain types and functions, with their claims. Start at formula, chart, notebook and trial. The moves are in progress, Undo is in history, and replay keeps the secret from the page. |
| site/src/game.stet | This saves the game, passes the player's moves to it, and knows its stage. |
| site/src/final_moves.stet | Publishing, filing and releasing go through here, with their questions and the pause. |
| site/src/presses.stet | This tells an aimed press from a second half or a scroll, and lists the guards. |
| site/src/views | Each part of the page has a file, with its styles and tests beside it. Shared styles are in site/style.css. |
| site/src/*.tests | Tests that span the page are named for their subject. They share the steps in playing.tests and saves.tests. |
| test | These scripts cover what a page test can't set up. |

The page uses Stet's look, data table, tabs, dialogs, toasts, tooltips and icons. The faders are the browser's own sliders, since they have one thumb. The card of a week that's out and the notebook's last formulas are plain lists, since they have no columns to sort. Undo doesn't use extra/undo, whose steps are whole copies that can't be passed over, as the changes to a week that's out have to be.
