# Reviews

## 2027-01-09, of 0f9c216 (Undo)

Three bugs, all in how a press reaches the page. I found no wrong score, chart, notebook, price or award, and no change that Undo put back wrongly.

### What I tried

All of it was in Chromium. Touch was emulated, and I had no real phone.

- Fifteen whole games of random moves, filed after 0 to 8 weeks, with about 2,100 checked steps and 560 presses of Undo. A separate model, given only the figures on the page, agreed on the save, the notebook's count and verdict, the climb's forecasts and odds, the budget, the lowest price and the results. One more game went platinum.
- A double click or tap on 14 buttons at six window sizes, each compared with a single one.
- Faders by mouse, keys and touch. Two tabs, Back to a page that another tab had overtaken, full storage, four damaged saves, and an older version in a second tab.
- The Score column that's cut off at 320 px. Its table scrolls sideways, so that's no bug.

### Bugs, worst first

Each is in puzzle 1, in a fresh browser. To "gamble", publish one week of 4, 4, 4, pencil in weights 2, 6, 2, caps all, all, 4, and ¼, and press "File this formula".

**1. A double click on a button moves the fader that appears under it.**

- Input: at 1366 × 768, gamble, and double click "File it".
- Right: the climb opens at "£0 of £350", as it does after one click. The player hasn't touched a fader.
- Seen: it opens at "£70 of £350", with 7 radio plays in week 3, and that's saved. It also books £70 at 1440 × 900 and 1920 × 1080. `tab.double_click("File it")` shows it, though Stet's note says that the press was ignored.
- It can overwrite a plan too. At 1920 × 1000, file, book sales of 0, 5, 5, 6, 7, and press "Release week 1". A double click on "Cancel" should change nothing, but takes week 3's sales from 5 to 0. One on "Release it" makes them 6.
- Double taps do the same. At 820 × 1180, "File this formula" (with one formula left) and "Plan with this formula" each booked 4 concerts in week 3. At 390 × 844, "Start" in the chooser left the new puzzle's desk at 9, 1, 2.
- No message says so. Undo helps only a player who notices before the week is out.

**2. On a phone, scrolling the page rebooks the fader where the swipe began.**

- Input: at 390 × 844 with touch, gamble and file, and book sales of 3, 5, 5, 6, 7, for "£260 of £350". Put a finger three quarters of the way along week 2's Concerts track, well away from its thumb, and swipe straight up by 200 px.
- Right: the page scrolls, and the bookings stay. The plan is a long column with 15 faders across it, so ordinary scrolling will start on one.
- Seen: the page scrolls, and week 2 now has 9 concerts, for "£350 of £350". At the desk, a swipe from near the right end of sales turned 4, 4, 4 into 0, 11, 1.
- No message says so, and the fader is carried away as it changes. Undo takes it back. A bare slider does the same in this Chromium, so try a real phone too.

**3. When storage is full, the notice about it covers Undo.**

- Input: fill the site's local storage, pencil in ¼ and then ½, and click the middle of Undo.
- Right: the mark goes back to ¼. README.md has Undo staying at the foot of the window, and the ticket asks for it to be within easy reach.
- Seen: "Your changes couldn't be saved on this device" lies over about three quarters of the button, label and all, at both 1366 × 768 and 390 × 844. It takes the click, and was still there after 15 seconds. Undo works once the notice is dismissed.

### For the owner to decide

README.md names the first three gaps. I tried each, and each could hurt a player.

- **A gamble can't always be saved.** In puzzle 2, publish one even week, and file weights 1, 8, 1, caps 4, 6, all, and ½. The budget is £350 and the real lowest price is £380, so no switch of formula can reach gold. The question before filing does warn of this.
- **An old version takes back weeks that are out.** I released weeks 1 and 2, and moved a fader in a tab that ran b39dd51. Today's tab then offered "Release week 1" again, with no message. It takes a tab that was left open across an update.
- **Two tabs that save at once lose a move, and neither says so.** With a script pressing a different mark in each at the same millisecond, one mark was lost in 10 tries of 10. A person is unlikely to manage it.
- **The notice of failed saves comes only once.** After Dismiss, further moves brought no new one, though storage was still full.

## 2027-01-09, of 4ecca5d (a second look)

Three more bugs, all in the page. I found no wrong figure. No code has changed since the review above, so its three bugs stand too.

### What I tried

All of it was in Chromium. Touch, slow processors and high contrast were emulated.

- Ninety random games in random puzzles, against a separate model of what the review above didn't compare: the two songs that an objection names and their sums, the "swap" marks, the desk's bars, the counts under the caps and the lingering, the headlines, the chart's arrows, the towers, the margins and the results' cheapest climb. All agreed.
- Twelve saves made by four earlier versions, at the desk, on the climb and at the results. All opened as README.md says.
- Back with and without the browser's page cache, blocked storage, storage that's full and then freed, a damaged save in full storage, and another tab releasing the week whose fader is being dragged.
- Enter held on Publish, the notebook and Undo by keyboard, sorted tables while the plan changes, and 16 odd puzzle numbers.
- Dark mode, high contrast, a large font, and nine windows from 341 × 192 up, including phones on their sides.
- Double clicks and taps on the buttons that publish and release, with the processor slowed by 4 to 20 times.

### Bugs, worst first

Each is in puzzle 1, in a fresh browser. "Gamble" is as in the review above.

**1. In high contrast, the faders are invisible, and so are four of the five pencil marks.**

- Input: turn on forced colors, as a Windows contrast theme does. In DevTools, that's Rendering, "forced-colors: active". Open the page, and pencil in ¼ and a cap of 6 on sales.
- Right: the faders can be seen, and the chosen marks stand out, as the chosen tab and the chosen record do.
- Seen: under each fader's name there's only blank space, with no track and no thumb. That goes for the desk's three and the climb's 15, though a click on the blank still books. The chosen caps and lingering look just like the others, so the player can't see which formula they're about to file. Choices that are ruled out lose their crossing out too. The desk and the marks are the same in the light and dark themes.

**2. On the climb, the browser's tab is renamed after a rival's song.**

- Input: gamble, press "File it", and look at the browser's tab.
- Right: it still says "Cracking the Weekly Chart", as it does on every other screen.
- Seen: it says "Pier Pressure", and still does after a reload or a week's release. In puzzle 2 it's "Postcard Weather". The game's name comes back on "Notebook and charts", and goes again on "The plan". So a player with several tabs can't find the game by its name.
- Also, none of the 37 towers has its song's name as a tooltip, though the source gives each one, and the lines in the drawing of the runs have theirs.

**3. On a very slow phone, a double tap on Publish sometimes spends two weeks.**

- Input: at 390 × 844 with touch, slow the processor by 10 to 20 times, and tap "Publish week 1" twice, about 0.2 seconds apart.
- Right: one week is published. A week can't be taken back, and app.tests has "a double click publishes only one week".
- Seen: weeks 1 and 2 were both published, in 4 tries of 77. That costs one of the eight experiments and £10 of the climb's budget, and Undo can't help.
- It's rare. Where I timed it, the page took 1.3 to 1.5 seconds to get to the second tap. It never happened with a mouse, or in 30 tries at 4 to 8 times slower.

### For the owner to decide

README.md names the first two gaps.

- **The notebook offers a formula that can't be the secret.** In puzzle 21, publish eight weeks, and take "Find a better test" whenever it's offered. Two formulas are left, and one is "7 × plays + 1 × sales + 2 × concerts + ¼ of last week", which caps nothing. The help says that something is always capped, but the notebook says "Nothing rules this out", and the question before filing calls it "one of 2 that still fit". Filing it loses platinum. SPEC.md forbids dropping it, but not a word of warning.
- **Taking all the desk's advice can leave platinum to luck.** Played that way, puzzles 14, 28 and 36 end with two formulas, and 39 with three. They differ only in one cap.
- **A browser that's killed takes back published weeks, and nothing says so.** I published three weeks, waited 30 seconds, and killed Chromium. The game reopened at week 1, with only an earlier pencil mark. `stet doc PAGES.saving` says that a minute of saves can be lost this way, and README.md doesn't mention it.
