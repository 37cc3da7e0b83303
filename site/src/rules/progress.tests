import ./helpers { guess_of, sample_formula }
import ./puzzle { deal }

fn after_weeks(count: Int) -> Progress {
  var progress = Progress(1)
  for week in 1..=count { progress.publish(1, week, even_plan) }
  progress
}

fn pencil_and_file(edit progress: Progress, formula: Formula) {
  progress.guess = guess_of(formula)
  progress.file(1, formula)
}

test "a ninth week isn't saved" { expect after_weeks(9).published.size == 8 }

test "once the single is out, no move changes the game" {
  var progress = Progress(1)
  pencil_and_file(edit progress, sample_formula)
  progress.release(1, no_campaign)

  progress.publish(1, 1, even_plan)
  pencil_and_file(edit progress, deal(1).secret)
  progress.book_campaign(1, :sales, 3)
  expect progress.published.is_empty() and progress.filed == sample_formula
  expect progress.campaign == no_campaign and progress.released == no_campaign
}

// A frozen tab could once publish a chart that dropped the filed formula, so such saves may exist.
test "a save whose formula has been dropped can file another" {
  saved = json.encode(Progress { ..after_weeks(3), filed: sample_formula })
  var progress = json.decode<Progress>(saved)
  expect progress.filed == sample_formula and not progress.has_filed()
  pencil_and_file(edit progress, deal(1).secret)
  expect progress.filed == deal(1).secret and progress.has_filed()
}
