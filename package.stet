stet 56 sha384:658c0ceddce032c2ec93ad0d6c2df790ca35b82e3f3ce2910de0543e517042ed50e513aa28f6096ac7d51be6bb79e9c1

// The sites that the page may load from or send to. It checks each address against this as it runs (stet doc NEEDS, Pages).
limits site
  may connect to self

  // The page can't show what it can't reach. Only replay.stet may deal a puzzle, and it offers
  // just the functions whose claims say what they give out.
  only site/src/rules/replay may use site/src/rules/puzzle.stet
  only site/src/rules/replay may use site/src/rules/replay.stet except site/src/rules/replay.trial_after, site/src/rules/replay.climb_after, site/src/rules/replay.notebook_after, site/src/rules/replay.outcome_after, site/src/rules/replay.PublicTrial.weeks_left

  // A view could learn the secret by trying out moves that the player hasn't made.
  only site/src/game, site/src/rules/progress may use site/src/rules/replay.trial_after, site/src/rules/replay.climb_after, site/src/rules/replay.notebook_after
  only site/src/rules/progress may use site/src/rules/replay.outcome_after
  only site/src/game may use site/src/rules/progress.stet, site/src/rules/history.stet

  // No view can make a final move without the guard against a double press.
  only site/src/final_moves may use site/src/game.publish, site/src/game.file, site/src/game.release_week, site/src/game.release_the_rest

  // A climb only comes from filing a formula that's still in the notebook.
  only site/src/rules/replay may use site/src/rules/trial.stet
  only site/src/rules/trial may use site/src/rules/climb.Climb.new

ui site/
