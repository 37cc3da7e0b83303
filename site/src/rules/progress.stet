// What's saved of a game: the puzzle's number and the player's choices. The charts and the notebook
// are worked out again from these, so nothing that's saved can contradict the rules.
import json { Json }
import ./campaign { Campaign, no_campaign }
import ./formula { Formula }
import ./guess { Guess }
import ./plan { Plan, even_plan }
import ./puzzle { PuzzleNumber }

pub data Progress {
  puzzle: PuzzleNumber = 1,
  published: List<Plan> = [],
  plan: Plan = even_plan,
  guess: Guess = Guess {},
  filed: Formula? = none,
  campaign: Campaign = no_campaign,
  released: Campaign? = none,
}

pub Progress is Json
