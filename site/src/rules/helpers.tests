// Short ways to write the values that tests need.
import ./figures { Amount, Figures, PerChannel }
import ./formula { Formula }

pub fn did(plays: Amount, sales: Amount, concerts: Amount) -> Figures {
  Figures { plays, sales, concerts }
}

// Every part of this differs from the others, so that mixing two up changes a score.
pub const sample_formula = Formula {
  weights: PerChannel { plays: 5, sales: 3, concerts: 2 },
  caps: PerChannel { plays: :four, sales: :uncapped, concerts: :eight },
  linger: :three_quarters,
}
