// The changes that Undo can take back. Each is undone by a move of its own, and not by going back
// to an earlier game, so whatever was published, filed or released since then stays as it is.
import ./progress { Move, Progress }
import ./puzzle { spring_weeks }

// If a fader was moved several times, `move` is the last of them, and `way_back` undoes them all.
pub data Change { move: Move, way_back: Move }

pub type History {
  pub readonly changes: List<Change> = [],
  // Whether nothing else has been done since the latest change.
  is_latest_fresh: Bool = false,
}

pub fn History.new() -> History { History {} }

// Takes note of a move that turned the game from `was` into `now`.
pub fn History.record(edit self, move: Move, was: Progress, now: Progress) {
  if move is :start(_) {
    self = History()
  } else if way_back_from(move, was) is some(way_back) {
    @add(Change { move, way_back }, now)
  } else {
    @is_latest_fresh = false
    @changes.retain(change => not is_made_final(change, was, now))
  }
}

fn History.add(edit self, take change: Change, now: Progress) {
  if @is_latest_fresh
      and @changes.last() is some(latest)
      and is_one_fader(latest.move, change.move) {
    change.way_back = latest.way_back
    _ = @changes.pop()
  }

  @is_latest_fresh = change.way_back != way_back_from(change.move, now)
  if @is_latest_fresh { @changes.push(change) }
}

// Removes the latest change, whose way back is then the move to make.
pub fn History.take_latest(edit self) -> Change? {
  @is_latest_fresh = false
  @changes.pop()
}

// The move that puts all that `move` can alter back as it is in `game`. It's none if `move` isn't a
// change.
fn way_back_from(move: Move, game: Progress) -> Move? {
  match move {
    :book(_, _) | :use_plan(_) => :use_plan(game.plan)
    :pencil_in(_) | :pick(_) | :erase | :use_guess(_) => :use_guess(game.guess)
    :book_campaign(week, channel, _) =>
      :book_campaign(week, channel, game.campaign[week - 1].get(channel))
    :start(_) | :publish | :file | :switch_formula | :release_week | :release => none
  }
}

fn is_one_fader(first: Move, second: Move) -> Bool {
  match (first, second) {
    (:book(channel, _), :book(other, _)) => channel == other
    (:book_campaign(week, channel, _), :book_campaign(other_week, other, _)) =>
      week == other_week and channel == other
    else => false
  }
}

// Whether going from `was` to `now` has closed the desk, or put out the week, that the change was
// made to.
fn is_made_final(change: Change, was: Progress, now: Progress) -> Bool {
  match change.way_back {
    :use_plan(_) => now.filed != was.filed or now.published.size >= spring_weeks
    :book_campaign(week, _, _) => week <= now.weeks_out.size
    else => false
  }
}
