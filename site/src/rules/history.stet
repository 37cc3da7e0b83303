// The changes that Undo can take back. Each is undone by a move of its own, and not by going back
// to an earlier game, so whatever was published, filed or released since then stays as it is.
import ./figures { Channel, bookings }
import ./progress { Move, Progress, after }
import ./puzzle { spring_weeks }

// If a fader was moved several times, `move` is the last of them, and `way_back` undoes them all.
pub type Change { pub readonly move: Move, pub readonly way_back: Move }
  claim match @move {
    :book(_, _) | :use_plan(_) => @way_back is :use_plan(_)
    :pencil_in(_) | :pick(_) | :erase | :use_guess(_) => @way_back is :use_guess(_)
    :book_campaign(week, channel, _) =>
      1 <= week <= 5 and @way_back is :book_campaign(at, on, _) and (at, on) == (week, channel)
    else => false
  }

pub type History {
  pub readonly changes: List<Change> = [],
  // Whether nothing else has been done since the latest change.
  is_latest_fresh: Bool = false,
}

pub fn History.new() -> History { History {} }

// Takes note of a move that turned the game from `was` into `now`.
pub fn History.record(edit self, move: Move, was: Progress, now: Progress) {
  spec is_change =
    move is not :start(_) | :publish | :file | :switch_formula | :release_week | :release_the_rest
  spec count = old @changes.size
  spec goes_on =
    old @is_latest_fresh and count > 0 and is_one_fader(old @changes[count - 1].move, move)

  // A change is kept if it altered anything, and undoing it gives the very game that it began from.
  claim if is_change and not goes_on and after(was, move) returns played and now == played {
    if now == was {
      @changes == old @changes and not @is_latest_fresh
    } else {
      @ends_with(old @changes, move, now, was)
    }
  }

  // If the same fader moves again, Undo still leads where it did, unless the fader is back there.
  claim if goes_on
      and after(was, move) returns played
      and after(was, old @changes[count - 1].way_back) returns began
      and now == played
      and began != was {
    earlier = old @changes[..count - 1]
    if now == began {
      @changes == earlier and not @is_latest_fresh
    } else {
      @ends_with(earlier, move, now, began)
    }
  }

  // Any other move ends a drag, and only loses the changes that it makes final.
  claim if not is_change { not @is_latest_fresh }
  claim if move is :start(_) { @changes.is_empty() }
  claim if not is_change and move is not :start(_) {
    @changes == old @changes.filter(change => match change.move {
      :book(_, _) | :use_plan(_) => now.filed == was.filed and now.published.size < 8
      :book_campaign(week, _, _) => week > now.formulas_out.size
      else => true
    })
  }

  if move is :start(_) {
    self = History()
  } else if way_back_from(move, was) is some(way_back) {
    proof way_back_is_exact(Change { move, way_back }, was)
    proof if goes_on {
      way_back_is_exact(Change { move, way_back: @changes[count - 1].way_back }, was)
    }

    @add(Change { move, way_back }, now)
  } else {
    @is_latest_fresh = false
    @changes.retain(change => not is_made_final(change, was, now))
  }
}

// The history has the `earlier` changes and then this move's, which leads from `now` to `began`.
spec fn History.ends_with(
  self,
  earlier: [Change],
  move: Move,
  now: Progress,
  began: Progress,
) -> Bool {
  @changes.last() is some(latest)
    and @changes == earlier + [latest]
    and latest.move == move
    and @is_latest_fresh
    and (if after(now, latest.way_back) returns undone { undone == began })
}

fn History.add(edit self, take change: Change, now: Progress) {
  if @is_latest_fresh
      and @changes.last() is some(latest)
      and is_one_fader(latest.move, change.move) {
    change.way_back = latest.way_back
    _ = @changes.pop()
  }

  // A way back holds all that its move can alter. So if the one to the game as it is now is the
  // same, the change came to nothing, as when a fader is dragged back to where it began.
  came_to_nothing = change.way_back == way_back_from(change.move, now)
  if not came_to_nothing { @changes.push(change) }

  // The change before one that's forgotten isn't fresh, or the fader's next move could join it.
  @is_latest_fresh = not came_to_nothing
}

// Removes the latest change, whose way back is then the move to make.
pub fn History.take_latest(edit self) -> Change? {
  claim result == old @changes.last() and not @is_latest_fresh
  claim @changes == old @changes[..max(old @changes.size - 1, 0)]

  @is_latest_fresh = false
  @changes.pop()
}

// A way back leads to the same game from before its move as from after it.
proof fn way_back_is_exact(change: Change, was: Progress) {
  claim if after(was, change.move) returns now and after(now, change.way_back) returns undone {
    (if change.way_back == way_back_from(change.move, was) { undone == was })
      and (if after(was, change.way_back) returns began { undone == began })
  }

  claim if after(was, change.move) returns now and after(was, change.way_back) returns began {
    if change.way_back == way_back_from(change.move, now) {
      now == began
    } else {
      now != began or now == was
    }
  }
}

// Whatever has been done since, undoing a change touches only the part of the game that it altered.
// It leaves the desk's week within £120.
pub proof fn undo_touches_nothing_else(change: Change, game: Progress) {
  claim if after(game, change.way_back) returns undone {
    bookings(undone.plan) <= 12
      and (undone.puzzle, undone.published, undone.filed, undone.switched_to)
        == (game.puzzle, game.published, game.filed, game.switched_to)
      and (undone.formulas_out, undone.released, undone.is_release_final)
        == (game.formulas_out, game.released, game.is_release_final)
      and (undone.plan == game.plan or change.move is :book(_, _) | :use_plan(_))
      and (undone.guess == game.guess or change.way_back is :use_guess(_))
      and every at in 0..5 {
        every channel: Channel {
          undone.campaign[at].get(channel) == game.campaign[at].get(channel)
            or (change.move is :book_campaign(week, moved, _)
              and (week, moved) == (at + 1, channel)
              and week > game.formulas_out.size)
        }
      }
  }
}

// Undo can reach back past publishing, filing, switching and releasing, since they alter neither
// the bookings nor the marks.
pub proof fn other_moves_leave_what_undo_restores(game: Progress, move: Move) {
  require move is :publish | :file | :switch_formula | :release_week | :release_the_rest
  claim if after(game, move) returns now {
    (now.plan, now.guess, now.campaign) == (game.plan, game.guess, game.campaign)
  }
}

// The move that puts all that `move` can alter back as it is in `game`. It's none if `move` isn't a
// change.
fn way_back_from(move: Move, game: Progress) -> Move? {
  match move {
    :book(_, _) | :use_plan(_) => :use_plan(game.plan)
    :pencil_in(_) | :pick(_) | :erase | :use_guess(_) => :use_guess(game.guess)
    :book_campaign(week, channel, _) =>
      :book_campaign(week, channel, game.campaign[week - 1].get(channel))
    :start(_) | :publish | :file | :switch_formula | :release_week | :release_the_rest => none
  }
}

fn is_one_fader(first: Move, second: Move) -> Bool {
  match (first, second) {
    (:book(channel, _), :book(other, _)) => channel == other
    (:book_campaign(week, channel, _), :book_campaign(other_week, other, _)) =>
      week == other_week and channel == other
    else => false
  }
}

// Whether going from `was` to `now` has closed the desk, or put out the week, that the change was
// made to.
fn is_made_final(change: Change, was: Progress, now: Progress) -> Bool {
  match change.way_back {
    :use_plan(_) => now.filed != was.filed or now.published.size >= spring_weeks
    :book_campaign(week, _, _) => week <= now.formulas_out.size
    else => false
  }
}
