import ./figures { Channel, Figures }
import ./formula { Linger }
import ./guess { Guess }
import ./helpers { did, sample_formula }
import ./plan { even_plan }
import ./progress { play }
import ./puzzle { deal }

// A game and its history, kept together as game.stet keeps them.
data Sitting { game: Progress = Progress(1), history: History = History() }

fn Sitting.make(edit self, moves: [Move]) {
  for move in moves {
    was = copy @game
    _ = play(edit @game, was, move)
    @history.record(move, was, @game)
  }
}

fn Sitting.undo(edit self) {
  change = @history.take_latest() else panic("there's a change to take back")
  _ = play(edit @game, copy @game, change.way_back)
}

fn after_moves(moves: [Move]) -> Sitting {
  var sitting = Sitting {}
  sitting.make(moves)
  sitting
}

test "a drag is one change, even if it passes the place where it began" {
  var sitting = after_moves([:book(:sales, 2), :book(:sales, 4), :book(:sales, 10)])
  sitting.undo()
  expect sitting.game == Progress(1) and sitting.history.changes.is_empty()
}

test "anything that's done between two moves of a fader makes them two changes" {
  between: List<List<Move>> = [[:publish], [:book(:plays, 3), :book(:plays, 4)], [:erase]]
  var sitting = after_moves([Move.book(:sales, 2)] + between[each(0..3)] + [Move.book(:sales, 1)])
  sitting.undo()
  expect sitting.game.plan == did(4, 2, 4)

  // So does Undo, and a drag that comes to nothing doesn't join the next to the one before.
  sitting.make([:book(:sales, 3), :book(:sales, 2), :book(:sales, 0)])
  sitting.undo()
  expect sitting.game.plan == did(4, 2, 4) and sitting.history.changes.size == 1
}

test "undoing the desk after publishing leaves the published week" {
  var sitting = after_moves([:book(:sales, 10), :publish])
  sitting.undo()
  expect sitting.game.plan == even_plan and sitting.game.published == [did(1, 10, 1)]
}

test "once the desk has closed, only the pencil marks are left to undo" {
  var sitting = after_moves([:pick(sample_formula), :book(:sales, 10)])
  sitting.make(if each(false, true) { [Move.file] } else { List.filled(8, Move.publish) })
  expect sitting.history.changes.map(change => change.move) == [Move.pick(sample_formula)]
}

test "a week that's out is passed over, and the changes on both sides of it are undone" {
  var sitting = after_moves([:pick(deal(1).secret), :file])
  for (week, sales) in [(2, 5), (1, 3), (2, 6), (1, 4)] {
    sitting.make([:book_campaign(week, :sales, sales)])
  }

  sitting.make([:release_week])
  for sales in [5, 0] {
    sitting.undo()
    expect sitting.game.campaign[..2] == [did(0, 4, 0), did(0, sales, 0)]
  }

  sitting.undo()
  expect sitting.game.guess.marks().is_empty() and sitting.game.filed == deal(1).secret
  expect sitting.history.changes.is_empty()
}

test "starting a puzzle forgets everything, even if it's the same one" {
  expect after_moves([:pencil_in(:linger(:half)), :start(each(1, 2))]).history == History()
}

// There are few amounts and weeks, so that drags often repeat and come back to where they began.
type Few = Int where 0 <= it <= 2

type Step =
  | desk(Channel, Few)
  | better_test(Few)
  | climb(week: Few, channel: Channel, amount: Few)
  | mark(Linger)
  | pick
  | erase
  | switch
  | play_on
  | undo

type Steps = List<Step> where it.size <= 30

// The move that a step makes, if the page would be offering it.
fn move_for(step: Step, game: Progress) -> Move? {
  is_desk_open = game.filed is none and game.published.size < 8
  match step {
    :desk(channel, few) if is_desk_open => :book(channel, few * 4)
    :better_test(few) if is_desk_open => :use_plan(did(4, few * 2, 4))
    :climb(week, channel, few) if game.filed is not none and week >= game.formulas_out.size =>
      :book_campaign(week + 1, channel, few)
    :mark(linger) => :pencil_in(:linger(linger))
    :pick => :pick(deal(1).secret)
    :erase => :erase
    :switch if game.filed is not none => :switch_formula
    :play_on if game.filed is not none and game.formulas_out.size < 4 => :release_week
    :play_on if game.filed is none and game.guess.formula() == deal(1).secret => :file
    :play_on if is_desk_open => :publish
    else => none
  }
}

// The model keeps the whole game from before and after each run of one fader, or other move.
data Run { was: Progress, now: Progress }

fn fader_of(move: Move) -> Text {
  match move {
    :book(channel, _) => channel.name
    :book_campaign(week, channel, _) => "{channel.name} {week}"
    else => ""
  }
}

fn Run.can_be_undone(self, game: Progress) -> Bool {
  out = game.formulas_out.size
  @was.guess != @now.guess
    or @was.campaign[out..] != @now.campaign[out..]
    or (@was.plan != @now.plan and game.filed is none and game.published.size < 8)
}

type Part = bookings(Figures) | marks(Guess)

// The desk, the marks and each week of the climb.
fn parts_of(game: Progress) -> List<Part> {
  [Part.bookings(game.plan), :marks(game.guess)] + game.campaign.map(week => Part.bookings(week))
}

// What the parts of `game` should be, once those that the run altered have been put back.
fn Run.undone_in(self, game: Progress) -> List<Part> {
  (was, now, parts) = (parts_of(@was), parts_of(@now), parts_of(game))
  List.filled_by(parts.size, at => if was[at] != now[at] { was[at] } else { parts[at] })
}

test "Undo follows a plain model that compares whole games" (steps: Steps) {
  set_time_limit(120s)
  var sitting = after_moves(if each(false, true) { [Move.pick(deal(1).secret), :file] } else { [] })
  sitting.history = History()
  var runs = List<Run>(), last_fader = ""

  // At the end, everything that's left is undone.
  for step in steps[..] + List.filled(steps.size, Step.undo) {
    was = copy sitting.game
    if move_for(step, was) is some(move) {
      sitting.make([move])
      fader = fader_of(move)
      if fader == "" or fader != last_fader { runs.push(Run { was, now: was }) }
      runs[runs.size - 1].now = sitting.game
      last_fader = fader
    } else if step == :undo and runs.find_last_where(run => run.can_be_undone(was)) is some(at) {
      sitting.undo()
      now = sitting.game
      expect parts_of(now) == runs[at].undone_in(was)
      expect (now.published, now.filed, now.switched_to, now.formulas_out)
        == (was.published, was.filed, was.switched_to, was.formulas_out)
      runs.truncate(at)
      last_fader = ""
    }

    expect sitting.history.changes.size == runs.count(run => run.can_be_undone(sitting.game))
  }
}
