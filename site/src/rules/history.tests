import ./helpers { did, sample_formula }
import ./plan { even_plan }
import ./progress { play }
import ./puzzle { deal }

// A game and its history, kept together as game.stet keeps them.
data Sitting { game: Progress = Progress(1), history: History = History() }

fn Sitting.make(edit self, moves: [Move]) {
  for move in moves {
    was = copy @game
    _ = play(edit @game, was, move)
    @history.record(move, was, @game)
  }
}

fn Sitting.undo(edit self) {
  change = @history.take_latest() else panic("there's a change to take back")
  _ = play(edit @game, copy @game, change.way_back)
}

fn after_moves(moves: [Move]) -> Sitting {
  var sitting = Sitting {}
  sitting.make(moves)
  sitting
}

test "a drag is one change, even if it passes the place where it began" {
  var sitting = after_moves([:book(:sales, 2), :book(:sales, 4), :book(:sales, 10)])
  sitting.undo()
  expect sitting.game == Progress(1) and sitting.history.changes.is_empty()
}

test "anything that's done between two moves of a fader makes them two changes" {
  between: List<List<Move>> = [[:publish], [:book(:plays, 3), :book(:plays, 4)], [:erase]]
  var sitting = after_moves([Move.book(:sales, 2)] + between[each(0..3)] + [Move.book(:sales, 1)])
  sitting.undo()
  expect sitting.game.plan == did(4, 2, 4)

  // So does Undo, and a drag that comes to nothing doesn't join the next to the one before.
  sitting.make([:book(:sales, 3), :book(:sales, 2), :book(:sales, 0)])
  sitting.undo()
  expect sitting.game.plan == did(4, 2, 4) and sitting.history.changes.size == 1
}

test "undoing the desk after publishing leaves the published week" {
  var sitting = after_moves([:book(:sales, 10), :publish])
  sitting.undo()
  expect sitting.game.plan == even_plan and sitting.game.published == [did(1, 10, 1)]
}

test "once the desk has closed, only the pencil marks are left to undo" {
  var sitting = after_moves([:pick(sample_formula), :book(:sales, 10)])
  sitting.make(if each(false, true) { [Move.file] } else { List.filled(8, Move.publish) })
  expect sitting.history.changes.map(change => change.move) == [Move.pick(sample_formula)]
}

test "a week that's out is passed over, and the changes on both sides of it are undone" {
  var sitting = after_moves([:pick(deal(1).secret), :file])
  for (week, sales) in [(2, 5), (1, 3), (2, 6), (1, 4)] {
    sitting.make([:book_campaign(week, :sales, sales)])
  }

  sitting.make([:release_week])
  for sales in [5, 0] {
    sitting.undo()
    expect sitting.game.campaign[..2] == [did(0, 4, 0), did(0, sales, 0)]
  }

  sitting.undo()
  expect sitting.game.guess.marks().is_empty() and sitting.game.filed == deal(1).secret
  expect sitting.history.changes.is_empty()
}

test "starting a puzzle forgets everything, even if it's the same one" {
  expect after_moves([:pencil_in(:linger(:half)), :start(each(1, 2))]).history == History()
}
