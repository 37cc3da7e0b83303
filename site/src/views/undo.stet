// One button serves the desk, the notebook and the plan, so it stays at the foot of the window.
import icons { Icon }
import ../game
import ../rules/history { Change }

pub view Undo() {
  <div class="undo dark">
    <button disabled={not game.can_undo} on.click={game.undo()}>
      <Icon name={icons.undo_2}/>"Undo"
    </button>
  </div>
}

pub fn name_of(change: Change) -> Text {
  match change.move {
    :book(channel, _) => "{channel.label.lower_ascii()} at the desk"
    :use_plan(_) => "the desk's better test"
    :book_campaign(week, channel, _) => "{channel.label.lower_ascii()} in week {week}"
    :pencil_in(:weights(_)) => "a pencil mark for the weights"
    :pencil_in(:cap(channel, _)) => "a pencil mark for the cap on {channel.noun}"
    :pencil_in(:linger(_)) => "a pencil mark for last week's score"
    :pick(_) => "a pick from the list"
    :erase => "erasing the pencil marks"
    else => panic("the page makes no other change")
  }
}
