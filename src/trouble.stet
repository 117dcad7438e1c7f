// What a run reports to its caller, with stages and channels by name.
import ./ledger { Wait }
import ./links { Action, Link }

// In a `circle`, each stage waits for the next, and the last waits for the first. It begins at
// whichever of them was declared first.
pub type Trouble =
  | deadlock(circle: List<Blocked>)
  | out_of_memory(circle: List<Blocked>, channel: Text)
  | stage_failed(stage: Text)

pub data Blocked { stage: Text, action: Action, channel: Text }

pub fn name_circle(waits: [Wait], stage_names: [Text], links: [Link]) -> List<Blocked> {
  var circle = waits.map(wait => {
    stage = stage_names[wait.waiter(links)]
    match wait {
      :for_items(channel, _, _) => Blocked { stage, action: :reading, channel: links[channel].name }
      :for_room(channel, _, _) => Blocked { stage, action: :writing, channel: links[channel].name }
    }
  })

  // The waits begin at the stage that blocked last, which depends on timing.
  circle.rotate_left(
    waits.find_min_by(wait => wait.waiter(links)) else panic("a circle has a stage")
  )
  circle
}

pub Trouble is Shown {
  fn text(self) -> Text {
    match self {
      :deadlock(circle) => "deadlock: {describe(circle)}"
      :out_of_memory(circle, channel) =>
        "the memory cap keeps {channel} from growing: {describe(circle)}"
      :stage_failed(stage) => "stage {stage} failed"
    }
  }
}

fn describe(circle: [Blocked]) -> Text {
  circle.map(each => "{each.stage} is {each.action.name} {each.channel}").join(", ")
}
