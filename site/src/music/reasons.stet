// Puts into words why the dealer chose a piece.
import ./dealer { Reason }
import ./opening { Opener }
import ./outline { Outline }
import ./spacing { wanted_gap }
import ./turns { Step }
import ./waits { Wait }

// What the piece's own folder did, or that it was asked for, and how long the piece had waited.
pub fn in_short(outline: Outline, reason: Reason) -> Text {
  var parts = reason.steps.last_items(1).map(step => describe_step(outline, step, is_last: true))
  if reason.opener is some(opener) { parts.push(describe_request(outline, opener)) }
  if parts.is_empty() { parts.push("The whole outline is one unbroken work") }
  if describe_wait(reason.wait) is some(wait) { parts.push(wait) }
  parts.join(" · ")
}

fn describe_request(outline: Outline, opener: Opener) -> Text {
  if opener.asked_at == opener.piece_at { return "You asked for it" }
  "You asked for {outline.rows[opener.asked_at].item.name()}, which is part of it"
}

pub fn describe_step(outline: Outline, step: Step, is_last: Bool) -> Text {
  folder = outline.rows[step.folder_at].item.name()
  child = if is_last { "it" } else { outline.rows[step.child_at].item.name() }
  match step.choice {
    :in_order(number, of) => "{folder} reached {child} in order, number {number} of {of}"
    :resumed(number, of) => "{folder} resumed at {child}, number {number} of {of}"
    :drawn(1) => "{folder} had only {child} to offer"
    :drawn(among) => "{folder} drew {child} from {among} on offer"
    :took_turn => "{folder} gave {child} its turn"
    :picked(_, 1, among) => "{folder} picked {child} from {among}"
    :picked(number, of, among) => "{folder} picked {child} from {among}, as pick {number} of {of}"
  }
}

// There's nothing to say until there has been an earlier queue.
pub fn describe_wait(wait: Wait) -> Text? {
  match wait.queues {
    0 => if wait.was_heard { "also in the last queue" } else { none }
    1 => "left out of the last queue"
    else => "left out of the last {wait.queues} queues"
  }
}

// How the spacing of artists bore on the choice, and what chance the piece had in the end.
pub fn describe_draw(reason: Reason) -> List<Text> {
  if reason.opener is not none { return ["It opens the queue without a draw"] }
  var lines = List<Text>()
  if not reason.held_back.is_empty() {
    lines.push("Held back, to space out the artists: {reason.held_back.join(" · ")}")
  }

  if reason.artist_gap < wanted_gap {
    lines.push("Its artist comes round early, since nobody on offer had rested longer")
  }

  lines.push(
    if reason.drawn_among == 1 {
      "Nothing else was in the draw"
    } else {
      "It won a draw of {reason.drawn_among}, with a chance of {percent(reason.chance)}"
    }
  )
  lines
}

fn percent(chance: F64) -> Text {
  if chance < 0.01 { return "under 1%" }
  if chance > 0.99 { return "over 99%" }
  "{(chance * 100.0).to_fixed(0)}%"
}
