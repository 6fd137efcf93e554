// The request or the suggested move that the librarian is looking at, whose effect the timeline and
// the line both show.
import ./chart { Block }
import ./desk
import ./moves { Move }
import ./queue
import ./schedule { Booking }
import ./trial { try_out }
import ./words { span }

pub type Subject = request(visitor: Int) | move(Move)

// The pointer goes before the keyboard.
var pointed_at: Subject? = none
var focused: Subject? = none

pub fn point_at(subject: Subject?) { @pointed_at = subject }

pub fn focus(subject: Subject?) { @focused = subject }

// A card that's removed isn't told that the pointer or the focus has left it.
task forget_removed {
  restart on desk.room.requests, queue.suggested

  if @pointed_at is some(subject) and not is_on_the_page(subject) { @pointed_at = none }
  if @focused is some(subject) and not is_on_the_page(subject) { @focused = none }
}

fn is_on_the_page(subject: Subject) -> Bool {
  match subject {
    :request(visitor) => desk.room.request_of(visitor) is not none
    :move(move) => queue.suggested?.move == move
  }
}

// `condition` finishes the words "Preview: if".
pub data Preview { subject: Subject, condition: Text, blocks: List<Block>, turns: List<Booking?> }

pub live current: Preview? = match if @pointed_at is none { @focused } else { @pointed_at } {
  some(:request(visitor)) => preview_of_request(visitor)
  some(:move(move)) => preview_of_move(move)
  none => none
}

// An extension that can't be given has no preview.
fn preview_of_request(visitor: Int) -> Preview? {
  briefing = try queue.briefings.first_where(it => it.request.visitor.id == visitor)
  extension = queue.choice_for(briefing)
  trial = try_out(desk.room, [extension]) catch _ { return none }
  Preview {
    subject: :request(visitor),
    condition: "{briefing.request.visitor.name} gets {span(extension.minutes)}",
    blocks: chart.previewed_blocks(desk.room, extension, trial),
    turns: trial.turns,
  }
}

fn preview_of_move(move: Move) -> Preview? {
  offer = try queue.suggested
  if offer.move != move { return none }
  Preview {
    subject: :move(move),
    condition: words.move(move),
    blocks: chart.moved_blocks(desk.room, offer),
    turns: offer.turns,
  }
}
