// The request that the librarian is looking at, whose effect the timeline and the line both show.
import ./desk
import ./extension { Extension }
import ./queue
import ./trial { Trial, try_out }

// Each of these is a visitor's id. The pointer goes before the keyboard.
var pointed_at: Int? = none
var focused: Int? = none

pub fn point_at(visitor: Int?) { @pointed_at = visitor }

pub fn focus(visitor: Int?) { @focused = visitor }

// A card that's removed isn't told that the pointer or the focus has left it.
task forget_answered {
  restart on desk.room.requests

  if @pointed_at is some(visitor) and desk.room.request_of(visitor) is none { @pointed_at = none }
  if @focused is some(visitor) and desk.room.request_of(visitor) is none { @focused = none }
}

pub data Preview { name: Text, extension: Extension, trial: Trial }

pub live current: Preview? = preview_of(if @pointed_at is none { @focused } else { @pointed_at })

// An extension that can't be given has no preview.
fn preview_of(visitor: Int?) -> Preview? {
  briefing = try queue.briefings.first_where(it => it.request.visitor.id == visitor)
  extension = queue.choice_for(briefing)
  trial = try_out(desk.room, [extension]) catch _ { return none }
  Preview { name: briefing.request.visitor.name, extension, trial }
}
