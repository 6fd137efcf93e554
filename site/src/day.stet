// A day at the desk: the room, the things that a librarian does to it, and a log of what happened.
import json { Json }
import ./delays { Delay }
import ./extension { Extension, ExtraMinutes, Obstacle }
import ./forecast { SessionMinutes }
import ./room { Happening, Limit, OverLimit, Refusal, Room }
import ./schedule { Computer, Conflict, Equipment, Minute, Visitor }
import ./words { clock, pc, span }

pub data Entry is Json { at: Minute, text: Text }

pub data Day is Json { room: Room, log: List<Entry> = [] }

pub type Command =
  | join(name: Text, needs: Equipment, minutes: SessionMinutes)
  | book(name: Text, needs: Equipment, computer: Size, start: Minute, minutes: SessionMinutes)
  | ask(visitor: Int, minutes: ExtraMinutes, reason: Text)
  | answer(granted: List<Extension>, declined: List<Visitor>)
  | grant_anyway(Extension, accepted: List<Delay>)
  | remove(Visitor)
  | rearrange(computers: List<Computer>, closing: Minute, limit: Limit)

// Why a command was refused, in words for the librarian.
pub data Problem { message: Text }

// Returns what the log says of the command and of anyone whom it let sit down.
pub fn Day.apply(edit self, command: Command) -> Text fails Problem {
  claim if fails { identical(self, old self) }

  var room = copy @room
  sentences = carry_out(edit room, command) catch failure {
    message = match failure {
      Refusal(refusal) => words.refusal(refusal)
      Conflict(conflict) => words.conflict(conflict)
      Obstacle(obstacle) => "That would {words.obstacle(obstacle, room.schedule.closing)}."
      OverLimit(over) => words.over_limit(over.delay.waiter.visitor.name)
      Problem(problem) => problem.message
    }

    fail Problem { message }
  }

  logged = @log.size
  @room = room
  for text in sentences { @log.push(Entry { at: @room.now, text }) }
  @advance(@room.now)
  @log[logged..].map(entry => entry.text).join(" ")
}

pub fn Day.advance(edit self, time: Minute) {
  for (at, happening) in @room.advance(time) { @log.push(Entry { at, text: describe(happening) }) }
}

fn carry_out(edit room: Room, command: Command) -> List<Text> {
  match command {
    :join(name, needs, minutes) => {
      room.join_line(name, needs, minutes)
      ["{name} joined the line for {words.needed(needs)}."]
    }
    :book(name, needs, computer, start, minutes) => {
      end = Minute.of(start + minutes)
        else fail Problem { message: "That would run past midnight." }
      room.book(name, needs, computer, start, end)
      verb = if start == room.now { "has" } else { "reserved" }
      ["{name} {verb} {pc(computer)} from {clock(start)} to {clock(end)}."]
    }
    :ask(visitor, minutes, reason) => {
      room.ask(visitor, minutes, reason)
      ["{asker(room, visitor)} asked for {span(minutes)} more."]
    }
    :answer(granted, declined) => answer(edit room, granted, declined, [])
    :grant_anyway(extension, accepted) => answer(edit room, [extension], [], accepted)
    :remove(visitor) => {
      sentence = departure(room, visitor)
      room.remove(visitor.id)
      [sentence]
    }
    :rearrange(computers, closing, limit) => {
      room.rearrange(computers, closing, limit)
      ["The room’s settings were changed."]
    }
  }
}

fn answer(
  edit room: Room,
  granted: [Extension],
  declined: [Visitor],
  accepted: [Delay],
) -> List<Text> {
  var sentences = List<Text>()
  for extension in granted {
    sentences.push("{asker(room, extension.visitor)} was given {span(extension.minutes)} more.")
    if extension.seating != :stay { sentences.push("{words.seating(room.schedule, extension)}.") }
  }

  room.grant(granted, accepted: accepted)
  for visitor in declined {
    sentences.push("{asker(room, visitor.id)}’s request was declined.")
    room.withdraw_request(visitor.id)
  }

  sentences
}

fn departure(room: Room, visitor: Visitor) -> Text {
  is_waiting = room.line.any(waiter => waiter.visitor == visitor)
  if is_waiting or room.session_of(visitor.id) is not none { return "{visitor.name} left." }
  if words.booking_of(room.schedule, visitor.id) is none {
    fail Problem { message: "{visitor.name} has already gone." }
  }

  "{visitor.name}’s reservation was canceled."
}

fn asker(room: Room, visitor: Int) -> Text {
  request = room.request_of(visitor) else fail Refusal.not_asked
  request.visitor.name
}

fn describe(happening: Happening) -> Text {
  match happening {
    :began(booking) =>
      "{booking.visitor.name} has {pc(booking.computer)} until {clock(booking.end)}."
    :ended(booking) => "{booking.visitor.name}’s time at {pc(booking.computer)} ended."
    :lapsed(request) => "{request.visitor.name}’s request lapsed without an answer."
    :turned_away(waiter) => "{waiter.visitor.name} was still waiting at closing."
  }
}
