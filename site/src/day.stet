// A day at the desk: the room, and a log of what the librarian and the clock have done to it.
import json { Json }
import ./carry_out { carry_out }
import ./command_specs {
  is_answered, is_anyway, is_corrected, is_moved, is_rehoused, keeps_bookings, keeps_counts,
  keeps_waiters, leaver, may_answer, may_correct, may_move, may_rearrange, was_shown,
  with_any_correction,
}
import ./commands { Command, Problem }
import ./promises {
  advanced, just_seats, keeps_promises, puts_off_only, seating_keeps_promises,
  seating_takes_no_time, the_clock_keeps_every_turn,
}
import ./room { Room }
import ./schedule { Minute, Visitor }
import ./settings { changes_just_what_was_typed }
import ./words

pub data Entry is Json { at: Minute, text: Text }

// Only Practice has `originals`, which are people as they were before each correction.
pub data Day is Json { room: Room, log: List<Entry> = [], originals: List<Visitor> = [] }

// Returns what the log says of the command and of anyone whom it let sit down. The claims begin
// with what holds of every command, and then take the commands in the order of `Command`.
pub fn Day.apply(edit self, command: Command) -> Text fails Problem {
  spec before = old @room

  // The specs know people by their name and needs too, so these go by `known` and not `before`.
  spec known = with_any_correction(before, command)

  // Every command: a refusal changes nothing, the log's earlier lines stay as they were written,
  // and an old card can't come to name someone else.
  claim if fails { identical(self, old self) }
  claim every index, entry in old @log { @log.get(index) == entry }
  claim reuses_no_id(before, @room)

  // None that carries `shown` makes anyone wait longer, except as the librarian was shown.
  claim if succeeds { was_shown(before, command) }

  // None lowers a count of delay, and only granting or moving anyway takes one past the limit.
  claim if succeeds { keeps_counts(known, @room, is_anyway(command)) }

  // Apart from whoever is removed, only a breakdown takes anyone's booking, and only closing takes
  // their place in the line.
  claim if succeeds and command is not :break_down(_, _) {
    keeps_bookings(known, @room, leaver(command))
  }

  claim if succeeds and @room.now < @room.schedule.closing {
    keeps_waiters(known, @room, leaver(command))
  }

  // A reservation puts nobody off in a way that its form didn't show.
  claim if succeeds and command is :book(_, _, _, _, _, shown) {
    if @room.turns() returns retold { puts_off_only(shown, before, before.turns(), @room, retold) }
  }

  // An answer is carried out just if the room allows it, and then it's carried out in full.
  claim if command is :answer(granted, declined, shown) {
    succeeds == may_answer(before, granted, declined, shown, [])
      and if succeeds { is_answered(before, granted, declined, @room) }
  }

  // Rule 3 holds for any answer at all, so it doesn't matter when its advice was worked out.
  claim if succeeds and command is :answer(_, _, _) {
    if @room.turns() returns retold { keeps_promises(before, before.turns(), @room, retold) }
  }

  // Granting anyway is an answer that accepts the delays that were shown.
  claim if command is :grant_anyway(extension, shown) {
    succeeds == may_answer(before, [extension], [], shown, shown)
      and if succeeds { is_answered(before, [extension], [], @room) }
  }

  // A move is made just if the room allows it. Then everyone keeps their request.
  claim if command is :move(move, shown) { succeeds == may_move(before, move, shown, []) }
  claim if command is :move_anyway(move, shown) { succeeds == may_move(before, move, shown, shown) }
  claim if succeeds and command is :move(move, _) | :move_anyway(move, _) {
    is_moved(before, move, @room)
  }

  // A breakdown loses nobody, and changes no booking, except as the librarian was shown. What it or
  // a repair does to the line isn't counted as delay.
  claim if succeeds and command is :break_down(_, shown) { is_rehoused(before, @room, shown) }
  claim if command is :break_down(_, _) {
    every waiter in @room.line { before.line.has(waiter) or waiter.delay == 0 }
  }

  claim if command is :repair(_, _) {
    every waiter in @room.line { before.line.has(waiter) }
  }

  // A correction is refused just if its person has gone, one of their computers would lack what
  // they need, or it would put someone off in a way that wasn't shown.
  claim if command is :correct(correction, shown) {
    succeeds == may_correct(before, correction, shown)
      and if succeeds { is_corrected(before, correction, @room) }
  }

  // Settings are refused just if they're for other computers than the room has, would strand a
  // booking, or would put someone off in a way that wasn't shown.
  claim if command is :rearrange(revision, shown) {
    succeeds == may_rearrange(before, revision, shown)
  }

  // Saving them changes only those that were changed in the form, however old the form is.
  claim if succeeds and command is :rearrange(revision, _) {
    changes_just_what_was_typed(settings.of(before), revision, settings.of(@room))
  }

  // It puts nobody off in a way that the form didn't show, and that isn't counted as delay.
  claim if succeeds and command is :rearrange(_, shown) {
    if @room.turns() returns retold { puts_off_only(shown, before, before.turns(), @room, retold) }
  }

  claim if command is :rearrange(_, _) {
    every waiter in @room.line { before.line.has(waiter) }
  }

  var room = copy @room
  sentences = carry_out(edit room, command)
  logged = @log.size
  @room = room
  for text in sentences { @log.push(Entry { at: @room.now, text }) }
  spec changed = @room
  prove keeps_counts(known, changed, is_anyway(command))
  @advance(@room.now)
  prove every booking in changed.schedule.bookings { @room.schedule.bookings.has(booking) }
  prove @room.now >= @room.schedule.closing or keeps_waiters(changed, @room, none)
  prove if command is :correct(_, _) { just_seats(changed, @room) } by {
    seating_takes_no_time(changed, @room)
  }

  prove if command is :answer(_, _, _) and @room.turns() returns _ {
    keeps_promises(before, before.turns(), @room, @room.turns())
  } by {
    seating_keeps_promises(before, before.turns(), changed, changed.turns(), @room, @room.turns())
  }

  prove if command is :book(_, _, _, _, _, shown) | :rearrange(_, shown)
      and @room.turns() returns _ {
    puts_off_only(shown, before, before.turns(), @room, @room.turns())
  } by {
    the_clock_keeps_every_turn(changed, changed.now, @room, changed.turns(), @room.turns())
  }

  @log[logged..].map(entry => entry.text).join(" ")
}

// Commands name people by id, and may come from an old card. So an id that has been given out is
// never given to a newcomer, even once its person has gone.
pub spec fn reuses_no_id(before: Room, after: Room) -> Bool { after.next_id >= before.next_id }

// Puts another day in place of this one, for Undo, Redo, starting over and a new day.
pub fn Day.replace_with(edit self, other: Day) {
  claim reuses_no_id(old @room, @room) and reuses_no_id(other.room, @room)
  claim @room.is_same_but_for_next_id(other.room) and @log == other.log

  next_id = @room.next_id
  self = other
  @room.skip_ids_below(next_id)
}

pub fn Day.advance(edit self, time: Minute) {
  claim reuses_no_id(old @room, @room)
  claim if (old @room).is_deserted() { @room.is_deserted() and @log == old @log }
  claim (old @room).turns() returns _
  claim advanced(old @room, time) returns _ and @room == advanced(old @room, time)

  for (at, happening) in @room.advance(time) {
    @log.push(Entry { at, text: words.happening(happening) })
  }
}
