// The moves that are open to a booking, and what each would do to the people who are waiting.
import ./delays { Delay, Gain, delays_between, gains_between }
import ./extension { Obstacle }
import ./forecast { forecast }
import ./moves { Move, moved, moves_of }
import ./room { Room }
import ./schedule { Booking, Schedule }

// A move that can be made, and the room as it would be afterward.
pub data Offer {
  move: Move,
  schedule: Schedule,
  turns: List<Booking?>,
  gains: List<Gain>,
  delays: List<Delay>,
}

pub fn try_move(room: Room, move: Move) -> Offer fails Obstacle {
  try_against(room, room.turns(), move)
}

// `told` is the room's own turns, which a search works out just once.
pub fn try_against(room: Room, told: [Booking?], move: Move) -> Offer fails Obstacle {
  schedule = moved(room.schedule, move, room.now)
  turns = forecast(schedule, room.line, room.now)
  Offer {
    move,
    schedule,
    turns,
    gains: gains_between(room.line, told, turns),
    delays: delays_between(room.line, told, turns),
  }
}

pub fn offers_for(room: Room, booking: Booking) -> List<Offer> {
  moves_of(room.schedule, booking, room.now).filter_map(move => offer_of(room, move))
}

pub fn offer_of(room: Room, move: Move) -> Offer? {
  try_move(room, move) catch _ { none }
}

pub fn Offer.needs_anyway(self, limit: Int) -> Bool {
  @delays.any(delay => not delay.is_within(limit))
}

// Having no turn counts as waiting until closing.
pub fn Offer.minutes_saved(self) -> Int {
  @gains.sum(gain => (gain.from else @schedule.closing) - gain.to)
}
