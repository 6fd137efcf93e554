// The moves that are open to a booking, and what each would do to the people who are waiting.
import ./delays { Delay, Gain, delays_between, gains_between, names_the_delayed, names_the_gainers }
import ./extension { Obstacle }
import ./forecast { forecast }
import ./moves { Move, can_be_made, is_tried, moved, moves_of }
import ./room { Room }
import ./schedule { Booking, Schedule }

// A move that can be made, and the room as it would be afterward.
pub data Offer {
  move: Move,
  schedule: Schedule,
  turns: List<Booking?>,
  gains: List<Gain>,
  delays: List<Delay>,
}

pub fn try_move(room: Room, move: Move) -> Offer fails Obstacle {
  try_against(room, room.turns(), move)
}

// `told` is the room's own turns, which a search works out just once.
pub fn try_against(room: Room, told: [Booking?], move: Move) -> Offer fails Obstacle {
  proved require told == room.turns()
  claim succeeds == can_be_made(room.schedule, move, room.now)
  claim if succeeds { result.move == move and is_true(room, result) }

  schedule = moved(room.schedule, move, room.now)
  turns = forecast(schedule, room.line, room.now)
  Offer {
    move,
    schedule,
    turns,
    gains: gains_between(room.line, told, turns),
    delays: delays_between(room.line, told, turns),
  }
}

// It has the move's own schedule and turns, and names just those whose turn would change.
pub spec fn is_true(room: Room, offer: Offer) -> Bool {
  moved(room.schedule, offer.move, room.now) returns schedule
    and offer.schedule == schedule
    and offer.turns == forecast(offer.schedule, room.line, room.now)
    and names_the_gainers(offer.gains, room.line, room.turns(), offer.turns)
    and names_the_delayed(offer.delays, room.line, room.turns(), offer.turns)
}

pub fn offers_for(room: Room, booking: Booking) -> List<Offer> {
  // Every move of this booking that can be made is offered, and nothing else is.
  claim every move: Move {
    (any offer in result { offer.move == move })
      == (is_tried(room.schedule, booking, room.now, move)
        and can_be_made(room.schedule, move, room.now))
  }

  claim every offer in result { is_true(room, offer) }

  moves_of(room.schedule, booking, room.now).filter_map(move => offer_of(room, move))
}

fn offer_of(room: Room, move: Move) -> Offer? {
  try_move(room, move) catch _ { none }
}

pub fn Offer.needs_anyway(self, limit: Int) -> Bool {
  @delays.any(delay => not delay.is_within(limit))
}

// Having no turn counts as waiting until closing.
pub fn Offer.minutes_saved(self) -> Int {
  @gains.sum(gain => (gain.from else @schedule.closing) - gain.to)
}
