// The one move or swap that would shorten the line's wait the most, at nobody's expense.
import ./delays { is_no_later }
import ./forecast { extras }
import ./moves { Move, moves_of }
import ./offers { Offer, is_true, try_against }
import ./room { Room }

// Less than this isn't worth troubling anyone for.
const least_minutes_saved = 10

pub fn suggest(room: Room) -> Offer? {
  // It makes nobody's turn later, and saves at least 10 minutes.
  claim if result is some(best) {
    is_true(room, best)
      and best.minutes_saved() >= 10
      and every place in 0..room.line.size { is_no_later(room.turns()[place], best.turns[place]) }
  }

  // No other that would do so ranks ahead of it.
  claim every move in candidates(room) {
    if try_against(room, room.turns(), move) returns offer
        and offer.delays.is_empty()
        and offer.minutes_saved() >= 10 {
      result is some(best) and rank(room, best) <= rank(room, offer)
    }
  }

  if room.line.is_empty() { return none }

  told = room.turns()
  var best: Offer? = none
  for move in candidates(room) {
    offer = try_against(room, told, move) catch _ { continue }
    if not offer.delays.is_empty() or offer.minutes_saved() < least_minutes_saved { continue }
    if best is some(rival) and rank(room, rival) <= rank(room, offer) { continue }
    best = offer
  }

  best
}

// A swap is the same from either side, so it's tried once, as a move to the plainer computer.
fn candidates(room: Room) -> List<Move> {
  claim every booking in room.schedule.bookings {
    every move in moves_of(room.schedule, booking, room.now) {
      result.has(move)
        or (move is :swap(_, partner)
          and (partner.computer == booking.computer or result.has(:swap(partner, booking))))
    }
  }

  room.schedule.bookings
    .flat_map(booking => moves_of(room.schedule, booking, room.now))
    .filter(move => {
      not (move is :swap(_, _))
        or plainness(room, move.destination()) < plainness(room, move.booking().computer)
    })
}

// The lowest is the best.
fn rank(room: Room, offer: Offer) -> (Int, Int, (Int, Int), Int, Int) {
  (move, booking) = (offer.move, offer.move.booking())
  (
    -offer.minutes_saved(),
    people_unseated(move),
    plainness(room, move.destination()),
    booking.computer,
    booking.start,
  )
}

fn plainness(room: Room, computer: Size) -> (Int, Int) {
  (extras(room.schedule.computers[computer]), computer)
}

table people_unseated(move: Move) -> Int {
  :pending(_, _) => 0
  :session(_, _) => 1
  :swap(_, _)    => 2
}
