// All that the librarian is told about a request, and the words that it's told in.
import ./advice { up_for_advice }
import ./extension { Extension, Seating, longest_extension }
import ./outlook { Outlook, outlook, solutions }
import ./room { Request, Room }
import ./trial { verdict_on }
import ./words { span }

const most_solutions = 3
pub const most_named = 5

pub data Briefing {
  request: Request,
  // What each length would do if nobody changed seats.
  staying: Outlook,
  solutions: List<Seating>,
  advised: Extension?,
  // It's too far down the queue to have advice yet.
  awaits_advice: Bool,
}

pub fn briefings(room: Room, advice: [Extension]) -> List<Briefing> {
  // Every request has its card, in order, with its own outlook and its own part of the advice.
  claim result.size == room.requests.size
  claim every index, request in room.requests {
    card = result[index]
    card.request == request
      and card.staying == outlook(room, request.visitor.id, :stay)
      and card.solutions == solutions(room, request)
      and card.awaits_advice != up_for_advice(room).has(request)
      and if card.advised is some(advised) {
        advice.has(advised) and advised.visitor == request.visitor.id
      } else {
        every extension in advice { extension.visitor != request.visitor.id }
      }
  }

  room.requests.map(request => Briefing {
    request,
    staying: outlook(room, request.visitor.id, :stay),
    solutions: solutions(room, request),
    advised: advice.first_where(extension => extension.visitor == request.visitor.id),
    awaits_advice: not up_for_advice(room).has(request),
  })
}

pub fn Briefing.is_harmless(self) -> Bool { @staying.verdicts[@request.minutes - 1] == :harmless }

// The seatings to choose among: staying, a few that solve it, and those that are advised or chosen.
pub fn Briefing.seatings(self, chosen: Seating) -> List<Seating> {
  var seatings: List<Seating> = [:stay]
  if not @is_harmless() {
    seatings.extend(@solutions[..min(@solutions.size, most_solutions)])
  }

  for seating in [@advised?.seating else :stay, chosen] {
    if not seatings.has(seating) { seatings.push(seating) }
  }

  seatings
}

// This names the computer, since more may be harmless at another.
pub fn Briefing.harmless_words(self, room: Room) -> Text {
  booking = words.booking_of(room.schedule, @request.visitor.id) else return "None"
  length = if @staying.longest_harmless == 0 { "None" } else { span(@staying.longest_harmless) }
  "{length} at {words.pc(booking.computer)}"
}

// What happens beyond the longest harmless extension. Those who'd be delayed soonest come first.
pub fn Briefing.longer_words(self, room: Room, names_all: Bool = false) -> Text {
  at_risk = @staying.at_risk
  named = if names_all { at_risk.size } else { min(at_risk.size, most_named) }
  names = at_risk[..named].map(it => "{it.visitor.name} (from {span(it.minutes)})").join(", ")
  delayed = if named < at_risk.size { "{names} and {at_risk.size - named} more" } else { names }
  if @staying.obstacle is not some(obstacle) {
    if delayed.is_empty() { return "{span(longest_extension)} is the most at one time." }
    return "Would delay {delayed}."
  }

  stop = words.obstacle(obstacle, room.schedule.closing)
  if delayed.is_empty() { return "Would {stop}." }
  "Would delay {delayed}. Over {span(@staying.longest_possible())} would {stop}."
}

pub fn Briefing.seats_words(self, room: Room) -> Text {
  advised_move = if @advised?.seating == :stay { none } else { @advised }
  if @is_harmless() {
    return if advised_move is none {
      "Not needed."
    } else {
      "Only to leave room for the other requests."
    }
  }

  if @solutions.first() is some(seating) {
    return "Solves it: {words.seating(room.schedule, @request.in_full(seating))}."
  }

  moving = advised_move else return "Wouldn’t solve it."
  if @staying.verdicts[moving.minutes - 1] is some(own_seat)
      and (own_seat == :harmless or own_seat == verdict_on(room, [moving])) {
    return "Wouldn’t solve it, but leaves room for the other requests."
  }

  "Helps, but doesn’t solve it."
}

pub fn Briefing.advice_words(self, room: Room) -> Text {
  if @awaits_advice {
    return "None yet. It comes as the requests above are answered."
  }

  extension = @advised else return "Decline{@reason_for(0)}."
  amount = if extension.minutes == @request.minutes {
    "Grant all {span(extension.minutes)}"
  } else {
    "Shorten to {span(extension.minutes)}"
  }

  if extension.seating != :stay {
    return "{amount}, if {words.seating(room.schedule, extension)}."
  }

  if extension.minutes == @request.minutes { return "{amount}." }
  "{amount}{@reason_for(extension.minutes)}."
}

// Why no more than `minutes` is advised.
fn Briefing.reason_for(self, minutes: Size) -> Str {
  one_more = @staying.verdicts[minutes]
  if not @solutions.is_empty() or one_more is some(:harmless | :within_limit) {
    return ", to leave room for the other requests"
  }

  if one_more == :over_limit { return ", to keep everyone within the limit" }
  if @staying.obstacle == :closing {
    ", since the room is closing"
  } else {
    ", since the computer is booked"
  }
}
