// All that the librarian is told about a request, and the words that it's told in.
import ./advice { in_the_way, up_for_advice }
import ./extension { Extension, Seating, longest_extension }
import ./outlook { Outlook, outlook, solutions }
import ./room { Request, Room }
import ./schedule { Visitor }
import ./trial { verdict_on }
import ./words { span }

const most_solutions = 3
pub const most_named = 5

pub data Briefing {
  request: Request,
  // What each length would do if nobody changed seats.
  staying: Outlook,
  solutions: List<Seating>,
  advised: Extension?,
  // It's too far down the queue to have advice yet.
  awaits_advice: Bool,
  // Those for whose requests' sake the advice passes over something better.
  yields_to: List<Visitor> = [],
}

pub fn briefings(room: Room, advice: [Extension]) -> List<Briefing> {
  // Every request has its card, in order, with its own outlook and its own part of the advice.
  claim result.size == room.requests.size
  claim every index, request in room.requests {
    card = result[index]
    card.request == request
      and card.staying == outlook(room, request.visitor.id, :stay)
      and card.solutions == solutions(room, request)
      and card.awaits_advice != up_for_advice(room).has(request)
      and if card.advised is some(advised) {
        advice.has(advised) and advised.visitor == request.visitor.id
      } else {
        every extension in advice { extension.visitor != request.visitor.id }
      }
  }

  room.requests.map(request => briefing_on(room, advice, request))
}

fn briefing_on(room: Room, advice: [Extension], request: Request) -> Briefing {
  var card = Briefing {
    request,
    staying: outlook(room, request.visitor.id, :stay),
    solutions: solutions(room, request),
    advised: advice.first_where(extension => extension.visitor == request.visitor.id),
    awaits_advice: not up_for_advice(room).has(request),
  }

  card.yields_to = in_the_way(room, advice, card.passed_over(room))
  card
}

// What the card shows to be better than its advice. That's each solution that it offers ahead of
// the advice. If it has none, it's the same time without a move, or else a minute more.
fn Briefing.passed_over(self, room: Room) -> List<Extension> {
  if @awaits_advice { return [] }
  seatings: List<Seating> = if @is_harmless() { [:stay] } else { @offered_solutions() }
  solving = seatings.map(seating => @request.in_full(seating))
  if not solving.is_empty() {
    return solving[..solving.find_where(it => it == @advised) else solving.size]
  }

  if @advised is some(moving) and moving.seating != :stay {
    own_seat = @staying.verdicts[moving.minutes - 1] else return []
    is_as_good = own_seat == :harmless or own_seat == verdict_on(room, [moving])
    return if is_as_good { [Extension { ..moving, seating: :stay }] } else { [] }
  }

  minutes = (@advised?.minutes else 0) + 1
  if minutes > @request.minutes or @staying.verdicts[minutes - 1] is none | some(:over_limit) {
    return []
  }

  [Extension { visitor: @request.visitor.id, minutes }]
}

fn Briefing.offered_solutions(self) -> List<Seating> {
  @solutions[..min(@solutions.size, most_solutions)]
}

pub fn Briefing.is_harmless(self) -> Bool { @staying.verdicts[@request.minutes - 1] == :harmless }

// The seatings to choose among: staying, a few that solve it, and those that are advised or chosen.
pub fn Briefing.seatings(self, chosen: Seating) -> List<Seating> {
  var seatings: List<Seating> = [:stay]
  if not @is_harmless() { seatings.extend(@offered_solutions()) }

  for seating in [@advised?.seating else :stay, chosen] {
    if not seatings.has(seating) { seatings.push(seating) }
  }

  seatings
}

// This names the computer, since more may be harmless at another.
pub fn Briefing.harmless_words(self, room: Room) -> Text {
  booking = words.booking_of(room.schedule, @request.visitor.id) else return "None"
  length = if @staying.longest_harmless == 0 { "None" } else { span(@staying.longest_harmless) }
  "{length} at {words.pc(booking.computer)}"
}

// What happens beyond the longest harmless extension. Those who'd be delayed soonest come first.
pub fn Briefing.longer_words(self, room: Room, names_all: Bool = false) -> Text {
  at_risk = @staying.at_risk
  named = if names_all { at_risk.size } else { min(at_risk.size, most_named) }
  names = at_risk[..named].map(it => "{it.visitor.name} (from {span(it.minutes)})").join(", ")
  delayed = if named < at_risk.size { "{names} and {at_risk.size - named} more" } else { names }
  if @staying.obstacle is not some(obstacle) {
    if delayed.is_empty() { return "{span(longest_extension)} is the most at one time." }
    return "Would delay {delayed}."
  }

  stop = words.obstacle(obstacle, room.schedule.closing)
  if delayed.is_empty() { return "Would {stop}." }
  "Would delay {delayed}. Over {span(@staying.longest_possible())} would {stop}."
}

pub fn Briefing.seats_words(self, room: Room) -> Text {
  advised_move = if @advised?.seating == :stay { none } else { @advised }
  if @is_harmless() {
    return if advised_move is none { "Not needed." } else { "Only to leave room for {@whose()}." }
  }

  if @solutions.first() is some(seating) {
    return "Solves it: {words.seating(room.schedule, @request.in_full(seating))}."
  }

  if advised_move is none { return "Wouldn’t solve it." }
  if @yields_to.is_empty() { return "Helps, but doesn’t solve it." }
  "Wouldn’t solve it, but leaves room for {@whose()}."
}

pub fn Briefing.advice_words(self, room: Room) -> Text {
  if @awaits_advice {
    return "None yet. It comes as the requests above are answered."
  }

  extension = @advised else return "Decline{@reason_for(0)}."
  amount = if extension.minutes == @request.minutes {
    "Grant all {span(extension.minutes)}"
  } else {
    "Shorten to {span(extension.minutes)}"
  }

  if extension.seating != :stay {
    // Otherwise any reason has been given, in the words on changing seats.
    is_another_move = not @is_harmless() and not @solutions.is_empty()
    reason = if is_another_move { @for_others() } else { "" }
    return "{amount}, if {words.seating(room.schedule, extension)}{reason}."
  }

  if extension.minutes < @request.minutes { return "{amount}{@reason_for(extension.minutes)}." }
  if @yields_to.is_empty() {
    "{amount}."
  } else {
    "{amount} without changing seats{@for_others()}."
  }
}

// Why no more than `minutes` is advised.
fn Briefing.reason_for(self, minutes: Size) -> Text {
  if not @yields_to.is_empty() { return @for_others() }
  if @staying.verdicts[minutes] == :over_limit { return ", to keep everyone within the limit" }
  if @staying.obstacle == :closing {
    ", since the room is closing"
  } else {
    ", since the computer is booked"
  }
}

fn Briefing.for_others(self) -> Text {
  if @yields_to.is_empty() { "" } else { ", to leave room for {@whose()}" }
}

fn Briefing.whose(self) -> Text {
  var owners = @yields_to.map(visitor => "{visitor.name}’s")
  last = owners.pop() else panic("advice is only passed over for other advice")
  if owners.is_empty() { "{last} request" } else { "{owners.join(", ")} and {last} requests" }
}
