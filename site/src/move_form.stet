// The form that moves a booking to another computer.
import ./commands { Command }
import ./desk
import ./form_parts { CommandDialog }
import ./moves { Move }
import ./offers { Offer, offers_for }
import ./schedule { Booking, Computer, Equipment }
import ./words { clock, pc }

// The form follows the booking with this person and start, wherever it is by now.
pub view MoveForm(visitor: Int, start: Int, on.close) {
  var chosen: Move? = none

  live booking =
    desk.room.schedule.bookings.first_where(it => it.visitor.id == visitor and it.start == start)
  live offers = @booking.map(it => offers_for(desk.room, it)) else []

  // The room can change while the form is open, and then nothing may be chosen.
  live offer = @offers.first_where(it => it.move == @chosen)
  live is_over_limit = @offer?.needs_anyway(desk.room.limit) == true

  fn command() -> Command? {
    Offer { move, delays, .. } = try @offer
    if @is_over_limit { :move_anyway(move, delays) } else { :move(move, delays) }
  }

  // A refusal often takes the chosen computer off the list. It stays to say why, while the
  // librarian chooses another.
  <CommandDialog
    title="Move to another computer"
    action_label={if @is_over_limit { "Move anyway" } else { "Move" }}
    is_risky={@is_over_limit}
    refusal_shown={:until_closed}
    command={command()}
    on.close={on.close()}
  >
    if @booking is some(booking) {
      <p>{words.booking(booking, desk.room.now)}</p>
      if @offers.is_empty() {
        <p class="alert warning" role="status">{why_not(booking)}</p>
      } else {
        <div class="choices" role="radiogroup" aria-label="Where to">
          for it in @offers key (it.move.destination(), it.move is :swap(_, _)) {
            <Choice offer={it} is_chosen={it.move == @chosen} on.choose={@chosen = it.move}/>
          }
        </div>
      }
    } else {
      <p class="alert warning" role="status">"That booking is no longer in the room."</p>
    }
  </CommandDialog>
}

view Choice(offer: Offer, is_chosen: Bool, on.choose) {
  place = pc(offer.move.destination())
  title = if offer.move is :swap(_, partner) {
    "Swap with {partner.visitor.name} at {place}"
  } else {
    "To {place}"
  }

  <div class="choice" role="group" aria-label="Choice: {title}">
    <label>
      <input type="radio" name="move" checked={is_chosen} on.change={on.choose()}/><b>{title}</b>
    </label>
    <ul>
      for gain in offer.gains key gain.waiter.visitor.id {
        <li class="gain">{words.gain(gain)}</li>
      }
      for delay in offer.delays key delay.waiter.visitor.id {
        <li class="delay" class.over={not delay.is_within(desk.room.limit)}>
          {words.delay(delay)}
        </li>
      }
      if offer.gains.is_empty() and offer.delays.is_empty() { <li>"Nobody’s turn changes."</li> }
    </ul>
  </div>
}

fn why_not(booking: Booking) -> Text {
  (needs, now) = (booking.visitor.needs, desk.room.now)
  var others = copy desk.room.schedule.computers
  _ = others.remove(booking.computer)
  if not others.any(it => it.suits(needs)) {
    if needs == Equipment {} { return "There’s no other working computer." }
    is_one_broken = others.any(it => Computer { equipment: it.equipment }.suits(needs))
    return "No other {if is_one_broken { "working " } else { "" }}computer has {words.needed(needs)}."
  }

  which = if needs == Equipment {} { "" } else { " with {words.needed(needs)}" }
  swaps = if booking.start <= now { ", and no swap works for both people" } else { "" }
  "No other computer{which} is free from {clock(max(booking.start, now))} to {clock(booking.end)}{swaps}."
}
