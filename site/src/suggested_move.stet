// The move that's suggested above the line.
import icons { Icon }
import ./desk
import ./offers { Offer }
import ./preview
import ./words { span }

// It can appear under a pointer that's at rest, just as the librarian looks for what they've done.
// So the preview waits for the pointer to move.
pub view SuggestedMove(offer: Offer) {
  <div
    class="suggestion"
    class.previewed={preview.current?.subject == preview.Subject.move(offer.move)}
    role="group"
    aria-label="Suggested move"
    on.pointermove={preview.point_at(:move(offer.move))}
    on.pointerleave={preview.point_at(none)}
    on.focusin={preview.focus(:move(offer.move))}
    on.focusout={preview.focus(none)}
  >
    <div>
      <p>
        <b>"If {words.move(offer.move)}, "</b>
        "that saves {span(offer.minutes_saved())} of waiting, and delays nobody."
      </p>
      <ul>
        for gain in offer.gains key gain.waiter.visitor.id { <li>{words.gain(gain)}</li> }
      </ul>
    </div>

    // It shows no delay, so it's refused if the room has changed and it would now cause any.
    <button on.click={desk.run(:move(offer.move, []))}>
      <Icon name={icons.arrow_right_left}/>"Make this move"
    </button>
  </div>
}
