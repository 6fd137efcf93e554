// The state of the queue of requests: what's chosen for each, and the ways to answer them. The
// suggested move is worked out here too, beside the advice.
import ./advice { recommend, to_decline }
import ./briefing { Briefing }
import ./delays { Delay }
import ./desk
import ./extension { Extension, seat_changes }
import ./room { Request }
import ./schedule { Visitor }
import ./suggestion { suggest }
import ./trial { delays_from }

// What the librarian has chosen for a request, in place of the advice.
data Draft { request: Request, extension: Extension }

// It's still the same request once its person has been corrected.
fn Draft.is_for(self, request: Request) -> Bool {
  @request.visitor.id == request.visitor.id
    and Request { ..@request, visitor: request.visitor } == request
}

var drafts: List<Draft> = []

live advice = recommend(desk.room)
pub live briefings = briefing.briefings(desk.room, @advice)
pub live suggested = suggest(desk.room)

// Extensions that each delay nobody can still delay someone together.
pub live delays_if_all_advised = delays_from(desk.room, @advice)

pub fn choice_for(briefing: Briefing) -> Extension {
  draft = @drafts.first_where(it => it.is_for(briefing.request))
  draft?.extension else briefing.advised else briefing.request.in_full(:stay)
}

pub fn choose(request: Request, extension: Extension) {
  forget_choice(request)
  @drafts.push(Draft { request, extension })
}

pub fn forget_choice(request: Request) { @drafts.retain(draft => not draft.is_for(request)) }

pub fn forget_all_choices() { @drafts.clear() }

// A choice outlasts the ticks of the clock, but not its request, nor the people that it would move.
task forget_outdated_choices {
  restart on desk.room

  @drafts.retain(
    draft => desk.room.requests.any(it => draft.is_for(it)) and is_still_offered(draft.extension)
  )
}

fn is_still_offered(extension: Extension) -> Bool {
  extension.seating == :stay
    or seat_changes(desk.room.schedule, extension.visitor, desk.room.now).has(extension.seating)
}

pub fn grant(extension: Extension, shown: [Delay]) { desk.run(:answer([extension], [], shown)) }

pub fn grant_anyway(extension: Extension, shown: [Delay]) {
  desk.run(:grant_anyway(extension, shown))
}

pub fn decline(visitor: Visitor) { desk.run(:answer([], [visitor], [])) }

// The advice is granted in its own order, which is the one that's proved, and not in the queue's.
pub fn follow_all_advice(shown: [Delay]) {
  desk.run(:answer(@advice, to_decline(desk.room, @advice), shown))
}
