// The state of the queue of requests, and the ways to answer them.
import ./briefing
import ./desk
import ./extension { Extension }
import ./schedule { Visitor }

pub live briefings = briefing.briefings(desk.room)

pub fn grant(extension: Extension) { desk.run(:answer([extension], [])) }

pub fn decline(visitor: Visitor) { desk.run(:answer([], [visitor])) }

pub fn follow_all_advice() {
  granted = @briefings.filter_map(it => it.advised)
  declined = @briefings.filter(it => it.advised is none).map(it => it.request.visitor)
  desk.run(:answer(granted, declined))
}
