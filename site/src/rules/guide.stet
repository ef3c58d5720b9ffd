// The guide, which keeps up with a visit and can't change it.
import ./outlook { Outlook }
import ./visit { Visit }

// It has an outlook even while it's off, so that it can come on in the middle of a hold.
pub type Guide { pub readonly is_on: Bool, outlook: Outlook? = none }

pub fn Guide.new(is_on: Bool) -> Guide { Guide { is_on } }

// It has an outlook just during a hold, and that one is at this very moment of it.
pub spec fn Guide.is_at(self, visit: Visit) -> Bool {
  (@outlook is not none) == (visit.phase is :holding(_))
    and if @outlook is some(ahead) { ahead.is_at(visit) }
}

// All that the page may show of what's coming.
pub fn Guide.showing(self) -> Outlook? { if @is_on { @outlook } else { none } }

pub fn Guide.turn(edit self, is_on: Bool) { @is_on = is_on }

// Catches up with a visit that has just taken one step.
pub fn Guide.follow(edit self, visit: Visit) {
  if visit.phase is not :holding(_) {
    @outlook = none
  } else if edit @outlook is some(ahead) {
    ahead.advance()
  } else {
    @outlook = Outlook(visit)
  }
}
