// The guide, which keeps up with a visit and can't change it.
import ./outlook { Outlook }
import ./visit { Visit }

// It has an outlook even while it's off, so that it can come on in the middle of a hold.
// `was_seen` says whether it has been on during any hold of this visit.
pub type Guide {
  pub readonly is_on: Bool,
  pub readonly was_seen: Bool = false,
  outlook: Outlook? = none,
}
  // Whenever it has something to show, it has been seen, and nothing takes that back.
  claim if @showing() is not none { @was_seen }
  claim every pub method { @was_seen == (old @was_seen or @showing() is not none) }

pub fn Guide.new(is_on: Bool) -> Guide { Guide { is_on } }

// It has an outlook just during a hold, and that one is at this very moment of it.
pub spec fn Guide.is_at(self, visit: Visit) -> Bool {
  (@outlook is not none) == (visit.phase is :holding(_))
    and if @outlook is some(ahead) { ahead.is_at(visit) }
}

// All that the page may show of what's coming.
pub fn Guide.showing(self) -> Outlook? {
  if @is_on { @outlook } else { none }
}

pub fn Guide.turn(edit self, is_on: Bool) {
  @is_on = is_on
  if @is_on and @outlook is not none { @was_seen = true }
}

// Catches up with a visit that has just taken one step.
pub fn Guide.follow(edit self, visit: Visit) {
  proved require if visit.phase is :holding(_) and @outlook is some(ahead) {
    ahead.now < ahead.end()
  }

  if visit.phase is not :holding(_) {
    @outlook = none
  } else if edit @outlook is some(ahead) {
    ahead.advance()
  } else {
    @outlook = Outlook(visit)
    if @is_on { @was_seen = true }
  }
}
