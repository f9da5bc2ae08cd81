// Remembers what a viewer asked for, since the limits may change before it's sought.

pub data Request {
  // Where to seek, if the limits allow it by then.
  place: Duration,
  // How far the viewer tried to go. It's beyond that place if they settled for a thumb held short.
  wanted: Duration,
  // Whether a section that stops it may leave a destination.
  may_carry_on: Bool = true,
}

pub fn Request.new(place: Duration, may_carry_on: Bool = true) -> Request {
  Request { place, wanted: place, may_carry_on }
}

pub spec fn Request.is_for(self, place: Duration) -> Bool { @place == place and @wanted == place }
