// What a jump, a key or a release asked for. It's kept as it was made until its seek is sent, since
// the limits may change before then.
pub data Request {
  // Where to seek, if the limits allow it by then.
  place: Duration,
  // How far the viewer tried to go. It's beyond that place if they settled for a thumb that was
  // held short, by releasing it or choosing to stay.
  wanted: Duration,
}

pub fn Request.new(place: Duration) -> Request { Request { place, wanted: place } }
