// How a thing is kept between two edges, such as a kite between those of the window.

// A stretch of one axis, in thousandths of a drawing unit.
pub data Span { low: Int, high: Int }

// `low` and `high` are in drawing units.
pub fn Span.new(low: F64, high: F64) -> Span {
  Span { low: thousandths(low), high: thousandths(high) }
}

fn thousandths(units: F64) -> Int {
  (units * 1000.0).round().to_int() else panic("an edge isn't a number")
}

// How far this has to move to be within `room`, in drawing units.
pub fn Span.shove_into(self, room: Span) -> F64 { F64(least_shove(self, room)) / 1000.0 }

fn least_shove(body: Span, room: Span) -> Int {
  // If any move would put the body inside, this one does, and none that does is shorter.
  claim every shove: Int {
    if room.low <= body.low + shove and body.high + shove <= room.high {
      room.low <= body.low + result
        and body.high + result <= room.high
        and result.abs() <= shove.abs()
    }
  }

  max(room.low - body.low, 0) + min(room.high - body.high, 0)
}

expect Span(-3.5, 1.0).shove_into(Span(0.0, 10.0)) == 3.5
expect Span(8.0, 12.0).shove_into(Span(0.0, 10.0)) == -2.0
expect Span(0.0, 10.0).shove_into(Span(0.0, 10.0)) == 0.0
