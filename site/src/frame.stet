// The part of the road that's in view. It's in fractions of a meter, so that it pans smoothly.
import ./ledger { Stretch }

const closest = 100.0

pub data Frame { from: F64, length: F64 }

pub fn Frame.of(stretch: Stretch) -> Frame {
  Frame { from: F64(stretch.from), length: F64(stretch.length()) }
}

// The nearest frame that shows only road, and isn't zoomed in too far.
pub fn Frame.on(self, road: Stretch) -> Frame {
  length = allowed_length(@length, road)
  from = @from + (@length - length) / 2.0
  Frame { from: max(min(from, F64(road.to) - length), F64(road.from)), length }
}

// Magnifies by `zoom`, and takes what was at `grabbed` to `dropped`. Those go from 0 at the left of
// the frame to 1 at its right.
pub fn Frame.moved(self, grabbed: F64, dropped: F64, zoom: F64, road: Stretch) -> Frame {
  if zoom <= 0.0 { return Frame.of(road) }
  length = allowed_length(@length / zoom, road)
  Frame { from: @from + grabbed * @length - dropped * length, length }.on(road)
}

pub fn Frame.is_closest(self) -> Bool { @length <= closest }

fn allowed_length(length: F64, road: Stretch) -> F64 {
  min(max(length, closest), F64(road.length()))
}
