// Which limit a click or a tap on the tree picks. The row that's under it hears it first, if there
// is one, and then the tree's frame does.
import extra/gestures
import ./hotel { Floor }

pub type RowPicker {
  taps: gestures.Taps,
  // The row that has heard a click, until the frame hears it too.
  row: Floor? = none,
  // The limit that was traced before the last single click.
  traced_before: Floor = 0,
}

pub fn RowPicker.new() -> RowPicker { RowPicker { taps: gestures.Taps.new() } }

pub fn RowPicker.click_row(edit self, limit: Floor) { @row = limit }

// Returns the limit to trace now. A double click zooms, so it undoes the pick of its first half.
pub fn RowPicker.click_frame(edit self, event: PointerEvent, traced: Floor) -> Floor {
  row = @row.take()
  if @taps.is_double(event) { return @traced_before }
  @traced_before = traced
  row else traced
}
