// Brings a drawing of a connector into one orientation, by its view and its corner marker.
import ./labels { Label }

pub type View = top | underside

// A place in a drawing, counted from its top left pin.
pub data Spot { row: Int, column: Int }

// The pins as they lie on the page. Each spot holds the label of the pin that's drawn there.
pub data Drawing { rows: List<List<Label>>, markers: List<Spot>, view: View? }
  where is_two_wide(rows)

fn is_two_wide(rows: [List<Label>]) -> Bool {
  if rows.is_empty() { return false }
  width = rows[0].size
  width > 0 and (rows.size == 2 or width == 2) and rows.all(row => row.size == width)
}

pub fn Drawing.height(self) -> Int { @rows.size }
pub fn Drawing.width(self) -> Int { @rows[0].size }

pub type Side = left | right

// A connector as it sits in the stack. The marked pin comes first and then the one across from it,
// and the rest follow in pairs. `marked_side` is where the marked pin is when the connector is seen
// from the top with its marked end up. One or two pairs can always be held so that it's on the
// left.
pub data Pinout { pins: List<Label>, marked_side: Side }

pub table Undetermined | advice: Str {
  no_view              | "it needs `view: top` or `view: underside`"
  no_marker            | "draw the pin in the marked corner as * in place of o"
  several_markers      | "more than one pin is drawn as *"
  not_in_a_corner      | "the pin that's drawn as * isn't in a corner"
}

pub fn orient(drawing: Drawing) -> Pinout {
  claim succeeds == is_determined(drawing)
  claim if succeeds { result.pins.size == drawing.height() * drawing.width() }
  claim if succeeds { result.pins[0] == label_at(drawing, drawing.markers[0]) }

  claim if succeeds {
    (result.marked_side == :left) == (result.pins.size <= 4 or runs_counterclockwise(drawing))
  }

  // The two lemmas at the end of this file carry this over to every other way to draw it.
  claim if succeeds and drawing.view == :top and drawing.markers[0] == Spot { row: 0, column: 0 } {
    is_read_in_pairs(drawing, result)
  }

  frame = frame_of(drawing)
  pins = List.filled_by(frame.pin_count(), pin => label_at(drawing, frame.spot_of(pin)))
  Pinout { pins, marked_side: frame.marked_side() }
}

fn label_at(drawing: Drawing, spot: Spot) -> Label { drawing.rows[spot.row][spot.column] }

// All that decides where a drawing's pins end up.
data Frame { height: Size, width: Size, view: View, is_marked_below: Bool, is_marked_right: Bool }
  where height > 0 and width > 0 and (height == 2 or width == 2)

fn frame_of(drawing: Drawing) -> Frame {
  view = drawing.view else fail Undetermined.no_view
  marker = drawing.markers.first() else fail Undetermined.no_marker
  if drawing.markers.size > 1 { fail Undetermined.several_markers }

  height = drawing.height()
  width = drawing.width()
  is_marked_below = marker.row != 0
  is_marked_right = marker.column != 0
  if is_marked_below and marker.row != height - 1 { fail Undetermined.not_in_a_corner }
  if is_marked_right and marker.column != width - 1 { fail Undetermined.not_in_a_corner }
  Frame { height, width, view, is_marked_below, is_marked_right }
}

fn Frame.pin_count(self) -> Int {
  2 * if @width == 2 { @height } else { @width }
}

// Whether the drawing's rows become columns when it's redrawn from the top, with the marker at the
// top left.
fn Frame.swaps_axes(self) -> Bool {
  needs_quarter_turn = @is_marked_below != @is_marked_right
  needs_quarter_turn != (@view == :underside)
}

// A square has no long side, so only the view and the marker say which way its pairs lie.
fn Frame.has_pairs_in_rows(self) -> Bool {
  if @height == @width { not @swaps_axes() } else { @width == 2 }
}

fn Frame.marked_side(self) -> Side {
  if @pin_count() == 2 or @has_pairs_in_rows() != @swaps_axes() { :left } else { :right }
}

// Returns where a pin is drawn, given its position in the Pinout.
fn Frame.spot_of(self, pin: Int) -> Spot {
  (down, across) = if @has_pairs_in_rows() { (pin / 2, pin % 2) } else { (pin % 2, pin / 2) }
  Spot {
    row: if @is_marked_below { @height - 1 - down } else { down },
    column: if @is_marked_right { @width - 1 - across } else { across },
  }
}

spec fn is_determined(drawing: Drawing) -> Bool {
  drawing.view is not none
    and drawing.markers.size == 1
    and (drawing.markers[0].row == 0 or drawing.markers[0].row == drawing.height() - 1)
    and (drawing.markers[0].column == 0 or drawing.markers[0].column == drawing.width() - 1)
}

// Whether someone who looks down on the stack, and follows the connector's long edge away from the
// marked pin, goes counterclockwise around it. A connector and its mirror image differ in this.
pub spec fn runs_counterclockwise(drawing: Drawing) -> Bool {
  // The long edge and the short edge as arrows from the marker. On the page, y points up.
  x = if drawing.markers[0].column == 0 { 1 } else { -1 }
  y = if drawing.markers[0].row == 0 { -1 } else { 1 }
  (long, short) = if drawing.width() > drawing.height() {
    ((x, 0), (0, y))
  } else {
    ((0, y), (x, 0))
  }

  turn = long.0 * short.1 - long.1 * short.0
  if drawing.view == :top { turn > 0 } else { turn < 0 }
}

// Each drawn label is on a pin of its own, in order from the top left.
spec fn is_read_in_pairs(drawing: Drawing, pinout: Pinout) -> Bool {
  if drawing.width() == 2 {
    pinout.marked_side == :left and every pair, row in drawing.rows {
      pinout.pins[2 * pair] == row[0] and pinout.pins[2 * pair + 1] == row[1]
    }
  } else {
    (pinout.marked_side == :right) == (drawing.width() > 1) and every pair in 0..drawing.width() {
      pinout.pins[2 * pair] == drawing.rows[0][pair]
        and pinout.pins[2 * pair + 1] == drawing.rows[1][pair]
    }
  }
}

// `b` shows `a` from the other side, as if the board had been turned like a page.
spec fn is_other_side(a: Drawing, b: Drawing) -> Bool {
  b.height() == a.height()
    and b.width() == a.width()
    and b.view != a.view
    and b.markers[0].row == a.markers[0].row
    and b.markers[0].column == a.width() - 1 - a.markers[0].column
    and every row in 0..a.height() {
      every column in 0..a.width() { b.rows[row][column] == a.rows[row][a.width() - 1 - column] }
    }
}

// `b` shows `a` after a quarter turn clockwise.
spec fn is_turned(a: Drawing, b: Drawing) -> Bool {
  b.height() == a.width()
    and b.width() == a.height()
    and b.view == a.view
    and b.markers[0].row == a.markers[0].column
    and b.markers[0].column == a.height() - 1 - a.markers[0].row
    and every row in 0..b.height() {
      every column in 0..b.width() { b.rows[row][column] == a.rows[a.height() - 1 - column][row] }
    }
}

// These two moves, repeated, give all eight ways to draw a connector.
pub proof fn the_other_side_changes_nothing(a: Drawing, b: Drawing) {
  require is_determined(a), is_determined(b), is_other_side(a, b)
  claim orient(a) == orient(b)
}

pub proof fn a_turn_changes_nothing(a: Drawing, b: Drawing) {
  require is_determined(a), is_determined(b), is_turned(a, b)
  claim orient(a) == orient(b)
}

// A wrong view, or a footprint that's mirrored, shows on any connector of more than four pins.
pub proof fn a_mirror_image_shows(a: Drawing, b: Drawing) {
  require is_determined(a), is_determined(b), a.height() * a.width() > 4
  require b.height() == a.height(), b.width() == a.width()

  spec marker = a.markers[0]
  spec across = Spot { row: marker.row, column: a.width() - 1 - marker.column }
  spec has_wrong_view = b.view != a.view and b.markers[0] == marker
  spec is_mirrored = b.view == a.view and b.markers[0] == across
  claim if has_wrong_view or is_mirrored { orient(a).marked_side != orient(b).marked_side }
}
