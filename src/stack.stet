// Plugs the boards together, to find which pins meet.
import unicode
import ./labels { Label }
import ./pictures { Picture }

// One connector of the stack, with the picture of it from each board that has it.
pub data Joint { pictures: List<Picture> }
  where pictures.size > 0
    and pictures.all(picture => picture.pinout.pins.size == pictures[0].pinout.pins.size)

pub fn Joint.name(self) -> Str { @pictures[0].connector }
pub fn Joint.pin_count(self) -> Int { @pictures[0].pinout.pins.size }

// Returns the labels of the pins that meet at one position, in the order of the pictures.
pub fn Joint.contact(self, pin: Int) -> List<Label> {
  require 0 <= pin < @pin_count()

  @pictures.map(picture => picture.pinout.pins[pin])
}

pub type Cause = drawn_twice | other_size | mirrored

// Two pictures of one connector that can't both be right.
pub data Misfit { picture: Picture, earlier: Picture, cause: Cause }

pub fn Misfit.reason(self) -> Text {
  title = @picture.title()
  earlier = "{@earlier.title()} ({@earlier.file}:{@earlier.line})"
  match @cause {
    :drawn_twice => "this is a second picture of {earlier}"
    :other_size => "{title} has {@picture.pinout.pins.size} pins, "
      + "but {earlier} has {@earlier.pinout.pins.size}"
    :mirrored => "{title} is the mirror image of {earlier}, so their marked corners can't line up: "
      + "a view or a marker is wrong, or a footprint is mirrored"
  }
}

pub fn connector_key(picture: Picture) -> Text { unicode.name_key(picture.connector) }

pub fn assemble(all: [Picture]) -> List<Joint> {
  // No picture is left out of the joint for its connector.
  claim if succeeds {
    every a in all {
      any joint in result {
        every b in all {
          joint.pictures.has(b) == (connector_key(b) == connector_key(a))
        }
      }
    }
  }

  all.group_by(picture => connector_key(picture)).values().map(group => join(group))
}

fn join(group: [Picture]) -> Joint {
  require group.size > 0
  claim if succeeds { result.pictures == group }

  first = group[0]
  var by_board = Map<Text, Size>()
  for index, picture in group {
    board = unicode.name_key(picture.board)
    if by_board.get(board) is some(earlier) {
      fail Misfit { picture, earlier: group[earlier], cause: :drawn_twice }
    }

    by_board[board] = index

    // A shorter picture isn't lined up at the marker, since a row may be missing from its middle.
    if picture.pinout.pins.size != first.pinout.pins.size {
      fail Misfit { picture, earlier: first, cause: :other_size }
    }

    if picture.pinout.marked_side != first.pinout.marked_side {
      fail Misfit { picture, earlier: first, cause: :mirrored }
    }
  }

  Joint { pictures: group }
}
