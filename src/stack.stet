// Plugs the boards together, to find which pins meet.
import unicode
import ./labels { Label }
import ./names
import ./pictures { Picture }

// One connector of the stack, with the picture of it from each board that has it. Pictures of one
// connector are called mates, since they plug together.
pub data Joint { pictures: List<Picture> }
  where pictures.size > 0
    and pictures.all(picture => picture.pinout.pins.size == pictures[0].pinout.pins.size)

pub fn Joint.name(self) -> Str { @pictures[0].connector }
pub fn Joint.pin_count(self) -> Int { @pictures[0].pinout.pins.size }

// Returns the labels of the pins that meet at one position, in the order of the pictures.
pub fn Joint.contact(self, pin: Int) -> List<Label> {
  require 0 <= pin < @pin_count()
  claim result == meeting(@pictures, pin)

  @pictures.map(picture => picture.pinout.pins[pin])
}

pub type Cause = drawn_twice | other_size | mirrored

// Two pictures of one connector that can't both be right.
pub data Misfit { picture: Picture, earlier: Picture, cause: Cause }

pub fn Misfit.reason(self) -> Text {
  title = @picture.title()
  earlier = "{@earlier.title()} ({@earlier.file}:{@earlier.line})"
  match @cause {
    :drawn_twice => "this is a second picture of {earlier}"
    :other_size => "{title} has {@picture.pinout.pins.size} pins, "
      + "but {earlier} has {@earlier.pinout.pins.size}"
    :mirrored => "{title} is the mirror image of {earlier}, so their marked corners can't line up: "
      + "a view or a marker is wrong, or a footprint is mirrored"
  }
}

pub fn board_key(picture: Picture) -> Text { names.key(picture.board) }
pub fn connector_key(picture: Picture) -> Text { names.key(picture.connector) }

pub fn assemble(all: [Picture]) -> List<Joint> {
  // Pictures are refused if two of them don't fit, and for no other reason.
  claim succeeds == fit_together(all)
  claim if fails misfit {
    all.has(misfit.picture) and all.has(misfit.earlier) and is_true(misfit)
  }

  // A joint has its connector's pictures once each and in order, and no others.
  claim if succeeds {
    every joint in result {
      joint.pictures == pictures_of(all, connector_key(joint.pictures[0]))
    }
  }

  // No picture is left out of the joint for its connector.
  claim if succeeds {
    every a in all {
      any joint in result {
        every b in all {
          joint.pictures.has(b) == (connector_key(b) == connector_key(a))
        }
      }
    }
  }

  by_connector = all.group_by(picture => connector_key(picture)).values()
  prove every mates in by_connector {
    mates.size > 0 and mates == pictures_of(all, connector_key(mates[0]))
  }

  prove every a in all { by_connector.has(pictures_of(all, connector_key(a))) }
  prove if fit_together(all) {
    every mates in by_connector { all_fit(mates) }
  } by {
    prove every mates in by_connector { all_fit(mates) } by {
      mates_fit(all, connector_key(mates[0]))
    }
  }

  prove if every mates in by_connector { all_fit(mates) } { fit_together(all) } by {
    prove every a in all { fit_on(all, connector_key(a)) } by { mates_fit(all, connector_key(a)) }
  }

  by_connector.map(mates => join(mates))
}

fn join(mates: [Picture]) -> Joint {
  require mates.size > 0
  claim if succeeds { result.pictures == mates }
  claim succeeds == all_fit(mates)
  claim if fails misfit {
    mates.has(misfit.picture) and mates.has(misfit.earlier) and is_true(misfit)
  }

  first = mates[0]
  var by_board = Map<Text, Size>()
  for index, picture in mates {
    invariant every key, at in by_board { at < index and unicode.name_key(mates[at].board) == key }
    invariant every at in 0..index { by_board.get(unicode.name_key(mates[at].board)) == at }

    board = board_key(picture)
    if by_board.get(board) is some(earlier) {
      fail Misfit { picture, earlier: mates[earlier], cause: :drawn_twice }
    }

    by_board[board] = index

    // A shorter picture isn't lined up at the marker, since a row may be missing from its middle.
    if picture.pinout.pins.size != first.pinout.pins.size {
      fail Misfit { picture, earlier: first, cause: :other_size }
    }

    if picture.pinout.marked_side != first.pinout.marked_side {
      fail Misfit { picture, earlier: first, cause: :mirrored }
    }
  }

  Joint { pictures: mates }
}

// Every two pictures of one connector fit.
pub spec fn fit_together(all: [Picture]) -> Bool {
  every i, a in all {
    every j, b in all {
      if i != j and connector_key(a) == connector_key(b) { fits(a, b) }
    }
  }
}

pub spec fn pictures_of(all: [Picture], key: Str) -> [Picture] {
  all.filter(picture => connector_key(picture) == key)
}

// The labels that meet on one contact.
pub spec fn meeting(mates: [Picture], pin: Int) -> [Label] {
  mates.map(picture => label_on(picture, pin))
}

pub spec fn label_on(picture: Picture, pin: Int) -> Label {
  picture.pinout.pins.get(pin) else Label { name: "", role: :unconnected }
}

spec fn all_fit(mates: [Picture]) -> Bool {
  every i, a in mates {
    every j, b in mates { i == j or fits(a, b) }
  }
}

// This doesn't call `board_key`, so that a slip there can't change it too.
spec fn fits(a: Picture, b: Picture) -> Bool {
  unicode.name_key(a.board) != unicode.name_key(b.board)
    and a.pinout.pins.size == b.pinout.pins.size
    and a.pinout.marked_side == b.pinout.marked_side
}

// The cause that the user is given really holds of the two pictures.
spec fn is_true(misfit: Misfit) -> Bool {
  (a, b) = (misfit.picture, misfit.earlier)
  match misfit.cause {
    :drawn_twice => unicode.name_key(a.board) == unicode.name_key(b.board)
    :other_size => a.pinout.pins.size != b.pinout.pins.size
    :mirrored => a.pinout.marked_side != b.pinout.marked_side
  }
}

// Every two pictures of this one connector fit.
spec fn fit_on(all: [Picture], key: Str) -> Bool {
  every i, a in all {
    every j, b in all {
      if i != j and connector_key(a) == key and connector_key(b) == key { fits(a, b) }
    }
  }
}

// Picking out one connector's pictures keeps every pair of them. This is by induction on the list.
proof fn mates_fit(all: [Picture], key: Str) {
  claim all_fit(pictures_of(all, key)) == fit_on(all, key)

  if all.last() is some(last) {
    rest = all[..all.size - 1]
    mates_fit(rest, key)
    mates = pictures_of(rest, key)
    if connector_key(last) == key { prove pictures_of(all, key) == mates + [last] }
  }
}

// Two pictures of one connector are from different boards.
pub proof fn is_on_two_boards(all: [Picture], key: Str) {
  spec mates = pictures_of(all, key)

  require fit_together(all), mates.size > 1

  claim all.has(mates[0]) and connector_key(mates[0]) == key
  claim all.has(mates[1]) and connector_key(mates[1]) == key
  claim board_key(mates[0]) != board_key(mates[1])

  mates_fit(all, key)
}
