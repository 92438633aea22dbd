import ./helpers { read_pictures, refusal }

const heading = "board: A\nconnector: H1\nview: top\n"
const pins = "GND * o NC\nNC o o NC\nNC o o NC\n"

test "a file holds several pictures, whose headings are in any order" {
  second = "View: {each("Underside", "bottom")}\n connector:J 2\nBOARD :  Flight  computer \n{pins}"
  found = read_pictures("{heading}{pins}\n{second}")
  expect found.map(picture => "{picture.line} {picture.title()} {picture.pinout.marked_side}")
    == ["1 A's H1 left", "8 Flight computer's J 2 right"]
}

test "a picture says which board and connector it shows" {
  expect refusal(read_pictures, each("", "# nothing\n")) == "1: there's no picture here"
  expect refusal(read_pictures, "{each("", "board:\n")}{pins}")
    == "1: a picture needs `board: NAME` above it"
  expect refusal(read_pictures, "board: A\n{pins}")
    == "1: a picture needs `connector: NAME` above it"
}

test "a heading needs a drawing" {
  expect refusal(read_pictures, heading) == "1: this heading has no drawing below it"
  expect refusal(read_pictures, "{heading}{heading}{pins}")
    == "4: this picture already has a `board:` line"
}

test "a view isn't assumed, inherited or chosen from two" {
  view = each("", "view:\n", "view: side\n", "view: top underside\n")
  expect refusal(read_pictures, "{heading}{pins}board: B\nconnector: H1\n{view}{pins}")
    == "7: can't tell which way B's H1 faces: it needs `view: top` or `view: underside`"
  expect refusal(read_pictures, "{heading}view: underside\n{pins}")
    == "4: this picture already has a `view:` line"
}

test "two drawings under one heading are refused" {
  expect refusal(read_pictures, "{heading}{pins}\n{pins}")
    == "1: can't tell which way A's H1 faces: more than one pin is drawn as *"
}

test "a name may still have a number sign or a dash in it" {
  name = each("Header #2", "EPS-2", "J1-A", "J1 - A", "J1---A", "J+")
  expect read_pictures("{heading.replace("H1", name)}{pins}")[0].connector == name
  expect read_pictures("{heading.replace("A", name)}{pins}")[0].board == name
  expect refusal(read_pictures, "{heading.replace("A", "Power -- rev B # old")}{pins}")
    == "1: a board's name can't have a comment or an outline beside it"
}
