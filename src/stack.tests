import ./helpers { read_pictures }

const from_top = "view: top\na nc * o b nc\nc nc o o d nc\ne nc o o f nc\n"
const from_below = "view: underside\nB nc o * A nc\nD nc o o C nc\nF nc o o E nc\n"

fn heading(board: Str, connector: Str) -> Text { "board: {board}\nconnector: {connector}\n" }

// Returns the names that meet on each connector, or why the pictures don't fit.
fn meetings(text: Str) -> Text {
  joints = assemble(read_pictures(text)) catch Misfit(misfit) { return misfit.reason() }
  var found = List<Text>()
  for joint in joints {
    found.push("{joint.name()}:")
    for pin in 0..joint.pin_count() { found.push(joint.contact(pin).map(it => it.name).join("")) }
  }

  found.join(" ")
}

test "pins meet across views, on the connector of the same name" {
  text =
    heading("P", "H1") + from_top + heading("P", "H2") + from_top + heading("Q", "h1") + from_below
  expect meetings(text) == "H1: aA bB cC dD eE fF H2: a b c d e f"
}

test "a board has one picture of a connector" {
  expect meetings(heading("P", "H1") + from_top + heading("p", "H1") + from_below)
    == "this is a second picture of P's H1 (f:1)"
}

test "pictures of different lengths don't fit" {
  expect meetings(heading("P", "H1") + from_top + heading("Q", "H1") + from_top + "NC o o NC")
    == "Q's H1 has 8 pins, but P's H1 (f:1) has 6"
}

test "a wrong view is caught" {
  wrong = from_below.replace("underside", "top")
  expect meetings(heading("P", "H1") + from_top + heading("Q", "H1") + wrong)
    .starts_with("Q's H1 is the mirror image of P's H1 (f:1), so")
}

test "a misfit is caught wherever it comes among the pictures" {
  (drawing, cause) = each(
    (heading("R", "H1") + from_top.replace("* o", "o *"), Cause.mirrored),
    (heading("R", "H1") + from_top + "NC o o NC\n", Cause.other_size),
    (heading("q", "h1") + from_top, Cause.drawn_twice),
  )
  var texts = [("P", "H1"), ("R", "H2"), ("Q", "H1")].map(
    ((board, connector)) => heading(board, connector) + from_top
  )
  texts.insert(each(0..=3), drawing)
  _ = assemble(read_pictures(texts.join(""))) catch Misfit(misfit) {
    expect misfit.cause == cause
    return
  }

  panic("the pictures were accepted")
}

test "names match however their case, spaces and accents are typed" {
  text = heading("P", "Câble 1") + from_top + heading("Q", " CA\u{302}BLE \t 1 ") + from_below
  expect meetings(text) == "Câble 1: aA bB cC dD eE fF"
  expect meetings(heading("É", "H1") + from_top + heading("e\u{301}", "H1") + from_below)
    == "this is a second picture of É's H1 (f:1)"
}

test "different connectors needn't fit each other" {
  text = heading("P", "H1") + from_top + heading("P", "H11") + from_top.replace("* o", "o *")
  expect meetings(text + "g nc o o h nc") == "H1: a b c d e f H11: b a d c f e h g"
}
