// Builds a stack whose contacts are known, draws each board in any of the eight ways, and checks
// that the report shows those contacts.
import ./helpers { read_pictures }
import ./plans
import ./report
import ./sketches { Header, Sketch, draw, draw_all, label_of }
import ./stack

test "however the boards are drawn, the same pins meet" (
  header: Header,
  first: Sketch,
  others: List<Sketch>,
) {
  boards = [first] + others
  all = read_pictures(draw_all(boards, header))
  joints = stack.assemble(all)
  expect joints.size == 1 and joints[0].pin_count() == 2 * header.pairs
  for pin in 0..2 * header.pairs {
    expect joints[0].contact(pin)
      == List.filled_by(boards.size, board => label_of(boards[board], board, pin))
  }

  plain = boards.map(it => Sketch { ..it, is_underside: false, turns: 0, has_labels_aside: true })
  expect report.check(all) == report.check(read_pictures(draw_all(plain, header)))
}

test "however the boards are drawn, the same pins are off plan" (
  header: Header,
  first: Sketch,
  others: List<Sketch>,
) {
  boards = [first] + others.first_items(3)

  // The plan allows the first board's names, and leaves the last pin spare.
  var text = "connector: H1\npins: {2 * header.pairs}\n"
  for pin in 0..2 * header.pairs - 1 {
    required = if pin % 3 == 0 { "required" } else { "" }
    text.add("{pin + 1} {label_of(first, 0, pin).name} 0V {required}\n")
  }

  plan = plans.read(text)
  plain = boards.map(it => Sketch { ..it, is_underside: false, turns: 0, has_labels_aside: true })
  expect report.check(read_pictures(draw_all(boards, header)), plan)
    == report.check(read_pictures(draw_all(plain, header)), plan)
}

test "a board whose marker is on the other side is refused, wherever it's drawn" (
  header: Header,
  first: Sketch,
  second: Sketch,
) {
  mirrored = Header { ..header, is_marked_right: not header.is_marked_right }
  all = read_pictures(draw(first, 0, header) + draw(second, 1, mirrored))
  if header.pairs > 2 {
    expect report.check(all) fails stack.Misfit { cause: :mirrored, .. }
  } else {
    expect report.check(all) succeeds
  }
}

test "the table has each contact's labels, and flags just the pins that have a problem" (
  header: Header,
  first: Sketch,
  others: List<Sketch>,
) {
  boards = [first] + others.first_items(4)
  lines = report.check(read_pictures(draw_all(boards, header))).text.lines().map(line => "{line}")
  expect lines[1].words().list().join(" ")
    == "Pin {List.filled_by(boards.size, board => "B{board}").join(" ")}"
  for pin in 0..2 * header.pairs {
    flag = if lines.any(line => line.starts_with("H1 pin {pin + 1}: ")) { "! " } else { "" }
    cells = List.filled_by(boards.size, board => label_of(boards[board], board, pin).written())
    expect lines[pin + 2].words().list().join(" ") == "{flag}{pin + 1} {cells.join(" ")}"
  }

  count = lines.count(line => line.starts_with("H1 "))
  expect lines[2 * header.pairs + 2] == ""
  expect lines[lines.size - 1].starts_with(
    if count == 0 { "No problems" } else { "{count} problem" }
  )
}
