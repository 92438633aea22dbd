// Damages pictures as a slip of the hand would, and checks that each is refused or read as drawn.
import random { Rng }
import tasks
import ./helpers { pick, read_or_none, read_pictures, refusal }
import ./plain_reader
import ./report
import ./sketches { Header, Sketch, draw, draw_all }
import ./source
import ./stack

const slips = [
  " ",
  "  ",
  "\t",
  "\n",
  "\r",
  "o",
  " o ",
  "*",
  "-",
  "--",
  "=+-",
  " +- ",
  "─",
  "|",
  "#",
  "# ",
  ":",
  "7",
  "電",
  "\u{301}",
  "\u{200b}",
  "\u{feff}",
  " NC ",
]

fn damaged(text: Str, edit rng: Rng) -> Text {
  var lines = text.lines().map(line => line.char_list().map(char => "{char}"))
  (row, other) = (rng.below(lines.size), rng.below(lines.size))
  at = rng.below(lines[row].size + 1)
  slip: Text = pick(slips, edit rng)
  match rng.below(7) {
    0 => lines[row].insert(at, slip)
    1 => if at < lines[row].size { lines[row][at] = slip }
    2 => if at < lines[row].size { _ = lines[row].remove(at) }
    3 => lines.insert(row, List<Text>.filled(at, " ") + [slip])
    4 => _ = lines.remove(row)
    5 => lines.insert(other, copy lines[row])
    else => lines.swap(row, other)
  }

  lines.map(line => line.join("")).join("\n")
}

test "a damaged picture is refused, or has every word on the pin where it's drawn" (
  header: Header,
  first: Sketch,
  second: Sketch,
  seed: u32,
) {
  var rng = random.new(seed), text = draw_all([first, second], header)
  expect plain_reader.read("f", text) is not none

  // Damage that leaves the text readable is kept, so the pictures drift ever further from tidy.
  for _ in 0..20 {
    next = damaged(text, edit rng)
    found = read_or_none(next)
    expect (next, found) == (next, plain_reader.read("f", next))
    if found is not none { text = next }
  }
}

test "damaged input is read as drawn or refused, and never panics or hangs" (
  header: Header,
  first: Sketch,
  second: Sketch,
  edits: List<(u16, Char?)>,
) {
  var chars = draw_all([first, second], header).char_list()
  for (position, replacement) in edits.first_items(4) {
    at = Int(position) % chars.size
    if replacement is some(char) { chars[at] = char } else { _ = chars.remove(at) }
  }

  var text = ""
  for char in chars { text.push_char(char) }
  found = tasks.isolated(limits: tasks.Limits { cpu: :total(1s), memory: 1 << 28 }, () => {
    all = read_pictures(text) catch source.Refusal(_) { return none }
    _ = report.check(all) catch stack.Misfit(_) {}
    some(all)
  })

  expect found == plain_reader.read("f", text)
}

const satellite: [u8] = embed "../examples/satellite.txt"

test "the example is refused or read as drawn, with any character cut, or a space or dash added" {
  text = satellite.utf8() else panic("the example is text")
  for at in 0..text.size {
    for next in [
      text[..at] + text[at + 1..],
      "{text[..at]} {text[at..]}",
      "{text[..at]}─{text[at..]}",
    ] {
      expect (next, read_or_none(next)) == (next, plain_reader.read("f", next))
    }
  }
}

test "a stroke that touches any word of a drawing is refused there, with what to mend" (
  header: Header,
  sketch: Sketch,
  seed: u32,
) {
  var rng = random.new(seed)
  text = draw(sketch, 0, header)
  drawing = source.split_lines(text).filter(line => not line.whole.text.has(':'))
  line = pick(drawing, edit rng)
  word = pick(line.words, edit rng).text
  leader = List.filled_by(3 + rng.below(4), _ => pick(["-", "+", "="], edit rng)).join("")
  touched = each("{leader}{word}", "{word}{leader}", "{word}{leader}{word}")

  var lines = text.lines().map(it => "{it}")
  lines[line.whole.number - 1] = line.whole.text.replace(word, touched)
  message = refusal(read_pictures, lines.join("\n"))
  expect message.starts_with("{line.whole.number}: ") and message.contains("leave a space")
}
