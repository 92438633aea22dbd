// Damages pictures as a slip of the hand would, and checks that each is refused or read as drawn.
import random { Rng }
import ./pictures { Picture }
import ./plain_reader
import ./sketches { Header, Sketch, draw, draw_all }
import ./source { Refusal }

const slips = [
  " ",
  "  ",
  "\t",
  "\n",
  "\r",
  "o",
  " o ",
  "*",
  "-",
  "--",
  "=+-",
  " +- ",
  "─",
  "|",
  "#",
  "# ",
  ":",
  "7",
  "電",
  "\u{301}",
  "\u{200b}",
  "\u{feff}",
  " NC ",
]

fn damaged(text: Str, edit rng: Rng) -> Text {
  var lines = text.lines().map(line => line.char_list().map(char => "{char}"))
  (row, other) = (rng.below(lines.size), rng.below(lines.size))
  at = rng.below(lines[row].size + 1)
  slip: Text = slips[rng.below(slips.size)]
  match rng.below(7) {
    0 => lines[row].insert(at, slip)
    1 => if at < lines[row].size { lines[row][at] = slip }
    2 => if at < lines[row].size { _ = lines[row].remove(at) }
    3 => lines.insert(row, List<Text>.filled(at, " ") + [slip])
    4 => _ = lines.remove(row)
    5 => lines.insert(other, copy lines[row])
    else => lines.swap(row, other)
  }

  lines.map(line => line.join("")).join("\n")
}

fn read_or_none(text: Str) -> List<Picture>? {
  pictures.read_all("f", text) catch _ { return none }
}

test "a damaged picture is refused, or has every word on the pin where it's drawn" (
  header: Header,
  first: Sketch,
  second: Sketch,
  seed: u32,
) {
  var rng = random.new(seed), text = draw_all([first, second], header)
  expect plain_reader.read("f", text) is not none

  // Damage that leaves the text readable is kept, so the pictures drift ever further from tidy.
  for _ in 0..20 {
    next = damaged(text, edit rng)
    found = read_or_none(next)
    expect (next, found) == (next, plain_reader.read("f", next))
    if found is not none { text = next }
  }
}

const satellite: [u8] = embed "../examples/satellite.txt"

test "the example is refused or read as drawn, with any character cut, or a space or dash added" {
  text = satellite.utf8() else panic("the example is text")
  for at in 0..text.size {
    for next in [
      text[..at] + text[at + 1..],
      "{text[..at]} {text[at..]}",
      "{text[..at]}─{text[at..]}",
    ] {
      expect (next, read_or_none(next)) == (next, plain_reader.read("f", next))
    }
  }
}

fn refusal(text: Str) -> Refusal? {
  _ = pictures.read_all("f", text) catch refused { return refused }
  none
}

test "a stroke that touches any word of a drawing is refused there, with what to mend" (
  header: Header,
  sketch: Sketch,
  seed: u32,
) {
  var rng = random.new(seed)
  text = draw(sketch, 0, header)
  drawing = source.split_lines(text).filter(line => not line.whole.text.has(':'))
  line = drawing[rng.below(drawing.size)]
  word = line.words[rng.below(line.words.size)].text
  leader = List.filled_by(3 + rng.below(4), _ => ["-", "+", "="][rng.below(3)]).join("")
  touched = each("{leader}{word}", "{word}{leader}", "{word}{leader}{word}")

  var lines = text.lines().map(it => "{it}")
  lines[line.whole.number - 1] = line.whole.text.replace(word, touched)
  expect refusal(lines.join("\n")) is some(refused)
    and refused.line == line.whole.number
    and refused.reason.contains("leave a space")
}
