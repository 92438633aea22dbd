// What's written around a name mustn't make it a different name, or pins that meet would never be
// compared.
import unicode
import ./helpers { read_or_none, read_pictures }
import ./report { Report }
import ./sketches { Header, Sketch, draw, draw_all }
import ./source { Refusal }

fn check(text: Str) -> Report { report.check(read_pictures(text)) }

// The characters that Unicode says aren't shown, apart from those that are refused as controls.
const invisibles: List<Char> = (unicode.property_ranges("Default_Ignorable_Code_Point")
    else []).chunks(2)
  .list()
  .flat_map(range => List.filled_by(range[1] - range[0] + 1, at => u32(range[0] + at)))
  .filter_map(code => Char.of(code))
  .filter(char => not char.is_unsafe_to_print())

expect invisibles.has('\u{200b}') and invisibles.size > 4000

test "no invisible character changes a name, wherever in it that is" {
  picture = "board: Main board\nconnector: Café 1\nview: top\nGND * o NC"
  name = each("Main board", "Café 1").char_list().map(char => "{char}")
  at = each(0..=name.size)
  plain = read_pictures(picture)
  for char in invisibles {
    typed = "{name[..at].join("")}{char}{name[at..].join("")}"
    expect (char, read_pictures(picture.replace(name.join(""), typed))) == (char, plain)
  }
}

type Margin = space | tab | invisible(u16) | upright_bar | line(u8) | comment(u8)

fn Margin.drawn(self) -> Text {
  match self {
    :space => " "
    :tab => "\t"
    :invisible(which) => "{invisibles[Int(which) % invisibles.size]}"
    :upright_bar => "|"
    :line(which) => [" -- ", " +===+ ", "─", "═╗", " ┤"][Int(which) % 5]
    :comment(which) => [" # ", "\t# main header ", " # H2 "][Int(which) % 3]
  }
}

test "blanks beside a name change nothing, and a comment or an outline is refused" (
  header: Header,
  first: Sketch,
  second: Sketch,
  before: List<Margin>,
  after: List<Margin>,
) {
  (left, right) = (before.first_items(2), after.first_items(2))
  name = each("H1", "B1")  // The second picture's connector, and its board.
  written = "{left.map(it => it.drawn()).join("")}{name}{right.map(it => it.drawn()).join("")}"
  text = draw(first, 0, header) + draw(second, 1, header).replace(": {name}", ": {written}")
  if (left + right).all(margin => margin is :space | :tab | :invisible(_)) {
    expect check(text) == check(draw_all([first, second], header))
  } else {
    expect check(text) fails Refusal { .. }
  }
}

test "a board may have just the names that a connector may" {
  rest = "view: top\nGND * o NC"
  pieces = ["", "A", " ", "#", "-", "=", "|", "─", "\u{200b}"]
  pairs = pieces.flat_map(a => pieces.map(b => "{a}{b}"))
  for name in pairs.flat_map(a => pairs.map(b => "{a}{b}")) {
    as_board = read_or_none("board: {name}\nconnector: H1\n{rest}")
    as_connector = read_or_none("board: A\nconnector: {name}\n{rest}")
    expect (name, as_board is none) == (name, as_connector is none)
  }
}
