// A label that's read downward is refused if there's a dash between its role and its voltage,
// whatever the rest of the picture looks like.
import random
import ./drawings
import ./helpers { spread }
import ./labels { Role }
import ./source { Refusal }

// The first pin's role, or none if the picture is refused.
fn first_role(lines: [Text], is_below: Bool) -> Role? {
  rest: List<Text> = ["        *       o", "        o       o"]
  others: List<Text> = ["        NC      NC"]
  picture = if is_below { others + rest + lines } else { lines + rest + others }
  drawing = drawings.read(source.split_lines(picture.join("\n")), :top) catch Refusal(_) {
    return none
  }

  drawing.rows[if is_below { 1 } else { 0 }][0].role
}

test "a dash is refused just when it could be a sign, whatever is beside it" (
  is_below: Bool,
  seed: u32,
) {
  var rng = random.new(seed), words: List<Text> = ["VEE", "load", "12V"]
  dash_at = each(0..=3)
  words.insert(dash_at, each("--", "─", " +-", "═══"))
  fillers: List<Text> = ["", "", "|"]
  first = spread(words, 9, fillers, edit rng)
  second = spread(["A", "--", "in", "5V"], 9, fillers, edit rng)
  lines = List.filled_by(9, at => "        {first[at].pad_end(8)}{second[at]}")

  // On the same line as the other pin's voltage, the dash could be that one's sign.
  is_unclear = dash_at == 2 or first.find(words[dash_at]) == second.find("5V")
  expect first_role(lines, is_below) == if is_unclear { none } else { some(Role.load(12)) }

  // An editor shows the same picture when the dash is indented with a tab.
  if dash_at == 2 {
    tabbed = List.filled_by(9, at => {
      if first[at] == words[2] { "\t{lines[at][8..]}" } else { lines[at] }
    })

    expect first_role(tabbed, is_below) is none
  }
}
