// Returns each piece with its columns. A stroke is in brackets.
fn described(text: Str) -> Text {
  split(text)
    .map(piece => {
      shown = if piece.is_stroke() { "[{piece.text}]" } else { "{piece.text}" }
      "{shown} {piece.start}-{piece.end}"
    })
    .join(", ")
}

test "blanks and upright bars separate pieces, and box drawing is a piece of its own" {
  expect described(" 電源|o──┤GND") == "電源 1-5, o 6-7, [──┤] 7-10, GND 10-13"
  expect described(each("", " | │")) == ""
}

test "two or more of -, + and = are a stroke only if they stand alone" {
  expect described("- -- +=+ ---A") == "- 0-1, [--] 2-4, [+=+] 5-8, ---A 9-13"
}
