// Writes the combined pin tables.
import unicode
import ./stack { Joint }

pub fn tables(joints: [Joint]) -> Text { joints.map(joint => pin_table(joint)).join("\n") }

fn pin_table(joint: Joint) -> Text {
  var rows = List<List<Text>>()
  rows.push(["Pin"] + joint.pictures.map(picture => picture.board))
  for pin in 0..joint.pin_count() {
    rows.push(["{pin + 1}"] + joint.contact(pin).map(label => label.written()))
  }

  "Connector {joint.name()}\n" + unicode.format_table(rows, [:right])
}
