import ./helpers { read_pictures }
import ./report
import ./sketches { Header, Sketch, draw }

// How an editor saved a file: what comes before its picture, and after it.
data Saved { sketch: Sketch, has_mark: Bool, has_title: Bool, has_footer: Bool }

test "files that are joined into one get the same report as when they're read apart" (
  header: Header,
  first: Saved,
  others: List<Saved>,
) {
  boards = [first] + others.first_items(3)
  files = List.filled_by(boards.size, board => {
    saved = boards[board]
    mark = if saved.has_mark { "\u{feff}" } else { "" }
    title = if saved.has_title { "# Board {board}\n" } else { "" }
    footer = if saved.has_footer { "\n# The end\n" } else { "" }
    "{mark}{title}{draw(saved.sketch, board, header)}{footer}"
  })

  expect report.check(read_pictures(files.join("")))
    == report.check(files.flat_map(file => read_pictures(file)))
}
