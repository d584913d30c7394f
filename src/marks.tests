// Reads the output of a checker that was given 12 x 3 cells.
fn marked(output: [u8], chunk_size: Int = 100) -> List<Cell> {
  var marks = Marks(12, 3)
  for chunk in output.chunks(chunk_size) { marks.read(chunk) }
  marks.finish().keys()
}

test "a line of two whole numbers marks that column and row" {
  line = each("11 2\n", "11 2", "11    2\n", "  11 2  \n", "11 2\r\n", "0".repeat(300) + "11 02\n")
  expect marked("0 0\nnoise\n{line}", each(1, 100)) == [Cell { x: 0, y: 0 }, Cell { x: 11, y: 2 }]
}

test "other lines, and cells outside the grid, are ignored" {
  line = each(
    "",
    "1",
    "1 ",
    "1 2 3",
    "at 1 2",
    "1 2x",
    "1,2",
    "1\t2",
    "1.0 2",
    "-1 2",
    "+1 2",
    "1 2\r1 2",
    "12 0",
    "0 3",
    "2 11",
    "18446744073709551617 1",
    "1 18446744073709551617",
  )
  expect marked("{line}\n2 1\n2 1\n{line}", each(1, 100)) == [Cell { x: 2, y: 1 }]
}

// The same rule, for output that's all in memory.
fn plainly_marked(output: [u8]) -> List<Cell> {
  var cells = List<Cell>()
  for line in output.split('\n') {
    words = (line.strip_suffix("\r") else line).split(' ').filter(word => not word.is_empty())
    [column, row] = words else continue
    x = column.parse_digits(10) else continue
    y = row.parse_digits(10) else continue
    if x < 12 and y < 3 { cells.push_unique(Cell { x, y }) }
  }

  cells
}

type Piece = Int where 0 <= it < 10
type ChunkSize = Int where 1 <= it <= 9

test "however the output is split, it marks what its lines say" (
  pieces: List<Piece>,
  chunk_size: ChunkSize,
) {
  spellings = ["0", "1", "3", " ", " 2", "\n1", "\n1 0", "\n", "\r", "-"]
  output = pieces.map(piece => spellings[piece]).join("")
  expect marked(output, chunk_size) == plainly_marked(output)
}
