// Reads the cells that a checker lists, as its output arrives. No text is kept, since there may be
// any amount of it, even on one line.
import ./terrain { Cell, Side, max_side }

// How far a line has got toward being a column and a row.
type Line =
  | blank
  | in_column(Int)
  | after_column(Int)
  | in_row(Cell)
  | after_row(Cell)
  | after_return(Cell)  // the CR of a CR LF
  | ignored

fn Line.after(self, byte: u8) -> Line {
  if byte.to_digit(10) is some(digit) {
    // A number past max_side is outside every grid, so it's dropped before it can overflow.
    return match self {
      :blank => :in_column(digit)
      :in_column(x) if x < max_side => :in_column(x * 10 + digit)
      :after_column(x) => :in_row(Cell { x, y: digit })
      :in_row(Cell { x, y }) if y < max_side => :in_row(Cell { x, y: y * 10 + digit })
      else => :ignored
    }
  }

  match (self, byte) {
    (:blank, ' ') => :blank
    (:in_column(x) | :after_column(x), ' ') => :after_column(x)
    (:in_row(cell) | :after_row(cell), ' ') => :after_row(cell)
    (:in_row(cell) | :after_row(cell), '\r') => :after_return(cell)
    else => :ignored
  }
}

pub type Marks { width: Side, height: Side, cells: Set<Cell> = Set(), line: Line = :blank }

pub fn Marks.new(width: Side, height: Side) -> Marks { Marks { width, height } }

pub fn Marks.read(edit self, chunk: [u8]) {
  var at = 0
  while at < chunk.size {
    if chunk[at] == '\n' { @end_line() } else { @line = @line.after(chunk[at]) }
    at += 1

    // The checker waits while this reads, so a line that's ignored is skipped quickly.
    if @line is :ignored { at += chunk[at..].find_or_end('\n') }
  }
}

fn Marks.end_line(edit self) {
  if @line is :in_row(cell) | :after_row(cell) | :after_return(cell)
      and cell.x < @width
      and cell.y < @height {
    @cells.add(cell)
  }

  @line = :blank
}

// The last line needs no newline.
pub fn Marks.finish(take self) -> Set<Cell> {
  var marks = self
  marks.end_line()
  marks.cells
}
