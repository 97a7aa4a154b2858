// Lays a component's files out as tiles, whose areas are in proportion to their lines.
import ./clearance { FileReport, Status }

// In percentages of the whole mosaic.
pub data Area { x: F64, y: F64, width: F64, height: F64 }

pub type Content = file(path: Text) | smaller_files(count: Int)

data Piece { content: Content, status: Status, lines: Int }
pub data Tile { content: Content, status: Status, lines: Int, area: Area }

// A mosaic is drawn about twice as wide as it's high.
const aspect_ratio = 2.0

// Past the largest `max_files`, the files that have the same status share a tile.
pub fn mosaic_of(files: [FileReport], max_files: Size = 24) -> List<Tile> {
  by_size = files.sorted_by(file => -file.tally.total())
  largest = by_size.first_items(max_files)
  var pieces = largest.map(file => Piece {
    content: :file(file.path),
    status: file.status,
    lines: file.tally.total(),
  })

  for status in Status.all {
    rest = by_size[largest.size..].filter(file => file.status == status)
    if rest.is_empty() { continue }
    lines = rest.sum(file => file.tally.total())
    pieces.push(Piece { content: :smaller_files(rest.size), status, lines })
  }

  lay_out(pieces.sorted_by(piece => -piece.lines), Area {
    x: 0.0,
    y: 0.0,
    width: 100.0,
    height: 100.0,
  })
}

// Halves the pieces by their weight, and cuts the area across its longer side in proportion.
fn lay_out(pieces: [Piece], area: Area) -> List<Tile> {
  if pieces.size <= 1 {
    return pieces.map(it => Tile { content: it.content, status: it.status, lines: it.lines, area })
  }

  var middle = 1
  while weight(pieces[..middle + 1]) * 2.0 <= weight(pieces) { middle += 1 }
  (first, second) = area.cut(weight(pieces[..middle]) / weight(pieces))
  lay_out(pieces[..middle], first) + lay_out(pieces[middle..], second)
}

// A file of no lines weighs one, so that there's no division by zero.
fn weight(pieces: [Piece]) -> F64 { F64(pieces.sum(piece => max(piece.lines, 1))) }

fn Area.cut(self, share: F64) -> (Area, Area) {
  if @width * aspect_ratio >= @height {
    width = @width * share
    (Area { ..self, width }, Area { ..self, x: @x + width, width: @width - width })
  } else {
    height = @height * share
    (Area { ..self, height }, Area { ..self, y: @y + height, height: @height - height })
  }
}
