// A sketch of the lines that the road could take: dotted where they differ, and gold where they
// agree.
import browser
import ../rules/lines { Line, Piece }
import ./brush { Pen, oval }
import ./camera { Point, middle }
import ./outlines { along }
import ./stage { Stage }

pub fn paint(pen: Pen, stage: Stage, open: [Line]) {
  for piece in Set.of(open.flat_map(line => line.pieces)) {
    size = stage.cell_size(piece.cell)
    for dot in 0..6 {
      at = stage.spot(along(piece.cell, piece.grain, (F64(dot) + 0.5) / 6.0))
      oval(pen, at, 0.7 + size * 0.012, 0.7 + size * 0.012, "rgb(255 240 205 / 0.75)")
    }

    sure = sure_part(piece, open).map(ground => stage.spot(ground))
    brush.line(pen, sure, size * 0.07, "#f0b84f")
  }
}

// A piece is sure as far as its cell's middle if every line comes into that cell the same way.
fn sure_part(piece: Piece, open: [Line]) -> List<Point> {
  if open.all(line => line.pieces.has(piece)) {
    return List.filled_by(7, i => along(piece.cell, piece.grain, F64(i) / 6.0))
  }

  if open.any(line => line.grain_at(piece.cell)?.into != piece.grain.into) { return [] }
  [along(piece.cell, piece.grain, 0.0), middle(piece.cell)]
}
