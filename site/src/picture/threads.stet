// A sketch of the lines that the road could take: dotted where they differ, and gold where they
// agree.
import browser
import ../rules/lines { Line, Piece }
import ./brush { Pen, oval }
import ./outlines { along }
import ./stage { Stage }

pub fn paint(pen: Pen, stage: Stage, open: [Line]) {
  for piece in Set.of(open.flat_map(line => line.pieces)) {
    size = stage.cell_size(piece.cell)
    for dot in 0..6 {
      at = stage.spot(along(piece.cell, piece.grain, (F64(dot) + 0.5) / 6.0))
      oval(pen, at, 0.7 + size * 0.012, 0.7 + size * 0.012, "rgb(255 240 205 / 0.75)")
    }

    sure = sure_share(piece, open)
    if sure == 0.0 { continue }
    points = List.filled_by(7, i => stage.spot(along(piece.cell, piece.grain, sure * F64(i) / 6.0)))
    brush.line(pen, points, size * 0.07, "#f0b84f")
  }
}

// Half of a piece is sure if every line comes into its cell the same way.
fn sure_share(piece: Piece, open: [Line]) -> F64 {
  if open.all(line => line.pieces.has(piece)) { return 1.0 }
  if open.all(line => line.grain_at(piece.cell)?.into == piece.grain.into) { 0.5 } else { 0.0 }
}
