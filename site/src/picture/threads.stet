// A sketch of the lines that the road could take: dotted where they differ, and gold where they
// agree.
import browser
import ../rules/lines { Line, Piece }
import ./brush { Pen, oval }
import ./camera { Point, middle }
import ./outlines { along }
import ./stage { Stage }

pub fn paint(pen: Pen, stage: Stage, open: [Line]) {
  for piece in Set.of(open.flat_map(line => line.pieces)) {
    size = stage.cell_size(piece.cell)
    for dot in 0..6 {
      at = stage.spot(along(piece.cell, piece.grain, (F64(dot) + 0.5) / 6.0))
      oval(pen, at, 0.7 + size * 0.012, 0.7 + size * 0.012, "rgb(255 240 205 / 0.75)")
    }

    sure = gold_thread(piece, open).map(ground => stage.spot(ground))
    brush.line(pen, sure, size * 0.07, "#f0b84f")
  }
}

fn gold_thread(piece: Piece, open: [Line]) -> List<Point> {
  match lines.sure_part(piece, open) {
    :whole => List.filled_by(7, i => along(piece.cell, piece.grain, F64(i) / 6.0))
    :up_to_middle => [along(piece.cell, piece.grain, 0.0), middle(piece.cell)]
    :nothing => []
  }
}
