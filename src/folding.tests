// Unfolds an upright signature of 1 x 1 pages, and draws one side as the printer sees it, from the
// top row down. A page that's upside down has a "v".
fn drawing(folds: Folds, side: Side) -> List<Text> {
  closed = Extent { width: 1, height: 1 }
  flat = flat_extent(closed, folds)
  layers = leaf_count(folds)
  blank_row: List<Text> = List.filled(flat.width, "")
  var rows = List.filled(flat.height, blank_row)
  for index in 0..layers * 2 {
    upright = Face {
      box: Rect { x: 0, y: 0, width: 1, height: 1 },
      head: :top,
      side: if index % 2 == 0 { :front } else { :back },
    }

    face = unfold(Packet { extent: closed, layers, layer: index / 2, face: upright }, folds).face
    if face.side != side { continue }
    seen = if side == :front { face } else { face.flipped(:sideways, flat) }
    mark = if seen.head == :bottom { "v" } else { "" }
    rows[flat.height - 1 - seen.box.y][seen.box.x] = "{index + 1}{mark}"
  }

  rows.map(row => row.join(" "))
}

test "one fold gives the printer's folio" {
  expect drawing([:left], :front) == ["4 1"]
  expect drawing([:left], :back) == ["2 3"]
}

test "two folds give the printer's quarto" {
  expect drawing([:top, :left], :front) == ["5v 4v", "8 1"]
  expect drawing([:top, :left], :back) == ["3v 6v", "2 7"]
}

test "three folds give the printer's octavo" {
  expect drawing([:left, :top, :left], :front) == ["5v 12v 9v 8v", "4 13 16 1"]
  expect drawing([:left, :top, :left], :back) == ["7v 10v 11v 6v", "2 15 14 3"]
}

test "two parallel folds keep every page upright" {
  expect drawing([:left, :left], :front) == ["4 5 8 1"]
  expect drawing([:left, :left], :back) == ["2 7 6 3"]
}
