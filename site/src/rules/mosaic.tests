import ./clearance { file_reports }
import ./fixtures { board_from }

test "tiles fill the mosaic in proportion to their lines" {
  files = file_reports(board_from("a.c,Ann,100\nb.c,Ann,600\nc.c,Ann,100"), 50)
  tiles = mosaic_of(files)
  expect tiles[0].content == :file("b.c")
  expect tiles.map(tile => tile.area) == [
    Area { x: 0.0, y: 0.0, width: 75.0, height: 100.0 },
    Area { x: 75.0, y: 0.0, width: 25.0, height: 50.0 },
    Area { x: 75.0, y: 50.0, width: 25.0, height: 50.0 },
  ]
}

test "small files share a tile for each status" {
  files = file_reports(board_from("a.c,Ann,900\nb.c,Ann,60\nc.c,Ann,70\nd.c,Ann,5"), 50)
  expect mosaic_of(files, max_files: 1).map(tile => "{tile.status.name} {tile.lines}")
    == ["waiting 900", "waiting 130", "cheap 5"]
}
