import ../play/scene { Scene }

test "there's glass over each cell of window, and over no other part of the frame" {
  floor = each(Scene.all).plan()
  sheets = sheets_of(floor)
  for cell in lattice.cells_where(lattice.is_on_edge) {
    is_glazed = sheets.any(sheet => shapes.to_line(center_of(cell), sheet.from, sheet.to) < 0.3)
    expect is_glazed == (floor.at(cell) == :window)
  }
}
