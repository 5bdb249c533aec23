// Rows of one width, which are stored end to end. Claims see them as a list of lists.

pub type Sheet<T: Plain + Equal> {
  pub readonly width: Size,
  pub readonly rows: ProofOnly<List<List<T>>> = proof_only([]),
  items: List<T> = [],
}
  claim @items.size == @rows.size * @width
  claim every row, cells in @rows {
    (row + 1) * @width <= @items.size and cells == @items[row * @width..(row + 1) * @width]
  }

pub fn Sheet.new(width: Size) -> Sheet<T> {
  claim result.width == width and result.rows.size == 0

  Sheet { width }
}

pub fn Sheet.push(edit self, cells: [T]) {
  require cells.size == @width
  claim @width == old @width and @rows == old @rows + [cells]

  @items.extend(cells)
  @rows = proof_only(@rows + [cells])
}

pub fn Sheet.row(self, row: Size) -> [T] {
  claim result.size == @width
  claim if row < @rows.size { result == @rows[row] }
  claim row < @rows.size or @width == 0

  @items[row * @width..(row + 1) * @width]
}

pub fn Sheet.set(edit self, row: Size, column: Size, item: T) {
  require column < @width
  claim @width == old @width and row < old @rows.size
  claim @rows == (old @rows).with_item_at(row, (old @rows)[row].with_item_at(column, item))

  @items[row * @width + column] = item
  @rows = proof_only(@rows.with_item_at(row, @rows[row].with_item_at(column, item)))
}
