fn row(name: Name, before: Size, after: Size) -> Row { Row { name, residents: 1, before, after } }

test "rows are ranked by their change, and ties by name" {
  rows = [row("d", 0, 5), row("c", 900, 900), row("b", 9, 2), row("a", 100, 105)]
  expect Cursor(copy rows[..], :gains).rows.map(it => it.name).join(" ") == "a d c b"
  expect Cursor(copy rows[..], :losses).rows.map(it => it.name).join(" ") == "b c a d"
}

test "pages of any sizes give each row once" (
  totals: List<(u8, u8)>,
  sizes: List<u8>,
  order: Order,
) {
  rows = List.filled_by(totals.size, i => row("n{i}", totals[i].0, totals[i].1))
  var cursor = Cursor(rows, order), seen = List<Row>()
  for size in sizes { seen.append(cursor.next(size % 4)) }
  seen.append(cursor.next(rows.size))

  expect seen == cursor.rows and cursor.next(1).is_empty()
  expect seen.sorted_by(it => it.name[..]) == rows.sorted_by(it => it.name[..])
}
