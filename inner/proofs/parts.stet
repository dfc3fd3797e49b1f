// Why adding up a run of rows gives a whole part.

part of parts

// In a sorted list, a run has all the rows of its number.
proof fn run_is_whole(part: Part, rows: [Item], start: Int) {
  spec end = start + part.row_count

  require are_by_number(rows), part.is_run(rows, start)
  require every row in rows[..start] { row.number != part.number }
  require end == rows.size or rows[end].number != part.number

  claim part.describes(rows)

  prove rows[start].number == part.number
  prove rows[..start].filter(row => row.number == part.number) == []
  prove rows[end..].filter(row => row.number == part.number) == []
}
