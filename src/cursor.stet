// Ranks neighborhoods by the change in their access, and hands them out a page at a time. A cursor
// owns its rows, so no later edit or commit can move them.
import ./network { Count }
import ./words { Name }

// `before` and `after` are totals over a study's departure times.
pub data Row { name: Name, residents: Count, before: Size, after: Size }

pub fn Row.change(self) -> Int { @after - @before }

// Which comes first: the largest gain or the largest loss. Ties go by name.
pub type Order = gains | losses

pub type Cursor { pub readonly rows: List<Row>, pub readonly position: Size = 0 }
  where position <= rows.size

pub fn Cursor.new(take rows: List<Row>, order: Order) -> Cursor {
  // **Ranking.** No row is lost or repeated, and they're in the order that was asked for.
  claim is_permutation(result.rows, old rows) and result.position == 0
  claim result.is_ranked(order)

  rows.sort_by(row => row.name[..])
  rows.sort_by(row => if order is :gains { -row.change() } else { row.change() })
  Cursor { rows }
}

pub spec fn Cursor.is_ranked(self, order: Order) -> Bool {
  (every i in 1..@rows.size {
    above = @rows[i - 1].after - @rows[i - 1].before
    below = @rows[i].after - @rows[i].before
    if order is :gains { above >= below } else { above <= below }
  })
    and every i in 1..@rows.size {
      (above, below) = (@rows[i - 1], @rows[i])
      above.after - above.before != below.after - below.before or above.name <= below.name
    }
}

// Returns the next `count` rows, or all that are left.
pub fn Cursor.next(edit self, count: Size) -> List<Row> {
  // **Paging.** Each page begins where the last one ended, and is short only at the end.
  claim @rows == old @rows and @position == min(old @position + count, @rows.size)
  claim result == @rows[old @position..@position]

  page = copy @rows[@position..].first_items(count)
  @position += page.size
  page
}
