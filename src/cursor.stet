// Ranks neighborhoods by the change in their access, and hands them out a page at a time. A cursor
// owns its rows, so no later edit or commit can move them.
import ./network { Count }
import ./words { Name }

// `before` and `after` are totals over a study's departure times.
pub data Row { name: Name, residents: Count, before: Size, after: Size }

pub fn Row.change(self) -> Int { @after - @before }

// Which comes first: the largest gain or the largest loss. Ties go by name.
pub type Order = gains | losses

pub type Cursor { pub readonly rows: List<Row>, pub readonly position: Size = 0 }
  where position <= rows.size

pub fn Cursor.new(take rows: List<Row>, order: Order) -> Cursor {
  rows.sort_by(row => row.name[..])
  rows.sort_by(row => if order is :gains { -row.change() } else { row.change() })
  Cursor { rows }
}

// Returns the next `count` rows, or all that are left.
pub fn Cursor.next(edit self, count: Size) -> List<Row> {
  page = copy @rows[@position..].first_items(count)
  @position += page.size
  page
}
