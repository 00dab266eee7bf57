// How a list is asked for and sent.
import json { Json }
import server/http

pub type PageSize = Int where 1 <= it <= 10_000

// `from` is the previous page's `next`.
pub data Wanted is http.Query { from: Text = "", limit: PageSize = 100 }

pub data Page<T> { items: List<T>, next: Text? }
pub Page<T: Json> is Json { writes_null = true }

// Like `Wanted`, for a list that's worked out whole. Its cursors are positions.
pub data Window is http.Query { from: Size = 0, limit: PageSize = 100 }

pub fn Window.page<T, Item: Owned>(self, rows: [T], to_item: fn(T) -> Item) -> Page<Item> {
  @page_of_rest(rows[min(@from, rows.size)..], to_item)
}

// The same, given the rows from `from` on. One more than `limit` is enough.
pub fn Window.page_of_rest<T, Item: Owned>(self, rest: [T], to_item: fn(T) -> Item) -> Page<Item> {
  Page {
    items: rest.first_items(@limit).map(to_item),
    next: if rest.size > @limit { "{@from + @limit}" } else { none },
  }
}

expect Window { limit: 2 }.page([1, 2, 3], n => n) == Page { items: [1, 2], next: "2" }
expect Window { from: 1, limit: 2 }.page([1, 2, 3], n => n) == Page { items: [2, 3], next: none }
expect Window { from: 4 }.page([1, 2, 3], n => n).items.is_empty()
