// Cuts a submission's reports or races into pages. Together they can grow with the square of a
// program's size, so only those on one page are ever built.
import server/http

// `from` is the index to start at.
pub data Wanted is http.Query { from: Size = 0, only_new: Bool = false }

// Something to be paged, which may have an item at each index below its size.
pub trait Listing {
  type Item

  // For claims: where the indexes end, whether a script is owed an item for one, and whether this
  // is the right item for it.
  spec end(self) -> Int
  spec owes(self, index: Int, only_new: Bool) -> Bool
  spec is_item(self, item: Self.Item, index: Int) -> Bool

  size(self) -> Size
    claim result == @end()

  lists(self, index: Size, only_new: Bool) -> Bool
    claim result == @owes(index, only_new)

  item(self, index: Size) -> Self.Item
    claim @is_item(result, index)

  // About how long the item's JSON is.
  rough_bytes(self, item: Self.Item) -> Int
}

// The indexes of the items that a script is owed, from one index on.
pub spec fn owed(listing: any Listing, only_new: Bool, from: Int) -> [Int] {
  range_list(from, listing.end()).filter(index => listing.owes(index, only_new))
}

pub proof fn owed_from(listing: any Listing, only_new: Bool, index: Int) {
  require index < listing.end()

  spec rest = owed(listing, only_new, index + 1)
  claim owed(listing, only_new, index)
    == if listing.owes(index, only_new) { [index] + rest } else { rest }

  prove range_list(index, listing.end()) == [index] + range_list(index + 1, listing.end())
}

// The page starts on what's owed, and `next` leads to just the rest. Only the last page can be
// empty, so a script that follows `next` gets each item once, and comes to an end.
pub spec fn is_page<L: Listing>(items: [L.Item], next: Int?, listing: L, wanted: Wanted) -> Bool {
  indexes = owed(listing, wanted.only_new, wanted.from)
  items.size <= indexes.size
    and (every i, item in items { listing.is_item(item, indexes[i]) })
    and match next {
      none => items.size == indexes.size
      some(from) => 0 < items.size < indexes.size
        and owed(listing, wanted.only_new, from) == indexes[items.size..]
    }
}

// Returns a page's items, and the `from` of the next page if there is one. A page ends once it has
// about `max_bytes`.
pub fn page<L: Listing>(listing: L, wanted: Wanted, max_bytes: Size) -> (List<L.Item>, Int?) {
  claim is_page(result.0, result.1, listing, wanted)

  spec indexes = owed(listing, wanted.only_new, wanted.from)
  var items = List<L.Item>(), bytes = 0
  for index in wanted.from..listing.size() {
    // What's still owed is what follows the items so far.
    invariant owed(listing, wanted.only_new, index) == indexes[items.size..]

    // Each of those is the right one for its index.
    invariant every i, item in items { listing.is_item(item, indexes[i]) }
    invariant items.size > 0 or bytes == 0

    proof owed_from(listing, wanted.only_new, index)
    if not listing.lists(index, wanted.only_new) { continue }
    if bytes > max_bytes { return (items, index) }

    item = listing.item(index)
    bytes += listing.rough_bytes(item)
    items.push(item)
  }

  (items, none)
}
