// What an edit does to a list, for the claims about slips.

// The list with `written` in place of as many items, from `start` on.
pub spec fn edited<T: Exact>(items: [T], start: Int, written: [T]) -> [T] {
  require 0 <= start <= items.size - written.size

  claim result.size == items.size
  claim every at in 0..items.size {
    identical(
      result[at],
      if start <= at < start + written.size { written[at - start] } else { items[at] },
    )
  }

  items[..start] + written + items[start + written.size..]
}
