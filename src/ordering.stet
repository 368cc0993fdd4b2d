// Sorts by exact positions. `sort_with` gives the same order, but only promises it if no comparison
// could fail to return, and a big integer's product isn't known to fit in memory.
import ./surd { Surd }

// Items that tie stay in the order that they had.
pub fn sorted_by<T: Copy>(take items: List<T>, position: fn(T) -> Surd) -> List<T> {
  spec positions = result.map(position)
  claim is_permutation(result, old items)
  claim every i in 0..result.size {
    every j in 0..i { positions[j].value().is_at_most(positions[i].value()) }
  }

  if items.size < 2 { return items }

  keys = items.map(position)
  order = ascending(keys, 0, items.size)
  sorted = order.map(index => items[index])
  proof reordering_keeps_items(items, order, sorted)
  sorted
}

proof fn reordering_keeps_items<T: Exact>(items: [T], order: [Int], sorted: [T]) {
  require is_permutation(order, range_list(0, items.size)), sorted.size == order.size
  require every i, index in order {
    0 <= index < items.size and identical(sorted[i], items[index])
  }

  claim is_permutation(sorted, items)

  if items.first() is some(first) {
    prove identical(range_list(0, items.size).map(index => items.get(index) else first), items)
    prove identical(order.map(index => items.get(index) else first), sorted)
  }
}

spec fn is_ascending(keys: [Surd], order: [Int]) -> Bool {
  (every index in order { 0 <= index < keys.size }) and every i in 0..order.size {
    every j in 0..i { keys[order[j]].value().is_at_most(keys[order[i]].value()) }
  }
}

// A merge sort of the indexes from `start` up to `end`.
fn ascending(keys: [Surd], start: Int, end: Int) -> List<Int> {
  require 0 <= start <= end <= keys.size
  claim is_permutation(result, range_list(start, end)), is_ascending(keys, result)

  if start == end { return [] }
  if start + 1 == end { return [start] }
  middle = (start + end) / 2
  prove range_list(start, end) == range_list(start, middle) + range_list(middle, end)
  interleaved(keys, ascending(keys, start, middle), ascending(keys, middle, end))
}

fn interleaved(keys: [Surd], left: [Int], right: [Int]) -> List<Int> {
  proved require is_ascending(keys, left), is_ascending(keys, right)
  claim is_permutation(result, left + right), is_ascending(keys, result)

  // Most stretches are found in route order already.
  if (left.last(), right.first()) is (some(last), some(first))
      and not keys[first].is_below(keys[last]) {
    return left + right
  }

  var order = List<Int>(), i = 0, j = 0
  while i < left.size or j < right.size {
    invariant 0 <= i <= left.size and 0 <= j <= right.size
    invariant is_permutation(order, left[..i] + right[..j]) and is_ascending(keys, order)
    invariant every done in order {
      (i == left.size or keys[done].value().is_at_most(keys[left[i]].value()))
        and (j == right.size or keys[done].value().is_at_most(keys[right[j]].value()))
    }

    if i == left.size or (j < right.size and keys[right[j]].is_below(keys[left[i]])) {
      order.push(right[j])
      j += 1
    } else {
      order.push(left[i])
      i += 1
    }
  }

  order
}
