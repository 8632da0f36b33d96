// Facts about counting, for the proofs of other modules.

pub proof fn only_one<T: Exact>(items: [T], test: fn(T) -> Bool, i: Int, j: Int) {
  require 0 <= i < items.size, 0 <= j < items.size, items.count(test) <= 1
  claim if test(items[i]) and test(items[j]) { i == j }

  if i != j and test(items[i]) and test(items[j]) {
    at = max(i, j)
    count_join(items[..at], items[at..], test)
    prove items[..at] + items[at..] == items
    prove test(items[..at][min(i, j)]) and test(items[at..][0])
    count_range(items[..at], test)
    count_range(items[at..], test)
  }
}
