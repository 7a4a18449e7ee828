// Counts the different values in a list.
import ./fraction { Fraction }
import ./rational { Rational }

// Each of the values, once.
pub spec fn different<T: Exact>(values: [T]) -> [T] {
  claim result.all_distinct(value => value)
  claim every value in values { result.has(value) }
  claim every value in result { values.has(value) }

  last = values.last() else return []
  earlier = values[..values.size - 1]
  if earlier.has(last) { different(earlier) } else { different(earlier) + [last] }
}

// Any other list that has each of the values once is just as long.
pub proof fn counts_agree<T: Exact>(values: [T], keys: [T]) {
  require keys.all_distinct(key => key)
  require every value in values { keys.has(value) }
  require every key in keys { values.has(key) }
  claim keys.size == different(values).size

  pigeonhole(keys, key => key, different(values))
  pigeonhole(different(values), value => value, keys)
}

pub fn count_whole_numbers(values: [Int]) -> Int {
  claim result == different(values).size

  seen = Set.of(values)
  proof counts_agree(values, seen.items().map(entry => entry.key))
  seen.size
}

pub spec fn numbers_of(values: [Fraction]) -> [Rational] { values.map(value => value.number()) }

spec fn is_rising(numbers: [Rational]) -> Bool {
  every j in 0..numbers.size {
    every i in 0..j { numbers[i].is_at_most(numbers[j]) }
  }
}

// A fraction has many forms, so it can't go in a Set. Sorting puts the equal ones side by side.
pub fn count_fractions(take values: List<Fraction>) -> Int {
  claim result == different(numbers_of(old values)).size

  rising = sorted(values)
  spec numbers = numbers_of(rising)
  var count = 0
  for index, value in rising {
    invariant is_rising(numbers[..index]) and count == different(numbers[..index]).size

    order = if index == 0 { 1 } else { value.compare(rising[index - 1]) }
    if order < 0 { sort_is_broken() }
    proof repeat_is_adjacent(numbers, index)
    if order > 0 { count += 1 }
  }

  proof counts_agree(numbers_of(old values), different(numbers))
  count
}

// std's sort only claims its order for comparisons that are known to return, and one of huge
// numbers could run out of stack. So the order is checked, by the comparison that counting needs
// anyway.
pub fn sort_is_broken() -> never { panic("sorted fractions are out of order") }

fn sorted(take values: List<Fraction>) -> List<Fraction> {
  claim every number in numbers_of(result) { numbers_of(old values).has(number) }
  claim every number in numbers_of(old values) { numbers_of(result).has(number) }

  values.sort_with((a, b) => a.is_less(b))
  values
}

// In a rising list, a number that has come up before is equal to the one just before it.
proof fn repeat_is_adjacent(numbers: [Rational], index: Int) {
  require 0 <= index < numbers.size, is_rising(numbers[..index])
  require index == 0 or numbers[index - 1].is_at_most(numbers[index])
  claim is_rising(numbers[..index + 1])

  spec is_repeat = index > 0 and numbers[index - 1] == numbers[index]
  claim different(numbers[..index + 1]).size
    == different(numbers[..index]).size + Int(not is_repeat)

  prove every i in 0..index { numbers[i].is_at_most(numbers[index]) }

  if index > 0 { rational.order_is_total(numbers[index - 1], numbers[index]) }
}
