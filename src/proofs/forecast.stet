// Why neither sorting a forecast's changes nor moving their origin alters what they say.
part of forecast

// Whether `order` has each change's position once, and each overrides those before it.
spec fn is_order_of_effect(order: [Int], written: [Change]) -> Bool {
  order.size == written.size
    and (every at in order { 0 <= at < written.size })
    and (every at in 0..written.size { order.count_of(at) == 1 })
    and every j in 0..order.size {
      every i in 0..j { is_overridden_by(written, order[i], order[j], longest_month) }
    }
}

// This is -1 if no change has set the element.
spec fn last_to_set(changes: [Change], element: Element, time: Int) -> Int {
  claim -1 <= result < changes.size
  claim result == -1 or has_set(changes[result], element, time)
  claim every at in result + 1..changes.size { not has_set(changes[at], element, time) }

  last = changes.last() else return -1
  if has_set(last, element, time) { return changes.size - 1 }
  last_to_set(changes[..changes.size - 1], element, time)
}

proof fn the_last_to_set_prevails(
  opening: Conditions,
  changes: [Change],
  element: Element,
  time: Int,
) {
  spec at = last_to_set(changes, element, time)
  spec said = words(prevailing(opening, changes, time), element)
  claim if at == -1 {
    said == words(opening, element)
  } else {
    lasting_words(changes[at], element) == said
  }
}

proof fn sorting_keeps_an_element(
  opening: Conditions,
  written: [Change],
  order: [Int],
  sorted: [Change],
  element: Element,
  time: Int,
) {
  require is_order_of_effect(order, written), is_gathered(sorted, written, order)
  claim prevails(prevailing(opening, sorted, time), element, opening, written, time, longest_month)

  the_last_to_set_prevails(opening, sorted, element, time)
}

proof fn sorting_keeps_what_prevails(
  opening: Conditions,
  written: [Change],
  order: [Int],
  sorted: [Change],
) {
  require is_order_of_effect(order, written), is_gathered(sorted, written, order)
  claim is_permutation(sorted, written)
  claim every time: Int {
    every element: Element {
      prevails(prevailing(opening, sorted, time), element, opening, written, time, longest_month)
    }
  } by {
    sorting_keeps_an_element(opening, written, order, sorted, element, time)
  }

  keeps_ties_by_indexes(
    sorted,
    written,
    order,
    (one, other) => one.rank(longest_month) < other.rank(longest_month),
  )
}

proof fn moving_keeps_the_weather(
  opening: Conditions,
  changes: [Change],
  moved: [Change],
  minutes: Int,
  time: Int,
) {
  require moved.size == changes.size
  require every at in 0..changes.size { is_moved(changes[at], moved[at], minutes) }

  claim prevailing(opening, moved, time - minutes) == prevailing(opening, changes, time)
  claim possible(moved, time - minutes) == possible(changes, time)

  if changes.size > 0 {
    moving_keeps_the_weather(
      opening,
      changes[..changes.size - 1],
      moved[..moved.size - 1],
      minutes,
      time,
    )
  }
}
