import ./helpers { pages_in, set_of }

test "a set agrees with a list of its pages" (singles: Set<u8>, from: u8, to: u8, start: u8) {
  var model = Set.of(singles.keys().map(page => Size(page)))
  var set = PageSet.empty(256)
  set.add_range(from, to)
  set.add_all(set_of(model.keys(), 256))
  for page in from..to { model.add(page) }

  pages = model.keys().sorted()
  expect pages_in(set.groups()) == pages and set.count() == pages.size
  for page in 0..300 { expect set.has(page) == model.has(page) }

  ahead = pages.filter(page => page >= start)
  if set.first_group_from(start) is some(group) {
    taken = ahead.filter(page => page / 64 == ahead[0] / 64)
    expect pages_in([group]) == taken
    set.remove_group(group)
    expect pages_in(set.groups()) == pages.filter(page => not taken.has(page))
  } else {
    expect ahead.is_empty()
  }
}
