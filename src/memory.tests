import ./helpers { pages_in, set_of }

const page_count = 70  // The log takes more than one word.

type PageNumber = Int where 0 <= it < page_count
type Step = store(PageNumber, Slot, u64) | stir(PageNumber, Slot, u64) | collect

test "the log has exactly the pages written since it was last collected" (steps: List<Step>) {
  var memory = Memory.zeroed(page_count), model = Set<Int>()
  for step in steps + [:collect] {
    match step {
      :store(page, slot, value) => {
        memory.store(page, slot, value)
        model.add(page)
        expect memory.load(page, slot) == value
      }
      :stir(page, first, salt) => {
        memory.stir(page, first, words_per_page - first, salt)
        model.add(page)
      }
      :collect => {
        var dirty = PageSet.empty(page_count)
        expect memory.collect_written(edit dirty) == model.size
        expect pages_in(dirty.groups()) == model.keys().sorted()
        model = Set()
      }
    }
  }
}

test "collecting adds to the pages that were already dirty" {
  var memory = Memory.zeroed(4), dirty = set_of([0, 3], 4)
  memory.store(1, 0, 5)
  memory.store(3, 0, 5)
  expect memory.collect_written(edit dirty) == 2
  expect pages_in(dirty.groups()) == [0, 1, 3]
}

test "stirring changes only its run of words, and keeps a difference alive" {
  var fresh = Memory.zeroed(1), stale = Memory.zeroed(1)
  fresh.store(0, 8, 1)
  fresh.stir(0, 8, 2, 99)
  stale.stir(0, 8, 2, 99)
  expect stale.pages[0][7..11] == [0, 107, 108, 0]
  expect fresh.load(0, 8) != stale.load(0, 8)
}

test "a page from another machine isn't logged" {
  var memory = Memory.zeroed(2)
  memory.receive(1, [u64(7); words_per_page])
  expect memory.load(1, 511) == 7 and memory.written.is_empty()
}
