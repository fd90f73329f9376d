import ./memory { Memory }
import /test/plain

type FewPages = Int where min_pages <= it <= 80

test "writes that are looked up by number leave memory as the plain version's do" (
  workload: Workload,
  seed: u64,
  page_count: FewPages,
  writes: u8,
) {
  job = Job { workload, seed, page_count }
  var expected = plain.boot(page_count, workload, seed), memory = Memory.zeroed(page_count)
  for page in 0..page_count { memory.stir(page, 0, words_per_page, job.boot_salt(page)) }
  control.boot(edit memory, 10ms)

  for _ in 0..writes { expected.write() }
  for number in 0..expected.writes_done {
    memory.stir(job.page_of(number), job.slot_of(number), workload.record_words, job.salt(number))
  }

  expect memory.pages == expected.memory.pages
}

test "a scattered write goes to the word that its salt picks, in memory of any size" (
  page_count: PageCount,
  salt: u64,
) {
  job = Job { workload: :flood, page_count }
  word = (Int(job.scattered_page(salt)) - 4) * 512 + job.scattered_slot(salt)
  expect u64(word) == salt.mul_high(u64((page_count - 4) * 512))
}

test "multiples of ten are told from other numbers, large and small" (offset: u16) {
  for n in [u64(offset), u64.max_value() - offset, u64.max_value() / 2 + offset] {
    expect is_multiple_of_ten(n) == (n % 10 == 0)
  }
}
