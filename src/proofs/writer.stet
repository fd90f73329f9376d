// Lemmas about which of the job's writes go to a page.
part of writer

// Nothing happens to a page in the lap before its next write, nor ever if it's outside the ring.
proof fn camera_waits(job: Job, page: Size, next: Int, from: Size, to: Size) {
  spec lap = job.ring_pages()
  spec place = page - control.page_count

  require job.workload == :camera, from <= to
  require place >= lap or (next % lap == place and next - lap < from and to <= next)

  claim every slot in 0..words_per_page {
    job.word_after(to, page, slot) == job.word_after(from, page, slot)
  }

  other_writes_change_nothing(job, page, from, to)
}

// The salts are those of the writes to a page in several laps running, from the write `next` on.
proof fn camera_laps(job: Job, page: Size, next: Size, salts: [u64]) {
  spec lap = job.ring_pages()
  spec last = next + (salts.size - 1) * lap

  require job.workload == :camera, next % lap == page - control.page_count
  require salts.size > 0, last < max_number
  require every k, salt in salts { next + k * lap <= last and salt == job.salt(next + k * lap) }
  decreases salts.size

  claim every slot in 0..words_per_page {
    job.word_after(last + 1, page, slot)
      == stirred_by_all(job.word_after(next, page, slot), salts, slot)
  }

  if salts.size > 1 {
    camera_laps(job, page, next, salts[..salts.size - 1])
    camera_waits(job, page, last, last - lap + 1, last)
  }

  prove job.page_of(last) == page and job.slot_of(last) == 0
}

proof fn in_lap(number: Int, more: Int, lap: Int) {
  require number >= 0, lap > 0, 0 <= number % lap + more < lap, number + more >= 0
  claim (number + more) % lap == number % lap + more
}

proof fn historian_place(job: Job, number: Size) {
  spec in_lap = number % (job.ring_pages() * 8)

  require job.workload == :historian

  claim job.page_of(number) == control.page_count + in_lap / 8
  claim job.slot_of(number) == in_lap % 8 * 64
}

// Nothing happens to a page between its last record of one lap and its first of the next.
proof fn historian_waits(job: Job, page: Size, arrival: Int, from: Size, to: Size) {
  spec lap = job.ring_pages() * 8

  require job.workload == :historian, arrival % lap == (page - control.page_count) * 8
  require arrival - lap + 8 <= from <= to <= arrival

  claim every slot in 0..words_per_page {
    job.word_after(to, page, slot) == job.word_after(from, page, slot)
  }

  other_writes_change_nothing(job, page, from, to)
}

// So on either side of one lap's records, the page is as it is just before or after them.
proof fn historian_catches_up(job: Job, page: Size, arrival: Size, done: Size) {
  spec lap = job.ring_pages() * 8

  require job.workload == :historian, arrival % lap == (page - control.page_count) * 8
  require arrival - lap + 8 <= done <= arrival + lap

  claim every slot in 0..words_per_page {
    job.word_after(max(arrival, min(done, arrival + 8)), page, slot)
      == job.word_after(done, page, slot)
  }

  if done <= arrival { historian_waits(job, page, arrival, done, arrival) }
  if done >= arrival + 8 { historian_waits(job, page, arrival + lap, arrival + 8, done) }
}

// Nothing happens to a page between two of the writes that are listed for it.
proof fn scattered_waits(span: Span, page: Size, writes: [Int], at: Size, from: Size, to: Size) {
  require lists_writes(writes, span.job, span.from, span.to - span.from, page, 0)
  require span.from <= from <= to <= span.to
  require every k, write in writes {
    if k < at { span.from + write < from } else { span.from + write >= to }
  }

  claim every slot in 0..words_per_page {
    span.job.word_after(to, page, slot) == span.job.word_after(from, page, slot)
  }

  // None of the writes in between is to this page.
  other_writes_change_nothing(span.job, page, from, to)
}
