// Makes the background job's writes to one page, without looking at those that go elsewhere.
part proofs/writer

import ./control
import ./job { Job, max_number, other_writes_change_nothing }
import ./memory { Page, stir_words, words_per_page }
import ./vectors { stir_eighth, stirred_by_all }
import ./write_index { RegionWrites, lists_writes }

// The job's writes `from..to`.
pub data Span { job: Job, from: Size, to: Size }

// Whether the job has made no write by the end of the span. That's always so of an idle one.
pub spec fn Span.has_no_writes(self) -> Bool { @to == 0 }

// Each kind of job has its own shortcut, and each is proved to leave what `Job.word_after` says.
pub trait Writer {
  spec can_write(self, span: Span, page: Size) -> Bool

  // Whether the next write that it will make is the page's first from `done` on.
  spec is_at(self, span: Span, page: Size, done: Size) -> Bool

  turn_to(edit self, span: Span, page: Size)
    proved require @can_write(span, page), span.from <= span.to
    proved require control.page_count <= page < span.job.page_count
    claim @is_at(span, page, span.from)
    claim every other: Size {
      if (old self).can_write(span, other) { @can_write(span, other) }
    }

  // Makes the page's writes `done..until`.
  write(edit self, span: Span, page: Size, done: Size, until: Size, edit words: Page)
    proved require @is_at(span, page, done), span.from <= done <= until <= span.to
    proved require span.job.is_page_after(done, page, words)
    claim span.job.is_page_after(until, page, words)
    claim @is_at(span, page, until)
    claim every other: Size {
      if (old self).can_write(span, other) { @can_write(span, other) }
    }
}

// A page is rewritten whole once in each lap of the ring, and takes many laps at a time.
pub type CameraWriter { next: Int = 0, salts: [u64; 64] = [0; 64] }

pub fn CameraWriter.new() -> CameraWriter { CameraWriter {} }

pub CameraWriter is Writer {
  spec fn can_write(self, span: Span, page: Size) -> Bool { span.job.workload == :camera }

  spec fn is_at(self, span: Span, page: Size, done: Size) -> Bool {
    (lap, place) = (span.job.ring_pages(), page - control.page_count)
    span.job.workload == :camera
      and place >= 0
      and if place < lap {
        @next % lap == place and done <= @next < done + lap
      } else {
        @next == span.to
      }
  }

  inline fn turn_to(edit self, span: Span, page: Size) {
    (lap, place) = (span.job.ring_pages(), page - control.page_count)
    @next = if place < lap { place + (span.from - place).ceil_div(lap) * lap } else { span.to }
  }

  inline fn write(edit self, span: Span, page: Size, done: Size, until: Size, edit words: Page) {
    (job, lap) = (span.job, span.job.ring_pages())
    proof camera_waits(job, page, @next, done, min(@next, until))
    while @next < until {
      invariant job.is_page_after(min(@next, until), page, words)
      invariant @is_at(span, page, min(@next, until))

      laps = min((until - @next).ceil_div(lap), @salts.size)
      for k in 0..laps { @salts[k] = job.salt(@next + k * lap) }
      stir_page(edit words, @salts[..laps])
      spec last = @next + (laps - 1) * lap
      proof camera_laps(job, page, @next, @salts[..laps])
      @next += laps * lap
      proof camera_waits(job, page, @next, last + 1, min(@next, until))
    }
  }
}

inline fn stir_page(edit words: Page, salts: [u64]) {
  claim every slot in 0..words_per_page {
    words[slot] == stirred_by_all((old words)[slot], salts, slot)
  }

  for eighth in 0..8 { stir_eighth(edit words, eighth, salts) }
}

// A page's eight records are written in turn, once in each lap.
//
// An idle job borrows this writer, since its pages still have to be booted, copied and compared.
// With no writes, the loop in `write` never runs. A writer of its own made its replay about 12%
// slower.
pub type HistorianWriter {
  first_lap: Int,    // The number of the write that began the lap in which the span begins.
  arrival: Int = 0,  // The page's next write is in the lap that reaches it with this write,
  record: Int = 0,   // and is to this record.
}

pub inline fn HistorianWriter.new(span: Span) -> HistorianWriter {
  lap = span.job.ring_pages() * 8
  HistorianWriter { first_lap: span.from / lap * lap }
}

pub HistorianWriter is Writer {
  spec fn can_write(self, span: Span, page: Size) -> Bool {
    lap = span.job.ring_pages() * 8
    (span.job.workload == :historian or span.has_no_writes())
      and @first_lap == span.from / lap * lap
  }

  spec fn is_at(self, span: Span, page: Size, done: Size) -> Bool {
    lap = span.job.ring_pages() * 8
    @arrival >= 0
      and (span.has_no_writes()
        or (span.job.workload == :historian
          and @arrival % lap == (page - control.page_count) * 8
          and @arrival - lap + 8 <= done <= @arrival + lap
          and @record == (done - @arrival).clamp(0, 8)))
  }

  inline fn turn_to(edit self, span: Span, page: Size) {
    @arrival = @first_lap + (page - control.page_count) * 8
    @record = (span.from - @arrival).clamp(0, 8)
  }

  inline fn write(edit self, span: Span, page: Size, done: Size, until: Size, edit words: Page) {
    (job, lap) = (span.job, span.job.ring_pages() * 8)
    spec var reached = done
    while @arrival < until {
      invariant done <= reached <= until and job.is_page_after(reached, page, words)
      invariant @is_at(span, page, reached) and @first_lap == old @first_lap

      end = min(until - @arrival, 8)
      proof historian_catches_up(job, page, @arrival, reached)
      write_records(job, page, @arrival, @record, end, edit words)
      spec reached = max(reached, @arrival + end)
      if end < 8 {
        @record = end
        return
      }

      (@arrival, @record) = (@arrival + lap, 0)
    }

    proof if not span.has_no_writes() { historian_waits(job, page, @arrival, reached, until) }
  }
}

// Writes the records `first..end` of the page that the lap reaches with the write `arrival`.
inline fn write_records(
  job: Job,
  page: Size,
  arrival: Size,
  first: Int,
  end: Int,
  edit words: Page,
) {
  proved require job.workload == :historian
    and 0 <= first <= end <= 8
    and arrival + end <= max_number
  proved require arrival % (job.ring_pages() * 8) == (page - control.page_count) * 8
  proved require job.is_page_after(arrival + first, page, words)
  claim job.is_page_after(arrival + end, page, words)

  var salts = [u64(0); 8]
  for k in 0..8 { salts[k] = job.salt_after(arrival, u32(k)) }
  for k in first..end {
    invariant job.is_page_after(arrival + k, page, words)

    proof historian_place(job, arrival + k)
    proof in_lap(arrival, k, job.ring_pages() * 8)
    prove job.page_of(arrival + k) == page and job.slot_of(arrival + k) == k * 64
    prove salts[k] == job.salt(arrival + k)
    stir_eighth(edit words, k, [salts[k]])
  }
}

// Looks each page's writes up in the index of its region.
pub type ScatteredWriter {
  sorted: RegionWrites,
  first_page: Size,
  first: Size = 0,  // Where the page's writes start in `sorted`.
  count: Size = 0,
  salts: List<u64> = [],  // Theirs, in order.
  at: Size = 0,           // How many of them have been made.
}

pub inline fn ScatteredWriter.new(take sorted: RegionWrites, first_page: Size) -> ScatteredWriter {
  ScatteredWriter { sorted, first_page }
}

pub ScatteredWriter is Writer {
  spec fn can_write(self, span: Span, page: Size) -> Bool {
    span.job.is_scattered()
      and @sorted.lists_page(span.job, span.from, span.to - span.from, @first_page, page)
  }

  spec fn is_at(self, span: Span, page: Size, done: Size) -> Bool {
    if not (@at <= @count <= @salts.size and @first + @count <= @sorted.writes.size) {
      return false
    }

    writes = @sorted.writes[@first..@first + @count]
    span.job.is_scattered()
      and lists_writes(writes, span.job, span.from, span.to - span.from, page, 0)
      and every k, write in writes {
        @salts[k] == span.job.salt(span.from + write) and (k < @at) == (span.from + write < done)
      }
  }

  inline fn turn_to(edit self, span: Span, page: Size) {
    writes = @sorted.to_page(page - @first_page)
    (@first, @count, @at) = (Size(@sorted.starts[page - @first_page]), writes.size, 0)
    @salts.grow_to(writes.size, 0)
    for k, write in writes { @salts[k] = span.job.salt_after(span.from, write) }
  }

  inline fn write(edit self, span: Span, page: Size, done: Size, until: Size, edit words: Page) {
    (job, writes) = (span.job, @sorted.writes[@first..@first + @count])
    spec var reached = done
    while @at < writes.size and writes[@at] < until - span.from {
      invariant done <= reached <= until and job.is_page_after(reached, page, words)

      spec number = span.from + writes[@at]
      proof scattered_waits(span, page, writes, @at, reached, number)
      salt = @salts[@at]
      stir_words(edit words, job.scattered_slot(salt), job.workload.record_words, salt)
      @at += 1
      spec reached = number + 1
    }

    proof scattered_waits(span, page, writes, @at, reached, until)
  }
}
