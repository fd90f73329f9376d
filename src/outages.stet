// The times when a link is down for a while. Each tick looks them up, and there may be very many.
import time

// The link is down from `start`, up to but not including `end`.
pub data Outage { start: Duration, end: Duration } where 0s <= start < end

pub Outage is Shown {
  fn text(self) -> Text { "{@start}+{@end - @start}" }
}

pub Outage is FromText {
  misfit = "has to be a start and a length above zero, such as 1s+500ms"

  fn read(text: Str) -> Outage? {
    (first, second) = text.cut_last('+')
    start = try time.parse_duration(first)
    end = start + try time.parse_duration(try second)
    if 0s <= start < end { Outage { start, end } } else { none }
  }
}

// Whether one of them has a moment from `first` to `last`, both included.
pub spec fn any_touches(outages: [Outage], first: Duration, last: Duration) -> Bool {
  outages.any(outage => outage.start <= last and first < outage.end)
}

pub type Outages { pub readonly in_order: List<Outage> = [] }
  claim every j, later in @in_order {
    every i in 0..j {
      @in_order[i].start <= later.start and @in_order[i].end <= later.end
    }
  }

// Leaves out those that are inside an earlier one, so that the ends are in order too.
pub fn Outages.new(given: [Outage]) -> Outages {
  claim every first: Duration {
    every last: Duration {
      any_touches(result.in_order, first, last) == any_touches(given, first, last)
    }
  }

  var in_order = List<Outage>()
  sorted = given.sorted_by(each => each.start)
  for at, outage in sorted {
    invariant every kept in in_order { sorted[..at].has(kept) }
    invariant every seen in sorted[..at] {
      in_order.any(kept => kept.start <= seen.start and seen.end <= kept.end)
    }

    if in_order.last() is some(previous) and outage.end <= previous.end { continue }
    in_order.push(outage)
  }

  Outages { in_order }
}

pub fn Outages.touch(self, first: Duration, last: Duration) -> Bool {
  claim result == any_touches(@in_order, first, last)

  next = @in_order.partition_point(outage => outage.end <= first)
  @in_order.get(next) is some(outage) and outage.start <= last
}
