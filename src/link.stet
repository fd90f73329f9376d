// The link from the original to the spare. It carries one message at a time, which is a batch of
// pages, and the spare acknowledges each.
import ./memory { page_bytes }
import ./outages { Outages, any_touches }

const header_bits = 64 * 8                  // The last message's header has the registers in it.
const bits_per_page = (page_bytes + 8) * 8  // A page travels with its number.

pub type Megabits = Int where 1 <= it <= 1_000_000
pub type Latency = Duration where 0s <= it <= 1s, "has to be from 0s to 1s"

// How long the original keeps trying, each time that the link goes silent.
pub type Wait = Duration where 0s <= it <= 1h, "has to be from 0s to 1h"

pub data Link {
  megabits: Megabits,        // Per second, which is also bits per microsecond.
  latency: Latency,          // In each direction.
  cut_at: Duration? = none,  // Nothing arrives from this time on.
  outages: Outages = Outages.new([]),
}

// The sender can't tell the last two apart.
pub type Fate = acknowledged | acknowledgment_lost | lost

// Whether a message can be sent and acknowledged in this time. It has 64 bytes of header, and 4,104
// for each page.
pub spec fn Link.can_carry(self, pages: Int, time: Duration) -> Bool {
  8 * (64 + 4104 * pages) <= (time.micros() - 2 * @latency.micros()) * @megabits
}

// The time from starting to send a message until its acknowledgment is back.
pub fn Link.round_trip(self, pages: Size) -> Duration {
  require pages <= 1 << 32  // Far more than any guest has.
  claim never panics
  claim @can_carry(pages, result) and not @can_carry(pages, result - 1us)

  (header_bits + pages * bits_per_page).ceil_div(@megabits) * 1us + @latency * 2
}

// The most pages whose round trip takes no longer than `time`, or 0 if not even one's does.
pub fn Link.pages_within(self, time: Duration) -> Size {
  require -1s <= time <= 1s
  claim every pages in 1..1 << 32 { (pages <= result) == (@round_trip(pages) <= time) }
  claim every pages: Size { pages == 0 or (pages <= result) == @can_carry(pages, time) }

  bits = (time - @latency * 2).micros() * @megabits - header_bits
  max(bits, 0) / bits_per_page
}

// Whether it's down at any moment from `first` to `last`, both included.
pub spec fn Link.is_down_in(self, first: Duration, last: Duration) -> Bool {
  (@cut_at is some(cut_at) and cut_at <= last) or any_touches(@outages.in_order, first, last)
}

fn Link.stays_up(self, first: Duration, last: Duration) -> Bool {
  if @cut_at is some(cut_at) and cut_at <= last { return false }
  not @outages.touch(first, last)
}

pub fn Link.fate(self, sent_at: Duration, pages: Size) -> Fate {
  claim (result is :acknowledged) == not @is_down_in(sent_at, sent_at + @round_trip(pages))

  acknowledged_at = sent_at + @round_trip(pages)
  if @stays_up(sent_at, acknowledged_at) { return :acknowledged }
  if @stays_up(sent_at, acknowledged_at - @latency) { :acknowledgment_lost } else { :lost }
}
