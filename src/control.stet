// The guest's control loop: a PID controller for the burners and a proportional one for the feeder.
//
// All that it knows is in the first pages of memory, so a migration that lost one of them would
// change the furnace's commands.
import ./furnace { Command, Power, Reading, Tick, full_power }
import ./memory { Memory, Page, Slot, words_per_page }

// The recipe is written once, at boot.
const recipe_page = 0
const target_slot = 0
const tick_micros_slot = 1

pub const state_page = 1
const ticks_slot = 0
const integral_slot = 1

// A ring of past temperatures, which holds a second's worth at the shortest tick.
const history_page = 2
const history_size = 2 * words_per_page

pub const page_count = 4
pub const pages_written_per_tick = 2  // The state's page, and one of the history's.

const target_millidegrees = 1_450_000

// The integral is in millidegree-microseconds. Its limit keeps it from winding up.
const integral_per_power = 50_000_000
const max_integral = 4000 * integral_per_power

pub fn boot(edit memory: Memory, tick: Tick) {
  store(edit memory, recipe_page, target_slot, target_millidegrees)
  store(edit memory, recipe_page, tick_micros_slot, tick.micros())
  store(edit memory, state_page, ticks_slot, 0)
  store(edit memory, state_page, integral_slot, 0)
}

pub fn step(edit memory: Memory, reading: Reading) -> Command {
  // What it commands and remembers depends on nothing but its own pages and the reading.
  claim if memory.pages.size == page_count {
    result == command_for((old memory).pages, reading)
      and memory.pages == pages_after((old memory).pages, reading)
  }

  claim memory.has_logged_changes_since(old memory)
  claim if (old memory).has_logged_nothing() { memory.has_logged_pair_with(state_page) }

  tick_micros = load(memory, recipe_page, tick_micros_slot)
  ticks = load(memory, state_page, ticks_slot)
  error = load(memory, recipe_page, target_slot) - reading.millidegrees
  integral = (load(memory, state_page, integral_slot) + error * tick_micros).clamp(
    -max_integral,
    max_integral,
  )

  a_second_ago = ticks - 1_000_000 / tick_micros
  rise = if a_second_ago < 0 {
    0
  } else {
    (page, slot) = history_place(a_second_ago)
    reading.millidegrees - load(memory, page, slot)
  }

  (page, slot) = history_place(ticks)
  store(edit memory, page, slot, reading.millidegrees)
  store(edit memory, state_page, ticks_slot, ticks + 1)
  store(edit memory, state_page, integral_slot, integral)

  Command {
    burner: saturate(6000 + error / 2 + integral / integral_per_power - rise),
    feeder: saturate(5000 - reading.level_microns),
  }
}

// These three state the control law in exact arithmetic, with an answer for any contents of memory.
pub spec fn command_for(pages: [Page], reading: Reading) -> Command {
  require pages.size == page_count

  error = Int.wrap(pages[recipe_page][target_slot]) - reading.millidegrees
  tick_micros = Int.wrap(pages[recipe_page][tick_micros_slot])
  ticks_in_second = if tick_micros == 0 { 0 } else { 1_000_000 / tick_micros }
  earlier = Int.wrap(pages[state_page][ticks_slot]) - ticks_in_second
  at = max(earlier, 0) % history_size
  past = Int.wrap(pages[history_page + at / words_per_page][at % words_per_page])
  rise = if earlier < 0 { 0 } else { reading.millidegrees - past }

  burner = 6000 + error / 2 + integral_after(pages, reading) / integral_per_power - rise
  feeder = 5000 - reading.level_microns
  Command { burner: max(0, min(burner, full_power)), feeder: max(0, min(feeder, full_power)) }
}

spec fn integral_after(pages: [Page], reading: Reading) -> Int {
  require pages.size == page_count

  error = Int.wrap(pages[recipe_page][target_slot]) - reading.millidegrees
  growth = error * Int.wrap(pages[recipe_page][tick_micros_slot])
  max(-max_integral, min(Int.wrap(pages[state_page][integral_slot]) + growth, max_integral))
}

pub spec fn pages_after(pages: [Page], reading: Reading) -> [Page] {
  require pages.size == page_count
  claim result.size == page_count

  ticks = pages[state_page][ticks_slot]
  at = Int(ticks % history_size)
  var after = pages
  after[history_page + at / words_per_page][at % words_per_page] = u64.wrap(reading.millidegrees)
  after[state_page][ticks_slot] = ticks +% 1
  after[state_page][integral_slot] = u64.wrap(integral_after(pages, reading))
  after
}

fn history_place(tick_number: Size) -> (Size, Slot) {
  (history_page + tick_number % history_size / words_per_page, tick_number % words_per_page)
}

fn saturate(demand: Int) -> Power { demand.clamp(0, full_power) }

// Signed numbers are kept in two's complement.
fn load(memory: Memory, page: Size, slot: Slot) -> Int { Int.wrap(memory.load(page, slot)) }

fn store(edit memory: Memory, page: Size, slot: Slot, value: Int) {
  memory.store(page, slot, u64.wrap(value))
}
