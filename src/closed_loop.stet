// The furnace and its control loop by themselves, with no background job, link or spare. Every run
// is proved to give the commands that this does, so a migration can't change one.
import ./control
import ./furnace { Command, Furnace, Tick }
import ./memory { Page }

pub spec data ClosedLoop { furnace: Furnace, pages: List<Page> }
  where pages.size == control.page_count

// The command at the next tick.
pub spec fn ClosedLoop.command(self) -> Command {
  var furnace = @furnace
  reading = furnace.read_sensors()
  control.command_for(@pages, reading)
}

pub spec fn ClosedLoop.next(self, tick: Tick) -> ClosedLoop {
  var furnace = @furnace
  reading = furnace.read_sensors()
  furnace.obey(@command(), tick)
  ClosedLoop { furnace, pages: control.pages_after(@pages, reading) }
}

pub spec fn ClosedLoop.after(self, ticks: Size, tick: Tick) -> ClosedLoop {
  if ticks == 0 { self } else { @after(ticks - 1, tick).next(tick) }
}
