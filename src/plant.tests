import ./job { Job, Workload, min_pages }

fn small_plant(workload: Workload) -> Plant {
  Plant.new(Guest.boot(Job { workload, seed: 7 }, 1000, 10ms), Furnace.new(7), 10ms)
}

fn Plant.copy_everything(edit self) {
  @prepare_spare()
  for page in 0..min_pages { @copy_page(page) }
  @copy_registers()
}

test "throttling doesn't change the commands" (workload: Workload, throttles: List<Throttle>) {
  var throttled = small_plant(workload), free = small_plant(workload)
  for throttle in throttles {
    throttled.advance(throttle)
    free.advance(0)
  }

  expect throttled.received.size == throttles.size and throttled.received == free.received
}

test "a pause costs the background job its time, and the control loop nothing" {
  var plant = small_plant(:flood)
  plant.pause(7ms)
  plant.run_for(11ms)
  expect plant.original.registers.writes_done == 3 + 10
  expect plant.received.size == 2
}

test "after a handover the spare does what the original would have" (workload: Workload) {
  var moved = small_plant(workload), unmoved = small_plant(workload)
  moved.run_for(30ms)
  moved.copy_everything()
  moved.hand_over()
  at_handover = copy moved.original
  moved.run_for(20ms)
  unmoved.run_for(50ms)

  expect moved.received.map(entry => entry.from)
    == [:original, :original, :original, :spare, :spare]
  expect moved.received.map(entry => entry.command) == unmoved.received.map(entry => entry.command)
  expect moved.spare.memory.pages == unmoved.original.memory.pages
  expect moved.original.memory.pages == at_handover.memory.pages
}

test "a spare with a whole copy doesn't run until it's selected" {
  var plant = small_plant(:database)
  plant.copy_everything()
  plant.run_for(20ms)
  expect plant.received.all(entry => entry.from == :original)
  expect plant.spare.registers.writes_done == 0
}
