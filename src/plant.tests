import ./helpers { whole_memory }
import ./job { Job, Workload, min_pages }

fn small_plant(workload: Workload) -> Plant {
  Plant.new(Guest.boot(Job { workload, seed: 7 }, 1000, 10ms), Furnace.new(7), 10ms)
}

fn Plant.copy_everything(edit self) {
  @prepare_spare()
  @copy_group(Group { number: 0, bits: (1 << min_pages) - 1 })
  @copy_registers()
}

test "throttling doesn't change the commands" (workload: Workload, throttles: List<Throttle>) {
  var throttled = small_plant(workload), free = small_plant(workload)
  for throttle in throttles {
    throttled.advance(throttle)
    free.advance(0)
  }

  expect throttled.received.size == throttles.size and throttled.received == free.received
}

test "a pause costs the background job its time, and the control loop nothing" {
  var plant = small_plant(:flood)
  plant.pause(7ms)
  plant.run_for(11ms)
  expect plant.original.registers.writes_done == 3 + 10
  expect plant.received.size == 2
}

test "after a handover the spare does what the original would have" (workload: Workload) {
  var moved = small_plant(workload), unmoved = small_plant(workload)
  moved.run_for(30ms)
  moved.copy_everything()
  expect moved.replay_and_compare()
  moved.hand_over()
  at_handover = copy moved.original
  moved.run_for(20ms)
  unmoved.run_for(50ms)

  expect moved.received.map(entry => entry.from)
    == [:original, :original, :original, :spare, :spare]
  expect moved.received.map(entry => entry.command) == unmoved.received.map(entry => entry.command)
  expect whole_memory(moved.spare) == whole_memory(unmoved.original)
  expect whole_memory(moved.original) == whole_memory(at_handover)
}

test "a spare with a whole copy doesn't run until it's selected" {
  var plant = small_plant(:database)
  plant.copy_everything()
  plant.run_for(20ms)
  expect plant.received.all(entry => entry.from == :original)
  expect plant.spare.registers.writes_done == 0
}

test "the comparison at handover notices one word, or one register" {
  var exact = small_plant(:flood)
  exact.run_for(30ms)
  exact.copy_everything()
  expect exact.replay_and_compare()

  var changed_word = copy exact, changed_register = copy exact, missed_write = copy exact
  changed_word.spare.memory.store(3, 511, 0)
  changed_register.spare.registers.partial_write = 1
  missed_write.original.work(1ms, 0)
  missed_write.copy_registers()
  expect missed_write.original.registers.writes_done == 31
  for plant in [changed_word, changed_register, missed_write] {
    expect not plant.replay_and_compare()
  }
}
