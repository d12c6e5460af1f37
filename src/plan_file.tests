import io
import sim
import system { FakeDisk, FakeLog }
import tasks
import ./samples

with Fs, Disk, FileInfo, FileControl = FakeDisk.new(), Log = FakeLog.new()

test "a plan reads back as it was saved" (seed: u64) {
  garden = samples.random_yard(seed)
  expect json.decode_saved<Plan>(encode(garden)) == garden
}

test "whatever fails, the file holds a whole plan, and a later save goes through" {
  (first, second, third) = (samples.random_yard(1), samples.random_yard(2), samples.random_yard(3))
  var file = PlanFile.open("yard.json")
  file.save("yard.json", first)
  simulate(() => file.save("yard.json", second) catch _ {})

  found = PlanFile.open("yard.json").saved
  expect found == first or found == second
  file.save("yard.json", third)
  expect PlanFile.open("yard.json").saved == third
}

test "a save that failed after it replaced the file isn't taken for somebody else's" {
  var file = PlanFile.open("yard.json")
  file.save("yard.json", samples.random_yard(1))
  simulate(replay: "error(Disk.close, 1, failed(other))", () => {
    expect file.save("yard.json", samples.random_yard(2)) fails _
  })

  expect PlanFile.open("yard.json").saved == samples.random_yard(2)
  file.save("yard.json", samples.random_yard(1))
  expect PlanFile.open("yard.json").saved == samples.random_yard(1)
}

test "a crash or a power cut leaves the old plan or the new, and never undoes a finished save" {
  (first, second) = (samples.random_yard(1), samples.random_yard(2))
  var file = PlanFile.open("yard.json")
  file.save("yard.json", first)
  is_saved = simulate(() => sim.with_crashes(() => {
    var reopened = PlanFile.open("yard.json") catch _ { return false }

    // A save that crashed may have replaced the file, but it never finished.
    if reopened.saved == second { return false }
    reopened.save("yard.json", second) catch _ { return false }
    true
  }))

  Disk.restart(Sim.below(9))
  found = PlanFile.open("yard.json").saved
  expect found == second or (found == first and not is_saved)
}

test "of three copies that save at once, just one is told that it has, and its plan is kept" {
  if each(false, true) {
    var file = PlanFile.open("yard.json")
    file.save("yard.json", samples.random_yard(0))
  }

  opened = PlanFile.open("yard.json")
  seeds: List<u64> = [1, 2, 3]
  results = simulate(only: [], () => tasks.map(seeds, seed => {
    var own = copy opened
    own.save("yard.json", samples.random_yard(seed)) catch io.Error { reason: :changed, .. } {
      return false
    }

    true
  }))

  expect results.count(has_saved => has_saved) == 1
  winner = results.find(true) else panic("one has saved")
  expect PlanFile.open("yard.json").saved == samples.random_yard(seeds[winner])
}

test "after a save that failed, somebody else's change is still left alone" {
  var ours = PlanFile.open("yard.json")
  ours.save("yard.json", samples.random_yard(1))
  simulate(() => ours.save("yard.json", samples.random_yard(2)) catch _ {})

  var theirs = PlanFile.open("yard.json")
  theirs.save("yard.json", samples.random_yard(3))
  expect ours.save("yard.json", samples.random_yard(4)) fails io.Error { reason: :changed, .. }
  expect PlanFile.open("yard.json").saved == samples.random_yard(3)
}

type Event = we_save(Bool) | they_save(Bool) | it_is_removed

type Events = List<Event> where it.size <= 8

// There are only two plans, so a save is often of the one that was saved last.
test "whatever happens to the file, a save that succeeds leaves that plan in it" (events: Events) {
  var ours = PlanFile.open("yard.json")
  for event in events {
    match event {
      :we_save(which) => {
        garden = samples.random_yard(if which { 1 } else { 2 })
        before = PlanFile.open("yard.json").saved
        ours.save("yard.json", garden) catch io.Error { reason: :changed, .. } {
          expect PlanFile.open("yard.json").saved == before
          continue
        }

        expect PlanFile.open("yard.json").saved == garden
      }
      :they_save(which) =>
        io.save("yard.json", encode(samples.random_yard(if which { 1 } else { 2 })))
      :it_is_removed => io.remove("yard.json")
    }
  }
}
