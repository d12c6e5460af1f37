import sim
import system { FakeDisk, FakeLog }
import ./samples

with Fs, Disk, FileInfo, FileControl = FakeDisk.new(), Log = FakeLog.new()

test "a plan reads back as it was saved" (seed: u64) {
  garden = samples.random_yard(seed)
  expect json.decode_saved<Plan>(encode(garden)) == garden
}

test "whatever fails, the file holds a whole plan, and a later save goes through" {
  (first, second, third) = (samples.random_yard(1), samples.random_yard(2), samples.random_yard(3))
  var file = PlanFile.open("yard.json")
  file.save("yard.json", first)
  simulate(() => file.save("yard.json", second) catch _ {})

  found = PlanFile.open("yard.json").saved
  expect found == first or found == second
  file.save("yard.json", third)
  expect PlanFile.open("yard.json").saved == third
}

test "a save that failed after it replaced the file isn't taken for somebody else's" {
  var file = PlanFile.open("yard.json")
  file.save("yard.json", samples.random_yard(1))
  simulate(replay: "error(Disk.close, 1, failed(other))", () => {
    expect file.save("yard.json", samples.random_yard(2)) fails _
  })

  expect PlanFile.open("yard.json").saved == samples.random_yard(2)
  file.save("yard.json", samples.random_yard(1))
  expect PlanFile.open("yard.json").saved == samples.random_yard(1)
}
