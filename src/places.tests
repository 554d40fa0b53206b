import sim
import tasks

test "a place comes back when a panic ends its connection" with Places = Register(1, ["a"]) {
  sim.allow_panics(1)
  tasks.isolated(() => {
    _place = Places.take_place("a")
    panic("a bug in a request")
  }) catch tasks.StopReport(_) {}

  place = Places.take_place("a")
  expect place is not none and Places.take_place("a") is none
}
