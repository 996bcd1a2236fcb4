import sim
import tasks
import ./helpers { paper }

// The store refuses to save the rows that would give either of the bad lists.
test "a replacement that isn't earlier in the list is never ignored" {
  mass = Quantity { name: "Mass", unit: "MeV", description: "" }
  first = Entry { id: "a", details: paper("A", 2020) }
  update = Entry { id: "b", details: paper("B", 2022, replaces: "a") }
  expect of(State {}, mass, [first, update]).map(it => it.replaces) == [none, some(0)]

  sim.allow_panics(2)
  expect tasks.isolated(() => of(State {}, mass, [update, first])) fails e and e.reason is :panic
  expect tasks.isolated(() => of(State {}, mass, [update])) fails e and e.reason is :panic
}
