import ./plans { Entry }

test "an album settles when it has looked the same for long enough" {
  var settler = Settler.new(5s)
  start = Clock.monotonic()
  (empty, filled) = (Contents {}, Contents { entries: [Entry { name: "a", item: :not_a_link }] })
  expect not settler.has_settled("A", empty, start, start + 1s)
  expect not settler.has_settled("A", empty, start + 5s, start + 9s)
  expect settler.has_settled("A", empty, start + 6s, start + 9s)

  expect not settler.has_settled("B", empty, start + 10s, start + 10s)
  expect not settler.has_settled("A", filled, start + 10s, start + 10s)
  settler.forget("A")
  expect not settler.has_settled("A", filled, start + 20s, start + 20s)
}
