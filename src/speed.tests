// Another client's answer took 100 ms, and then this one's took these times.
fn speeds_after(times: [Duration]) -> (ClientSpeed, ServiceSpeed) {
  var client = ClientSpeed(), service = ServiceSpeed()
  service.note_answer(100ms)
  now = Clock.monotonic()
  for taken in times {
    client.note_answer(now, now + taken)
    service.note_answer(taken)
  }

  (client, service)
}

test "a client's first totals are no guide to its pages" {
  (client, service) = speeds_after([1700ms])
  expect client.time_for_room(service) == 100ms and client.time_to_expect(service) == 500ms
  now = Clock.monotonic()
  expect client.overdue_at(now) == now + 5400ms
}

test "first totals that were overdue set the pace, but not the forecast" {
  (client, service) = speeds_after([2s])
  expect client.time_for_room(service) == 2s and client.time_to_expect(service) == 575ms
}

test "after a second answer, room goes by the lesser of that one and the client's average" {
  (second, average, pace) = each((200ms, 800ms, 200ms), (3s, 1500ms, 1500ms))
  (client, service) = speeds_after([1s, second])
  expect client.time_for_room(service) == pace and client.time_to_expect(service) == average
}
