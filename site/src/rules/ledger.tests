test "a request expires on the tick of its deadline, and is in that tick's news alone" {
  var ledger = Ledger()
  expect ledger.ask(4, :fish, 2)
  ledger.tick()
  expect ledger.news.is_empty()
  ledger.tick()
  expect ledger.news == [Ending { ranch: 4, picture: :fish, outcome: :expired }]
  ledger.tick()
  expect ledger.news.is_empty()
  expect (ledger.asked, ledger.answered, ledger.expired) == (1, 0, 1)
}

test "an answer counts only if it's the picture that was asked for, and only once" {
  var ledger = Ledger()
  _ = ledger.ask(4, :fish, 10)
  ledger.close(4, :moon, :answered)
  ledger.close(5, :fish, :answered)
  expect ledger.answered == 0
  ledger.close(4, :fish, :answered)
  ledger.close(4, :fish, :answered)
  expect ledger.answered == 1
}

test "an answer that comes after the deadline doesn't count" {
  var ledger = Ledger()
  _ = ledger.ask(4, :fish, 1)
  ledger.tick()
  ledger.close(4, :fish, :answered)
  expect (ledger.answered, ledger.expired) == (0, 1)
}

test "a ranch waits for one picture at a time" {
  var ledger = Ledger()
  expect ledger.ask(4, :fish, 10)
  expect not ledger.ask(4, :moon, 10)
  expect ledger.asked == 1
}

test "the mean wait covers the latest thousand answers, and no expiry" {
  var ledger = Ledger()
  for ranch in 0..1002 { _ = ledger.ask(ranch, :fish, 5000) }
  ledger.close(1001, :fish, :expired)
  expect ledger.mean_wait() is none

  ledger.tick()
  ledger.close(0, :fish, :answered)
  for _ in 0..1000 { ledger.tick() }
  for ranch in 1..1000 { ledger.close(ranch, :fish, :answered) }
  expect ledger.mean_wait() == 1000.0
  ledger.close(1000, :fish, :answered)
  expect ledger.mean_wait() == 1001.0
}

test "a copy counts only if it answers a request" {
  var ledger = Ledger()
  _ = ledger.ask(4, :fish, 10)
  for picture in [Picture.moon, :fish, :fish] { ledger.close(4, picture, :answered, is_copy: true) }
  expect (ledger.answered, ledger.from_copies) == (1, 1)
}

test "a reset forgets what ended in that very tick, but keeps the news and the open requests" {
  var ledger = Ledger()
  for ranch in 0..3 { _ = ledger.ask(ranch, :fish, ranch + 1) }
  ledger.tick()
  ledger.close(1, :fish, :answered, is_copy: true)
  ledger.reset_totals()
  expect (ledger.asked, ledger.answered, ledger.expired, ledger.from_copies) == (1, 0, 0, 0)
  expect ledger.news.size == 2 and ledger.mean_wait() is none

  ledger.tick()
  ledger.close(2, :fish, :answered)
  expect (ledger.asked, ledger.answered, ledger.expired) == (1, 1, 0) and ledger.mean_wait() == 2.0
}
