import ./helpers { playing }

test "a seek is outstanding until a report counts it, however close another report is" {
  var player = Player(playing(10s))
  expect player.seek(11s) == :seek(11s)
  player.hear(playing(each(10s, 11s, 12s), done: 0, taken: 1s), 0s)
  expect player.is_busy() and player.position == 11s
  player.hear(playing(13s, done: 1, taken: 2s), 0s)
  expect not player.is_busy() and player.position == 13s
}

test "a report that was overtaken is ignored, even if the clock gave both the same time" {
  var player = Player(playing(10s, taken: 5s))
  player.hear(playing(9s, taken: each(4s, 5s)), 0s)
  expect player.position == 10s
}

test "a seek that lands a little short is taken as exact" {
  var player = Player(playing(10s))
  _ = player.seek(60s)
  player.hear(playing(59.5s, done: 1), 500ms)
  expect player.position == 60s
}

test "a fresh report is believed when a seek has failed, or the media has looped" {
  var player = Player(playing(10s))
  _ = player.seek(60s)
  player.hear(playing(11s, done: 1), 500ms)
  expect player.position == 11s
  player.hear(playing(0s, done: 1, taken: 1s), 500ms)
  expect player.position == 0s
}

test "a report of a command that wasn't sent is refused" {
  var player = Player(playing(10s, done: 7))
  expect player.hear(playing(20s, done: 8), 0s) fails Miscounted { sent: 7, done: 8 }
  expect player.position == 10s
}

expect "{Miscounted { sent: 7, done: 8 }}" == "the player reports 8 commands done, but was sent 7"
