import ./samples { size, take_of }

test "seeks forward and back" {
  var player = Player.new(take_of(["a", "b", "c"]))
  for (index, text) in [(2, "ab"), (3, "abc"), (1, "a"), (0, "")] {
    player.seek(index)
    expect player.screen.text() == text
  }
}

test "going back undoes a resize" {
  var recording = take_of(["abcdef"])
  recording.add(:resize(size("3x1")))
  var player = Player.new(recording)
  player.seek(2)
  expect player.screen.text() == "abc"
  player.seek(1)
  expect player.screen.text() == "abcdef"
}
