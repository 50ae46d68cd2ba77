fn names(friends: [Friend]) -> List<Text> { friends.map(friend => friend.name) }

test "names are trimmed, and a blank one goes by its place" {
  expect names(line_up([" Ann ", "", "Cy"])) == ["Ann", "Player 2", "Cy"]
  expect names(line_up(["\u{a0}", "Mary Jo\t", " ", ""]))
    == ["Player 1", "Mary Jo", "Player 3", "Player 4"]
}

test "two names that match, ignoring case, are refused with a reason" {
  (typed, name): (List<Text>, Text) = each(
    (["Ann", "ann"], "Ann"),
    (["Player 2", ""], "Player 2"),
    (["Ben", "Éva", "Cy", " e\u{301}VA"], "Éva"),
  )
  expect objection_to(line_up(typed)) == "Two players are called {name}. Give each her own name."
}

test "a name has up to 12 characters, as a person would count them once it's trimmed" {
  letter = each("W", "é", "e\u{301}", "👩‍🚀")
  expect objection_to(line_up(["Ann", "  {letter.repeat(12)}  "])) is none
  expect objection_to(line_up(["Ann", letter.repeat(13)]))
    == "Player 2's name is too long. It can have up to 12 characters."
}

test "whatever is typed, players who aren't refused could play, in each rematch too" (
  typed: [Text; 4],
) {
  var friends = line_up(typed[..each(2, 3, 4)])
  if objection_to(friends) is not none { return }
  for _ in 0..4 {
    expect could_play(friends)
    friends = first_moved_to_last(friends)
  }
}

test "players that the page wouldn't have lined up can't play" {
  four = line_up(["Ann", "Ben", "Cy", "Di"])
  expect [0, 1, 2, 3, 4].map(count => could_play(four[..count])) == [false, false, true, true, true]
  expect not could_play(four + [Friend { name: "Eve", color: :blue }])
  for name in ["", " Ben", "ANN", "Benjamin Button"] {
    expect not could_play([four[0], Friend { name, color: :blue }])
  }

  expect not could_play([four[0], Friend { name: "Ben", color: :orange }])
}

test "in a rematch the first player goes last, and keeps her color" {
  friends = first_moved_to_last(line_up(["Ann", "Ben", "Cy"]))
  expect names(friends) == ["Ben", "Cy", "Ann"] and friends[2].color == :orange
}
