fn seat(name: Str) -> Seat {
  Seat {
    player: name,
    name,
    is_mine: name == "Me",
    is_host: false,
    is_bot: false,
    is_next: false,
    is_awaited: false,
    hand: none,
  }
}

test "the verdict names every winner" {
  expect verdict([seat("Me")]) == "You win!"
  expect verdict([seat("Ann")]) == "Ann wins!"
  expect verdict([seat("Ann"), seat("Bo")]) == "Ann and Bo share the win!"
  expect verdict([seat("Ann"), seat("Bo"), seat("Me")]) == "Ann, Bo and Me share the win!"
}
