import unicode
import server/scenarios
import ./helpers { finished, gathered, shown }
import ./lobby
import ./main { play }

// Nothing limits wrong codes but the server's speed, which was measured at 180,000 a second. This
// is how long a stranger would take to find any of a thousand lobbies, going by how `drawn` vary.
fn years_to_guess(drawn: [Text]) -> F64 {
  keys = drawn.map(code => key(code))
  var possible = 1.0
  for i in 0..keys[0].size { possible *= F64(Set.of(keys.map(it => it[i])).size) }
  possible / 1000.0 / 180_000.0 / (365.0 * 24.0 * 3600.0)
}

test "a stranger can't find a lobby by trying codes" {
  expect years_to_guess(List.filled_by(1000, _ => draw())) > 10.0
}

test "any character can be added to a code, anywhere, unless it's a letter or a digit" {
  code = draw()
  for point in 0..=0x10ffff {
    added = Char.of(u32(point)) else continue
    category = unicode.category(added).label
    at = point % (code.size + 1)
    is_accepted = key("{code[..at]}{added}{code[at..]}") == key(code)
    expect (point, is_accepted) == (point, not category.starts_with("L") and category != "Nd")
  }
}

test "every way that a walk gets a code gives one that can't be guessed" with scenarios {
  play(() => {
    (game, way) = (finished(["ann", "bo", "cy"]), each("start", "walk again", "removal"))
    (host, guest) = (game.player("bo"), game.player("cy"))
    drawn = List.filled_by(120, _ => {
      id = if way == "start" { gathered(host, []) } else { game.walk_again("bo") }
      if way == "removal" {
        _ = guest.send(Server.lobby.join(shown(host, id).code))
        host.send(Server.lobby.remove(id, shown(host, id).seats[1].player))
      }

      code = shown(host, id).code
      host.send(Server.lobby.call_off(id))
      code
    })

    expect Set.of(drawn).size == drawn.size
    expect years_to_guess(drawn) > 10.0
  })
}
