// Scenes run the real main on a simulated network, disk and clock.
import server/scenarios
import ./account { joined }  // so that stet eval has it

fn scene_settings() -> List<Text> {
  [
    "SMTP={scenarios.mail_relay_address("smtp")}",
    "MAIL_FROM=app@example.com",
    "SITE_URL=https://app.example",
  ]
}

// Starts the server and runs a scene.
pub fn play(scene: fn()) { scenarios.run(main, settings: scene_settings(), scene) }

// With this, the second to join goes first. In a later walk, the first seat is to entwine Alfie and
// Biscuit and keep Clover and Dot apart, and the second has Echo and Fig, and Dot and Fig.
type StackedDeck {}

StackedDeck is Random {
  fn below(self, n: Int) -> Int {
    // Each pair is drawn from those that are left of fifteen, and the first player from 60 cuts.
    match n {
      15 | 13 => 0
      14 | 12 => 9
      60 => 1
      else => Random.below(n)
    }
  }

  forward bytes
}

fn main_with_stacked_deck() -> u8 {
  with Random = StackedDeck {} { main() }
}

pub fn play_with_stacked_deck(scene: fn()) {
  scenarios.run(main_with_stacked_deck, settings: scene_settings(), scene)
}
