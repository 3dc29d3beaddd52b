// Scenes run the real main on a simulated network, disk and clock.
import server/scenarios
import ./account { joined }  // so that stet eval has it
import ./fate { BasketWaits, possible_baskets }
import ./party { dealt, foray, gather }  // so that stet eval has them

// Starts the server and runs a scene.
pub fn play(scene: fn()) { play_program(main, scene) }

// Like `play`, but every basket is dealt `stacked_waits`. The hints are still random.
pub fn play_stacked(scene: fn()) { play_program(stacked_main, scene) }

// Like `play_stacked`, but each Tall mushroom turns one round after it's sliced, each Stout one two
// rounds after, and the others never.
pub fn play_quick(scene: fn()) { play_program(quick_main, scene) }

// The server is given an admin, and a simulated relay for its mail.
fn play_program(program: concurrent fn() -> u8, scene: fn()) {
  settings: [Str] = [
    "ADMIN_EMAIL=admin@example.com",
    "ADMIN_PASSWORD=a-password",
    "SMTP={scenarios.mail_relay_address("smtp")}",
    "MAIL_FROM=app@example.com",
    "SITE_URL=https://app.example",
  ]

  scenarios.run(program, settings: settings, scene)
}

pub const stacked_waits: BasketWaits = [2, none, 4, none]

fn stacked_main() -> u8 {
  with Random = StackedDeal { waits: stacked_waits } { main() }
}

fn quick_main() -> u8 {
  with Random = StackedDeal { waits: [1, 2, none, none] } { main() }
}

shared type StackedDeal { waits: BasketWaits }

StackedDeal is Random {
  forward bytes

  fn below(self, n: Int) -> Int {
    if n != possible_baskets.size { return Random.below(n) }
    possible_baskets.find(@waits) else panic("that's a possible basket")
  }
}
