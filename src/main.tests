// Scenes run the real main on a simulated network, disk and clock.
import server/scenarios
import ./account { joined }   // so that stet eval has it
import ./bidding { bid }      // so that stet eval has it
import ./board { open_game }  // so that stet eval has it
import ./fate { BasketWaits, possible_baskets }
import ./lobby { gather }               // so that stet eval has it
import ./playing { dealt, play_round }  // so that stet eval has them

// Starts the server and runs a scene.
pub fn play(scene: fn()) { play_program(main, scene) }

// Like `play`, but every basket is dealt `stacked_waits`. The hints are still random.
pub fn play_stacked(scene: fn()) { play_program(stacked_main, scene) }

// Put any settings that the server needs here, as in "LIMIT=5".
fn play_program(program: concurrent fn() -> u8, scene: fn()) {
  settings: [Str] = [
    "ADMIN_EMAIL=admin@example.com",
    "ADMIN_PASSWORD=a-password",
    "SMTP={scenarios.mail_relay_address("smtp")}",
    "MAIL_FROM=app@example.com",
    "SITE_URL=https://app.example",
  ]

  scenarios.run(program, settings: settings, scene)
}

pub const stacked_waits: BasketWaits = [2, none, 4, none]

fn stacked_main() -> u8 {
  with Random = StackedDeal {} { main() }
}

shared type StackedDeal {}

StackedDeal is Random {
  forward bytes

  fn below(self, n: Int) -> Int {
    if n != possible_baskets.size { return Random.below(n) }
    possible_baskets.find(stacked_waits) else panic("that's a possible basket")
  }
}
