// The time that's left in a round.
import icons { Icon }
import ../../src/rounds

pub view Countdown(until: Moment) {
  var now: Moment? = none  // by the server's clock

  task tick {
    restart on until

    // If the server can't be reached, the device's own clock will have to do.
    server_now = await Server.rounds.server_time() catch _ { Clock.now() }
    ahead = server_now - Clock.now()
    loop {
      @now = Clock.now() + ahead
      await sleep(1s)
    }
  }

  if @now is some(now) {
    seconds = max(0, (until - now).ms().ceil_div(1_000))

    <span
      class="badge countdown number"
      class.danger={seconds <= 10}
      role="timer"
      aria-label="Time left in this round"
    >
      <Icon name={icons.timer}/>{time_text(seconds)}
    </span>
  }
}

fn time_text(seconds: Int) -> Text {
  if seconds >= 3_600 { return "{seconds / 3_600} h {seconds % 3_600 / 60} min" }
  "{seconds / 60}:{(seconds % 60).zero_pad(2)}"
}

expect [0, 65, 86_399].map(time_text) == ["0:00", "1:05", "23 h 59 min"]
