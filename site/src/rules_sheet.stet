// How to play. It opens over the current screen, so that nobody has to leave a game to read it.
import icons { Icon }
import widgets/dialog
import ../../share/chance { Chance }
import ../../share/terms { bids_a_round, blue_payout, longest_wait, starting_coins, variety_bonus }
import ../../src/odds { RoundOdds }
import ./mushroom { Look, Mushroom }
import ./wording

pub view RulesButton() {
  var is_open = false

  <button class="ghost small" on.click={@is_open = true}>
    <Icon name={icons.book_open}/>"Rules"
  </button>
  if @is_open {
    <dialog.Sheet side={:right} aria-label="How to play" on.close={@is_open = false}>
      <div class="stack">
        <div class="row">
          <h2>"How to play"</h2>
          <button class="end" on.click={@is_open = false}>"Close"</button>
        </div>
        <Steps/>
        <Trading/>
        <Bidding/>
        <VarietyBonus/>
        <FinishingEarly/>
        <ReadingTheOdds/>
        <KeyToRounds/>
        <small class="muted">
          "These mushrooms are imaginary. Color says nothing about whether a real one is safe."
        </small>
      </div>
    </dialog.Sheet>
  }
}

pub view Steps() {
  <ol class="steps">
    <Step look={:whole} title="Four mushrooms, and {starting_coins} coins">
      "Exactly two of each species will turn blue once they're sliced. Nobody knows which."
    </Step>
    <Step look={:pale} title="Slice, wait and trade">
      "The blue comes one to four rounds later, if it comes. The slicer alone learns one round in which it won't."
    </Step>
    <Step look={:blue} title="Blue pays {blue_payout} coins">
      "That's when the last round ends. The rest pay nothing, and the richest collector wins."
    </Step>
  </ol>
}

view Step(look: Look, title: Str, children: view()) {
  <li>
    <Mushroom number={mushroom.mascot} look={look}/>
    <div><strong>{title}</strong><span class="muted">children()</span></div>
  </li>
}

view Trading() {
  <h3>"One turn in each round"</h3>
  <p>
    "Slice one of yours, put a price on one, or buy one that's for sale. You can also pass. Everyone moves when they like, so the first to pay gets the mushroom, and anyone slower keeps their coins and their turn."
  </p>
  <p>
    "A round ends when everyone has moved or its time is up, and that's when colors change. Slice in round 3, and watch the ends of rounds 4 to 7."
  </p>
}

view Bidding() {
  <h3>"Bids"</h3>
  <p>
    "Before you take your turn, you can bid 1 to {blue_payout} of your coins for anyone else's mushroom. If it has an asking price, your bid has to be lower. You get {bids_a_round} bids in a round, and each replaces the one before. Bidding and withdrawing take no turn."
  </p>
  <p>
    "The owner can accept or decline, before or after their own turn. If they accept, you've bought it for that amount, and that's your turn. Otherwise it costs you nothing."
  </p>
  <p>
    "A bid is dropped when you take another turn, when the mushroom is sold or sliced, or when the round ends. Computers answer at once, and don't bid."
  </p>
}

view VarietyBonus() {
  <h3>"The variety bonus"</h3>
  <p>
    "When the last round ends, you get {variety_bonus} extra coins for each species of which you hold a blue mushroom, except the species that you were dealt. A second blue one of a species adds no more. The host can turn the bonus off, and the lobby says whether it's on."
  </p>
}

view FinishingEarly() {
  <h3>"Finishing early"</h3>
  <p>
    "When a round ends and nothing more can turn blue, even by slicing a whole mushroom, the next round is the last, and you can trade in it as usual. The host can turn this off, and the lobby says whether it's on."
  </p>
}

view ReadingTheOdds() {
  <h3>"Reading the odds"</h3>
  <p>
    "The big number is the chance of being blue when the game ends. With nothing else to go on, each quiet round lowers it like this:"
  </p>
  <ol class="fading">
    for quiet in 0..=longest_wait {
      chance = Chance { ways: longest_wait - quiet, out_of: 2 * longest_wait - quiet }

      <li>
        <b>{chance.percent()}</b>
        <span style.height="{chance.times(140)}px"></span>
        <small class="muted">
          if quiet == 0 { "Fresh" } else { "{quiet} quiet" }
        </small>
      </li>
    }
  </ol>
  <p>
    "As one fades, the others of its species rise. The odds never use a secret, so ask yourself why the slicer is selling."
  </p>
}

const sample_rounds: List<RoundOdds> = [
  RoundOdds { round: 3, prospect: :may_turn(Chance { ways: 1, out_of: 8 }) },
  RoundOdds { round: 4, prospect: :stayed_pale },
  RoundOdds { round: 5, prospect: :turned },
  RoundOdds { round: 6, prospect: :already_blue },
  RoundOdds { round: 7, prospect: :after_the_game },
]

// The board's tooltips need a mouse. A tab stop for each cell would add up to 96 to a timed round.
view KeyToRounds() {
  <p>"Under a sliced mushroom are the four rounds in which it could turn. For example:"</p>
  <dl class="key">
    for entry in sample_rounds {
      (mark, meaning) = wording.round_cell(entry)

      <dt>{mark}</dt>
      <dd>{meaning}</dd>
    }
  </dl>
}
