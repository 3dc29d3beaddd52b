// What each of the four trading dialogs says about its mushroom.
import ../../share/chance { Chance }
import ../../share/species
import ../../share/terms { blue_payout, variety_bonus }
import ../../src/bids { Lot }
import ../../src/board { Exhibit }
import ./mushroom { Mushroom, look_of }
import ./play { Play }
import ./secret_hint { SecretHint }
import ./wording { coins }

// `chance` is a buyer's or an owner's, which differ for a whole mushroom. `remark` follows the
// appraisal, and the children are any warnings.
pub view TradeSummary(
  play: Play,
  exhibit: Exhibit,
  heading: Str,
  chance: Chance,
  remark: Text? = none,
  children: view() = view() {},
) {
  <div class="dialog-title">
    <Mushroom number={exhibit.number} look={look_of(exhibit)}/>
    <h2>{heading}</h2>
  </div>
  <p class="muted">
    {appraisal(exhibit, chance)}
    if remark is some(sentence) { " {sentence}" }
  </p>
  if exhibit.could_add_to_bonus[play.own_seat] {
    <p class="primary">
      "It could add {coins(variety_bonus)} to your variety bonus, since you hold no other blue {species.of(exhibit.number).title}."
    </p>
  }
  children()
  <SecretHint play={play} exhibit={exhibit}/>
}

fn appraisal(exhibit: Exhibit, chance: Chance) -> Text {
  if exhibit.blue_in is not none {
    return "It's blue, so it pays {coins(blue_payout)} at the end."
  }

  worth = "Its public odds are {chance.percent()}, so it pays {chance.average_coins()} of the {blue_payout} coins on average."
  if exhibit.slice is not none { return worth }
  "{worth} That's if you slice it at your first chance."
}

// For a buyer or a bidder, if the mushroom was whole when they opened their dialog.
pub view SlicedWarning(play: Play, first_seen: Lot) {
  if not first_seen.is_sliced and play.board.exhibits[first_seen.number].slice is some(slice) {
    <p role="alert">
      "{play.name_of(slice.slicer)} has just sliced it, so you won't get its secret."
    </p>
  }
}
