// What a mushroom's slicer alone knows. It's shown for as long as it's of any use.
import icons { Icon }
import ../../src/board { Exhibit }
import ./play { Play }

pub view SecretHint(play: Play, exhibit: Exhibit) {
  if exhibit.blue_in is none
      and play.quiet_round(exhibit.number) is some(round)
      and round >= play.board.round {
    <p class="hint"><Icon name={icons.lock}/>"Your secret: not in round {round}"</p>
  }
}
