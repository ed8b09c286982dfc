// The fitting room: who tries what now, beside the cast so far.
import ../evening
import ./fitting { FittingCard }
import ./lineup { Lineup }

pub view FittingRoom() {
  <div class="room">
    if evening.fitting is some(pairing) { <FittingCard pairing={pairing}/> }
    <Lineup plan={evening.current}/>
  </div>
}
