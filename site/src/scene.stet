// The whole picture.
import ./card { Card }
import ./layout { Layout }
import ./play
import ./plumbing { Plumbing }
import ./room { Boiler, Fern, Room }
import ./station { Station, VacantStation }
import ./week

pub view Scene(plan: Layout) {
  <svg viewBox="0 0 {plan.width} {plan.height}" role="group" aria-label="The bathhouse">
    <Room plan={plan}/>
    <path class="supply cold" d={plan.cold_supply}/>
    <path class="supply hot" d={plan.hot_supply}/>
    <g transform={plan.boiler}><Boiler/></g>
    <g transform={plan.fern}><Fern/></g>
    <g transform={plan.mouth.translation()}><Plumbing spur={plan.spur}/></g>
    for slot in week.taps {
      <g transform={plan.tap(slot).translation()}><Bay plan={plan} slot={slot}/></g>
    }
  </svg>
}

view Bay(plan: Layout, slot: Int) {
  if play.game.shift.bathers.first_where(it => it.booking.slot == slot) is some(bather) {
    <Station bather={bather}/>
    <g transform={plan.card}><Card bather={bather}/></g>
  } else {
    <VacantStation/>
  }
}
