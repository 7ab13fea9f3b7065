// The whole picture.
import ./layout { Layout }
import ./play
import ./plumbing { Plumbing }
import ./station { Station, VacantStation }
import ./week

pub view Scene(plan: Layout) {
  <svg viewBox="0 0 {plan.width} {plan.height}" role="group" aria-label="The bathhouse">
    <rect width={plan.width} height={plan.height} rx="16" fill="#dcebe2"/>
    <g transform={plan.mouth.translation()}><Plumbing spur={plan.spur}/></g>
    for slot in week.taps {
      <g transform={plan.tap(slot).translation()}>
        if play.game.shift.bathers.first_where(it => it.booking.slot == slot) is some(bather) {
          <Station bather={bather}/>
        } else {
          <VacantStation/>
        }
      </g>
    }
  </svg>
}
