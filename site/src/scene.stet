// The whole picture.
import ./card { Card }
import ./chalk { Rail, Slate }
import ./layout { Layout }
import ./plumbing { Plumbing }
import ./room { Boiler, Chain, Fern, Room }
import ./settings
import ./stage
import ./station { Station, VacantStation }
import ./week

pub view Scene(plan: Layout) {
  <svg viewBox="0 0 {plan.width} {plan.height}" role="group" aria-label="The bathhouse">
    <clipPath id="walls"><rect width={plan.width} height={plan.height} rx="16"/></clipPath>
    <g clip-path="url(#walls)">
      <Room plan={plan}/>
      <path class="supply cold" d={plan.cold_supply}/>
      <path class="supply hot" d={plan.hot_supply}/>
      <g transform={plan.boiler}><Boiler/></g>
      <g transform={plan.fern}><Fern/></g>
      <g transform={plan.chain}><Chain/></g>
      <g transform="{plan.mouth.translation()} rotate({plan.turn()})">
        if settings.shows_chalk { <Rail turn={plan.turn()}/> }
        <Plumbing plan={plan}/>
      </g>
      if settings.shows_chalk { <g transform={plan.slate}><Slate/></g> }
      for slot in week.taps {
        <g transform={plan.tap(slot).translation()}><Bay plan={plan} slot={slot}/></g>
      }
    </g>
  </svg>
}

view Bay(plan: Layout, slot: Int) {
  if stage.game.shift.bathers.first_where(it => it.booking.slot == slot) is some(bather) {
    <Station bather={bather} has_headroom={not plan.is_tall}/>
    <g transform={plan.card}><Card bather={bather}/></g>
  } else {
    <VacantStation/>
  }
}
