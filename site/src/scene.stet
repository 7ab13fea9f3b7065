// The whole picture.
import ./layout { Layout }
import ./plumbing { Plumbing }

pub view Scene(plan: Layout) {
  <svg viewBox="0 0 {plan.width} {plan.height}" role="group" aria-label="The bathhouse">
    <rect width={plan.width} height={plan.height} rx="16" fill="#dcebe2"/>
    <g transform={plan.mouth.translation()}><Plumbing spur={plan.spur}/></g>
  </svg>
}
