// The tub's temperature through the day, over the band that its guest likes.
import ./guests { Guest }
import ./routine { clock_time }
import ./week { Day }

pub view Chart(day: Day, guest: Guest, readings: [Int]) {
  (low, high) = (readings.min() else guest.favorite, readings.max() else guest.favorite)
  (bottom, top) = (min(low, guest.favorite - 10) - 2, max(high, guest.favorite + 10) + 2)
  points = List.filled_by(readings.size, second => "{second},{top - readings[second]}")
  percent_per_degree = 100.0 / F64(top - bottom)

  <div class="figure">
    <div class="scale">
      <div
        class="band-ends"
        style.top="{F64(top - guest.favorite) * percent_per_degree}%"
        style.height="calc({F64(2 * guest.leeway) * percent_per_degree}% + 1em)"
      >
        <span>"{guest.highest()}°"</span>
        <span>"{guest.lowest()}°"</span>
      </div>
    </div>
    <svg
      class="chart"
      viewBox="0 0 {readings.size - 1} {top - bottom}"
      preserveAspectRatio="none"
      role="img"
      aria-label="Read once a second, the tub ranged from {low}° to {high}°"
    >
      <rect class="hot" width="100%" height={top - guest.favorite}/>
      <rect
        class="band"
        y={F64(top - guest.highest()) - 0.5}
        width="100%"
        height={2 * guest.leeway + 1}
      />
      <polyline points={points.join(" ")}/>
    </svg>
    <div class="times"><span>{clock_time(day.seconds)}</span><span>{clock_time(0)}</span></div>
  </div>
}
