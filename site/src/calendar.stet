// The row of days, with the most ducks that each has earned.
import ./ducks { DuckRow }
import ./play
import ./records
import ./stage
import ./week { Day }

pub view Calendar() {
  <nav aria-label="Days">
    for day in Day.all { <DayButton day={day}/> }
  </nav>
}

view DayButton(day: Day) {
  live is_current = stage.game.day == day and not play.is_demo
  live is_mastered = records.book.is_mastered(day)
  live best = records.book.best(day) else 0

  <button
    class="pale"
    class.is-mastered={@is_mastered}
    aria-label="{day.title}, {@best} of 3 ducks{if @is_mastered { ", gold seal" } else { "" }}"
    aria-current={if @is_current { "step" } else { "false" }}
    on.click={play.choose_day(day)}
  >
    {day.title.first_bytes(3)}
    <DuckRow count={@best}/>
  </button>
}
