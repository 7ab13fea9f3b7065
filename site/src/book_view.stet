// The guest book, lying open.
import icons { Icon }
import extra/data_table/pagination
import ./ducks { DuckRow }
import ./guest_book { Sheet }
import ./leaf { Advice, Choice, Heading, LeafDialog }
import ./opinion
import ./play
import ./records
import ./remarks
import ./replay { Replay }
import ./signatures { Signatures }
import ./stage
import ./warnings { Warnings }

pub view GuestBook() {
  // It's none until the reader turns back from the latest sheet.
  var turned_to: Int? = none

  live sheets = records.book.sheets
  live position = min(@turned_to else @sheets.size, @sheets.size)
  live has_arrows = @sheets.size > 1

  fn turn_to(position: Int) {
    @turned_to = position
    leaf.scroll_to_top()
  }

  <LeafDialog class.has-arrows={@has_arrows} aria-label="Guest book">
    <Warnings/>
    if @sheets.get(@position - 1) is some(sheet) {
      <Writing sheet={sheet} number={records.book.torn_out + @position}/>
    } else {
      <Heading>"Guest book"</Heading>
      <p class="blank">
        "Nobody has signed it yet. Keep the baths open until closing time, and they will."
      </p>
    }
    view choices() {
      if @sheets.get(@position - 1) is some(sheet) { <Watch sheet={sheet}/> }
      if play.phase == :closed { <WhatNext/> }
    }
    view foot() {
      if @has_arrows {
        <pagination.Pagination
          class="arrows"
          page={@position}
          page_count={@sheets.size}
          on.change={turn_to(value)}
        />
      }
    }
  </LeafDialog>
}

view Writing(sheet: Sheet, number: Int) {
  <header>
    <div>
      <Heading eyebrow="Guest book">
        {sheet.day.title} if sheet.is_by_eye { " " <span class="by-eye">"by eye"</span> }
      </Heading>
    </div>
    <div class="score"><DuckRow count={sheet.ducks()}/></div>
  </header>
  <Advice>{advice(sheet)}</Advice>
  <Signatures sheet={sheet} wording={remarks.wording_on(number)}/>
}

fn advice(sheet: Sheet) -> Text {
  if opinion.duck_marks.get(sheet.ducks()) is some(mark) {
    return "For {if sheet.ducks() == 0 { "a" } else { "another" }} duck, keep every guest happy {mark}% of the time."
  }

  if sheet.is_by_eye {
    return "Every duck, and not a chalk mark in sight. The attendant is speechless."
  }

  "Every duck! For a gold seal, do it again with the chalk wiped off."
}

view Watch(sheet: Sheet) {
  live replay = Replay.of(sheet)

  if @replay is some(found) {
    <Choice on.choose={play.watch(found)}><Icon name={icons.play}/>"Watch this day"</Choice>
  } else {
    <p class="unwatchable">"This day can't be watched."</p>
  }
}

view WhatNext() {
  live day = stage.game.day

  <div class="row end">
    <Choice on.choose={play.choose_day(@day)}>"Play {@day.title} again"</Choice>
    if @day.next() is some(next) {
      <Choice class="primary" on.choose={play.choose_day(next)}>"On to {next.title}"</Choice>
    }
  </div>
}
