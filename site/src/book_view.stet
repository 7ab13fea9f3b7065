// The guest book, lying open.
import icons { Icon }
import extra/data_table/pagination
import widgets/dialog
import ./ducks { DuckRow }
import ./guest_book { Sheet }
import ./opinion { Opinion }
import ./play
import ./records
import ./remarks
import ./replay { Replay }
import ./routine { Beat, clock_time }
import ./settings
import ./signatures { Signatures }
import ./stage

pub view GuestBook(on.close) {
  // It's none until the reader turns back from the latest page.
  var turned_to: Int? = none

  live sheets = records.book.sheets
  live position = min(@turned_to else @sheets.size, @sheets.size)
  live has_arrows = @sheets.size > 1

  fn turn_to(page: Int) {
    @turned_to = page
    Window.scroll("leaf", 0, 0)
  }

  <dialog.Dialog
    class="book"
    class.has-arrows={@has_arrows}
    aria-label="Guest book"
    on.close={on.close()}
  >
    // No button starts with the focus, since the player may still be tapping Space.
    <div id="leaf" class="leaf" tabindex="-1" autofocus>
      <Warnings/>
      if @sheets.get(@position - 1) is some(sheet) {
        <Writing sheet={sheet} page_number={records.book.torn_out + @position}/>
      } else {
        <h2>"Guest book"</h2>
        <p class="blank">
          "Nobody has signed it yet. Keep the baths open until closing time, and they will."
        </p>
      }
      <footer>
        if @sheets.get(@position - 1) is some(sheet) {
          <Watch sheet={sheet} on.choose={on.close()}/>
        }
        if play.phase == :closed { <WhatNext on.choose={on.close()}/> }
      </footer>
      <CloseButton on.close={on.close()}/>
    </div>
    if @has_arrows {
      <pagination.Pagination
        class="arrows"
        page={@position}
        page_count={@sheets.size}
        on.change={turn_to(value)}
      />
    }
  </dialog.Dialog>
}

view Warnings() {
  if records.is_unsaved {
    <p class="unsaved" role="alert">
      "The latest pages couldn't be saved on this device, but are here for this visit."
    </p>
  }
  if settings.is_unsaved {
    <p class="unsaved" role="alert">
      "Your chalk and sound settings couldn't be saved on this device."
    </p>
  }
  if records.has_seen_damage {
    <p class="wet">"Part of this book got wet, and couldn't be read."</p>
  }
}

// What the guests sign after practice. It's worked out from the game, and kept nowhere.
pub view LoosePage(original: Replay, from: Beat, on.close) {
  live day = stage.game.day
  live sheet = Sheet.of(@day, stage.game.shift, false)
  live originally = original.whole.shift.bathers.map(bather => Opinion.of(bather).comfort())

  <dialog.Dialog class="book is-loose" aria-label="Practice" on.close={on.close()}>
    <div class="leaf" tabindex="-1" autofocus>
      <p class="eyebrow">"A loose page"</p>
      <h2>"Practice"</h2>
      <p class="advice">
        "All of {@day.title}, taken over at {clock_time(@day.seconds_left(from))}. This page isn't kept, and earns no ducks."
      </p>
      // It has no number of its own, so it's worded like a book's first sheet.
      <Signatures sheet={@sheet} wording={:first} originally={@originally}/>
      <footer>
        <div class="row end">
          <button
            on.click={
              play.watch(original, beat: from)
              on.close()
            }
          >
            "Back to the replay"
          </button>
          <button
            class="primary"
            on.click={
              play.restart()
              on.close()
            }
          >
            "Try again"
          </button>
        </div>
      </footer>
      <CloseButton on.close={on.close()}/>
    </div>
  </dialog.Dialog>
}

view CloseButton(on.close) {
  <button class="close ghost icon" aria-label="Close" on.click={on.close()}>
    <Icon name={icons.x}/>
  </button>
}

view Watch(sheet: Sheet, on.choose) {
  live replay = Replay.of(sheet)

  if @replay is some(found) {
    <button
      on.click={
        play.watch(found)
        on.choose()
      }
    >
      <Icon name={icons.play}/>
      "Watch this day"
    </button>
  } else {
    <p class="unwatchable">"This day can't be watched."</p>
  }
}

view WhatNext(on.choose) {
  <div class="row end">
    <button
      on.click={
        play.choose_day(stage.game.day)
        on.choose()
      }
    >
      "Play {stage.game.day.title} again"
    </button>
    if stage.game.day.next() is some(next) {
      <button
        class="primary"
        on.click={
          play.choose_day(next)
          on.choose()
        }
      >
        "On to {next.title}"
      </button>
    }
  </div>
}

view Writing(sheet: Sheet, page_number: Int) {
  <header>
    <div>
      <p class="eyebrow">"Guest book"</p>
      <h2>
        {sheet.day.title} if sheet.is_by_eye { " " <span class="by-eye">"by eye"</span> }
      </h2>
    </div>
    <div class="score"><DuckRow count={sheet.ducks()}/></div>
  </header>
  <p class="advice">{advice(sheet)}</p>
  <Signatures sheet={sheet} wording={remarks.wording_on(page_number)}/>
}

fn advice(sheet: Sheet) -> Text {
  if opinion.duck_marks.get(sheet.ducks()) is some(mark) {
    return "For {if sheet.ducks() == 0 { "a" } else { "another" }} duck, keep every guest happy {mark}% of the time."
  }

  if sheet.is_by_eye {
    return "Every duck, and not a chalk mark in sight. The attendant is speechless."
  }

  "Every duck! For a gold seal, do it again with the chalk wiped off."
}
