import random
import test_tabs { BrowserTab, css, open_blank_tab, role, wait }
import ./guest_book { Award }
import ./helpers {
  book_of, clock, is_inside, lift, open_and_read_book, open_game, open_on, play_cold,
  play_like_the_attendant, put_book, put_down, read_book, sheets_saved, start,
}
import ./sample_days { middling_sheet }

with test_tabs

test "the book keeps each day once, through a reload, and its pages turn" {
  set_time_limit(2m)
  tab = open_game()
  play_cold(tab)
  tab.click("On to Tuesday")
  expect clock(tab) == "0:50" and tab.is_focused("Hot water")
  play_like_the_attendant(tab, :tuesday)
  tab.reload()
  tab.click("Guest book")
  expect tab.texts(css("dialog h2")) == ["Tuesday"]
  expect tab.name_of(css("dialog .ducks")) == "3 of 3 ducks"
  expect tab.texts(css("blockquote")) == [
    "My knees feel sixty again. Have a sweet.",
    "Just like home, with fewer seals. Mentioned in dispatches.",
  ]
  tab.click("Previous page")
  expect tab.texts(css("dialog h2")) == ["Monday"] and tab.is_disabled("Previous page")
}

// Only :unsent outlasts a browser that's killed. A page test can't kill one.
test "a finished day is saved where a crash can't take it" {
  tab = open_game()
  play_cold(tab)
  expect sheets_saved(tab) == 1
}

test "two tabs that close together both sign the book" {
  (first, second) = (open_game(), open_game())
  start(first)
  play_cold(second)
  first.click("Previous page")
  expect first.texts(css("blockquote")) == ["I arrived with a citrus and left with marmalade."]
  expect second.texts(css("blockquote")) == ["I am not angry. I am never angry. But I am cold."]
}

test "a full book loses its oldest page, but no award, and what's written doesn't change" {
  awards = [Award { day: :friday, ducks: 3, is_by_eye: true }]
  tab = open_game()
  put_book(tab, book_of(List.filled(50, middling_sheet), awards: awards))
  tab.click("Guest book")
  fiftieth = tab.texts(css("blockquote"))
  tab.click("Close")
  play_cold(tab)
  tab.reload()
  expect tab.is_visible("Friday, 3 of 3 ducks, gold seal")
  expect sheets_saved(tab) == 50
  tab.click("Guest book")
  expect tab.texts(css("dialog h2")) == ["Monday"]
  tab.click("Previous page")
  expect tab.texts(css("blockquote")) == fiftieth
}

test "a book that an earlier version saved is carried on, and its own copy is left alone" {
  awards = [Award { day: :friday, ducks: 3, is_by_eye: true }]
  earlier_text = book_of([middling_sheet], awards: awards)
  blank = open_blank_tab()
  put_book(blank, earlier_text, area: :local)
  tab = open_game()
  expect tab.is_visible("Friday, 3 of 3 ducks, gold seal")
  play_cold(tab)
  tab.reload()
  expect tab.is_visible("Friday, 3 of 3 ducks, gold seal") and sheets_saved(tab) == 2
  expect tab.stored(:local, "guest-book") == earlier_text
}

fn expect_nothing_over_the_game(tab: BrowserTab) {
  expect tab.count(role(:alert)) == 0 and tab.count(role(:tooltip)) == 0
}

test "a failed save lies over nothing in play, and the book tells of it" {
  set_time_limit(5m)
  is_full = each(true, false)
  tab = open_on(:finger, 360, 640)
  tab.set_storage_full(is_full)
  tab.tap("Take over on Monday")
  wait(1s)
  big = tab.bounding_box("Hot water")
  tab.tap("Hot water")

  // The first beat is played at once, so this is beat 8.
  wait(1750ms)
  expect clock(tab) == "0:43"
  tab.tap("Sound")
  for second in 2..45 {
    expect_nothing_over_the_game(tab)
    if second <= 40 { expect tab.bounding_box("Hot water") == big }
    if second == 40 { put_down(tab, :finger, big) }
    wait(1s)
  }

  lift(tab, :finger)
  wait(2s)
  expect tab.texts(css(".signed")) == ["Mr. Yuzu, happy 18% of the time"]
  expect tab.has_text(css(".ledger"), "19 hot and 111 cold")
  expect tab.has_text(role(:dialog), "couldn't be saved on this device") == is_full
  tab.tap("On to Tuesday")
  expect_nothing_over_the_game(tab)
  expect tab.texts(css(".note h2")) == ["Tuesday"] and tab.bounding_box("Hot water") == big
  expect open_and_read_book(tab) == ([19], false)
}

type Deed = fill_or_free_storage | chalk | sound | finish_a_day | reload

// It draws from a few seeds, since each run takes seconds in Chromium.
test "whatever fails to be saved, just the book tells of it, and keeps the day's page" {
  set_time_limit(10m)
  seed = each(0..12)
  var rng = random.new(u64(seed))
  (width, height) = [(320, 568), (360, 640), (800, 390), (1280, 800)][seed % 4]
  tab = open_on(:finger, width, height)

  // A wet book has a warning of its own.
  if seed % 3 == 0 { put_book(tab, "?") }
  var is_full = true, pages = 0, saved_pages = 0, has_unsaved_setting = false
  tab.set_storage_full(is_full)
  for _ in 0..8 {
    deed = Deed.all[rng.below(Deed.all.size)]
    match deed {
      :fill_or_free_storage => {
        is_full = not is_full
        tab.set_storage_full(is_full)
      }
      :chalk | :sound => {
        tab.press(if deed == :chalk { "c" } else { "m" })
        has_unsaved_setting = is_full
      }
      :finish_a_day => {
        tab.click("Monday, 0 of 3 ducks")
        play_cold(tab, until: :zero)
        wait(750ms)
        pages += 1
        if not is_full { saved_pages = pages }
      }
      :reload => {
        tab.reload()
        tab.set_frame_rate(4)
        (pages, has_unsaved_setting) = (saved_pages, false)
      }
    }

    expect_nothing_over_the_game(tab)
    tab.click("Guest book")
    expect tab.has_text(role(:dialog), "pages couldn't be saved") == (pages > saved_pages)
    expect tab.has_text(role(:dialog), "settings couldn't be saved") == has_unsaved_setting
    expect_clear_warnings(tab)
    expect read_book(tab).0.size == pages
  }
}

// They have to be in view as the book opens.
fn expect_clear_warnings(tab: BrowserTab) {
  if tab.count(css(".wet, [role=alert]")) == 0 { return }
  for warning in tab.bounding_boxes(css(".wet, [role=alert]")) {
    expect is_inside(warning, tab.bounding_box(css("dialog")))
    for button in tab.bounding_boxes(css("dialog button")) { expect not button.overlaps(warning) }
  }
}
