# The Long Bathhouse Pipe

A one-button game, in HTML and SVG. A bathhouse has one pipe, and a row of bathers who like very
different temperatures. Send hot and cold stretches of water down it, timed to reach the right
bather as their tap opens. At closing time, they write what they thought in the guest book.

It's written in Stet, whose pages are experimental. It has been tried only in Chromium.

    stet run --watch    # serves it at http://127.0.0.1:8080, and needs Node 22.15 or later
    stet test           # runs the tests, some of which need Chromium
    stet prove          # proves the claims
    stet release        # writes the site to site/dist

## How to play

- **Hold the big button, or Space, for hot water.** Let go for cold.
- **Pour early.** Each bather's card shows when their tap will open, and the water takes seconds to
  get there.
- **Read the chalk.** The faces beside the pipe show who will get each measure, and the slate shows
  where each tub is heading. Keep its needles in the green.
- **Please everyone.** A day earns a duck if every guest is happy for 60% of it, two for 80% and
  three for 95%. Three with the chalk wiped off earn a gold seal.

There are seven days, of 45 to 80 seconds, in any order. P pauses, R starts again, C wipes the
chalk, M mutes, G opens the guest book and ? explains. Space always pours during a day, so use
Enter to press the other buttons.

## The rules

- The pipe always holds 40 whole measures, and starts cold. Hot water is 60° and cold is 5°.
- There are four beats a second. In each, every open tap draws the measure that's beside it. The
  water behind moves up, the water beyond stands still, and a new measure enters for each one drawn.
- While every tap is shut, the far end drains a measure into the fern on every other beat.
- All that enters in one beat is of one kind. A press too quick to last until then still counts.
- A tub holds 24 measures. A new one mixes with them all, and one spills over. Tubs also drift
  toward the room's 22°.
- A guest is happy in a beat if their own tub, to the nearest degree, is in the range that they like.
- The day pauses when the player leaves the window or opens a dialog. One that's abandoned isn't
  recorded.
- The browser keeps the guest book's last 50 pages, and each day's best result for good.

## What's proved

These hold for any routines and any presses.

- **No measure overtakes another.** The further along the pipe it is, the earlier it entered.
- **Every measure is accounted for.** Each one that has entered is either in the pipe or in the
  record of what was drawn, exactly once.
- **A tap draws what's beside it** as the beat begins, whatever the other taps do. Each tub gets what
  its own tap drew, and nothing else. One measure enters for each open tap, of the kind that's fed.
  When a routine opens its tap, and when the drain runs, are only tested.
- **Mixing is a true average,** rounded down to a thousandth of a degree. Hot water never chills a
  tub, cold water never warms one, and standing never takes it past the room's temperature.
- **A temperature pleases a guest just when its reading is in their range,** and is otherwise too
  cold or too hot, as the case may be. Adding those up over a day is only tested.
- **Ducks go by the least happy guest.** From those totals, a guest's share is never rounded up, and
  nobody gives a verdict of too hot or too cold for something that never happened to them.
- **Adding a page to the book never takes away an award,** or gives one that the page didn't earn.
  Saving the book is only tested.
- **The button feeds hot water just when it's down, or was pressed since it was last read.** Tying it
  to keys, fingers and the clock is only tested.

## What's only tested

- The chalk tells the truth: on generated games, each measure goes where it was marked, and each tub
  gets to where it was heading.
- Every day can be won. The attendant, who plays the first screen's demo, earns all three ducks with
  less than a press a second. Holding the button all day, or never, earns none.
- All that the page shows and does. Page tests play whole days, read back the pipe, the dials, the
  timetables and the guest book, interrupt presses, and try six sizes of window.

Nobody has listened to the sound, and the days were balanced against programs, not people.

## The code

It's all in site/src, with each file's tests and styles beside it.

| Part | Files |
|-|-|
| The rules | water, pipe, tub, routine, shift, guests, opinion, guest_book, button |
| The days | week, forecast, attendant, game, remarks, tune |
| The page's state | play, commands, overlays, records, settings, speaker |
| The picture | scene, layout, room, plumbing, chalk, station, portraits, card |
| Around it | app, calendar, controls, toolbar, book_view, ducks, help |

It uses Stet's look, icons, dialogs, tooltips, shortcuts and pagination. It leaves two parts that
might have fit. The days aren't widgets/tabs, whose arrow keys select as they move, since choosing a
day abandons the one in play and moves the focus to the big button. A page of the guest book isn't an
extra/data_table, since it's a few handwritten remarks with no columns to sort or filter.
