# The Long Bathhouse Pipe

This is a one-button game about planning ahead, and it runs in a web page. A bathhouse has one pipe,
and a row of bathers who like very different temperatures. You send hot and cold stretches of water
down the pipe, timed to reach the right bather as their tap opens. At closing time, they write what
they thought in the guest book.

It's written in Stet, whose pages are experimental, and it has been tried only in Chromium.

## Play a first Monday

Run this in the project's folder, and open http://127.0.0.1:8080. It needs Node 22.15 or later.

    stet run --watch

The first screen shows the attendant at work. To see how a day goes, lose one:

1. Click **Take over on Monday**.
2. Give Space one quick tap. That starts the clock, and lets in one measure of hot water.
3. Leave the button alone for the day's 45 seconds, so that the rest of the water is cold.

The guest book then opens, and its first page says:

    If I wanted a river, I have one at home.
    Mr. Yuzu, happy 18% of the time
    Measures in: 1 hot and 129 cold. Measures out: 80 to the tubs and 50 to the fern.

Now click **Play Monday again**, and do better.

- **Hold the big button, or Space, for hot water.** Let go for cold.
- **Pour early.** Each bather's card shows when their tap will open, and the water takes seconds to
  get there.
- **Read the chalk.** The faces beside the pipe show who will get each measure, and the yellow frame
  holds the water that you're about to pour. The slate shows where each tub is heading, so keep its
  needles in the green.
- **Pull the fern's chain, once a day,** with F or its small button, to hurry a wrong stretch past a
  tap.
- **Please everyone.** A day earns a duck if every guest is happy for 60% of it, two for 80% and
  three for 95%. Three with the chalk wiped off earn a gold seal.

There are seven days, of 45 to 80 seconds, which you can play in any order. P pauses, R starts again,
C wipes the chalk, M mutes, G opens the guest book and ? explains. Space always pours during a day,
so use Enter to press the other buttons. To see which pour went wrong, choose **Watch this day** on
its page of the book. From any moment of that replay, you can take over and practise the rest.

## What's proved

`stet prove` shows that these hold for any routines, any presses and any pull.

- **No measure overtakes another,** and each stays as hot or as cold as it was poured.
- **Every measure is accounted for.** Each is either in the pipe or in the record of what was drawn,
  exactly once, and none leaves but by a bather's tap or the drain. The ledger on a day's page
  balances, and each of its four figures counts just what it says.
- **Taps and the drain run just when they should.** A tap is open when its routine says, and the
  openings that the cards are drawn from agree. It draws what's beside it as the beat begins, for its
  own tub alone. The drain takes only the measure at the far end, and one enters for each that's drawn.
- **The chain gives at most twelve beats of draining in a day,** of one measure each. A day's first
  pull before 0:00 takes effect, and any other changes nothing.
- **The water that enters is hot just when the button is down, or has a press that hasn't poured.**
  The button stays down until every key and finger has let go, and water that enters uses up a press.
- **Each step of a game plays exactly one beat** until closing time, and then changes nothing.
  Working out a beat's water and tubs always ends, and never panics.
- **Mixing is a true average,** rounded down to a thousandth of a degree. Hot water never chills a
  tub, and cold water never warms one. A tub drifts toward 22° as the rules say, and never past it.
- **Each guest judges every beat by their own tub,** and signs the day's page with those totals and
  their tub's readings. Ducks go by the least happy guest, whose share is never rounded up. Each
  verdict follows from the totals, and nobody complains of something that never happened to them.
- **No page is written for an unfinished day,** or for a game that comes from a replay.
- **Adding a page never takes away an award,** or gives one that the page didn't earn. Only a full
  book loses a page, which is its oldest. A day's ducks are the best of its awards, and its gold seal
  takes three ducks on one page that's marked "by eye".
- **Whatever text was saved, the book that's read from it has only sound pages,** and at most a
  billion torn out. A page that the game writes for one or more bathers is always sound. A rescue
  keeps every sound page and award that it finds, in order, and marks the book as wet just if
  something that it found was damaged.
- **A replay is the day that was played.** Every page that the game writes can be replayed, with just
  the pipe and the tubs that the player had at each beat. A guest's stretches on the strip are just
  the beats in which their reading was over or under their range.

That a replay ends with the figures on its page is checked each time, by playing the page's pours
again.

The proofs are about the rules, and not the web page that calls them. Only two are about that page:
that it records no unfinished or replayed day, and that it listens for its tab being hidden. Both rest
on Stet's experimental model of pages. The proofs take the guests' tastes, the days' bookings, the two
waters' temperatures and a tub's size as they're written, and take it that memory doesn't run out.
Outside a beat's water and tubs, they don't rule out a panic or a hang. Some indexes and sums, and the
order of a day's bookings, are checked at run time, and `stet check -v` lists those.

## What's only tested

`stet test --scripts` runs the tests, some of which need Chromium. They compare both the game and what
it shows with a plain model of the rules. These things are tested, and aren't proved:

- The controls: that each press and release is heard, what a pause, a count, R or closing time does to
  a held button, and when the chain can be pulled.
- The clock: its pace, its pauses, and when the book or the loose page opens.
- Saving: that a finished day gets one page and the demo none, that "by eye" means that the chalk never
  showed, and that a book reads back. So are finding the sound parts of a damaged book, and the warnings.
- Watching and practising: that both always use a game that comes from a replay, that a move goes to
  the beat that was asked for, and the hot water's stretches and the latest measures.
- That the chalk tells the truth, and that every day can be won with less than a press a second.
- All that's drawn or heard, including small windows, touch and high contrast.

Killing the browser just after a day was only tried by hand. Nobody has listened to the sounds, and the
days were balanced against programs, not people.

## The rules

There are four beats a second, and "beat N" is the moment when N beats have been played.

### Water and tubs

- The pipe always holds 40 whole measures, and starts cold. Hot water is 60° and cold is 5°.
- In each beat, every open tap draws the measure that's beside it. The water behind moves up, the water
  beyond stands still, and a new measure enters for each one drawn. All that enters in one beat is of
  one kind.
- While every tap is shut, the far end drains a measure into the fern on every other beat.
- A tub holds 24 measures. A new one mixes with them all, and one spills over. In each beat, a tub
  also drifts a six-hundredth of the way to the room's 22°.
- A guest is happy in a beat if their own tub, to the nearest degree, is in the range that they like.
- The yellow frame holds a face for each measure of the next water to enter.

### The big button and the clock

- The player steps away when a dialog opens, or the window is hidden or loses the focus. That pauses
  the day, and whatever pauses a day also pauses a pull, a count or a replay.
- The button is held until its last key or finger lets go, the player steps away, or an ordinary day is
  set up. P, the Pause button and the chain don't let go of it. Nor does R in practice, even at "Closing
  time", until the loose page opens.
- A press that's over before any water enters still counts, and no pause loses it. But a press pours
  nothing if it ends before a count does, or begins at "Closing time", even if it's held into a new attempt.
- However long a frame takes, it plays at most one beat, and the day doesn't race to catch up.

### The chain

- A pull at beat N opens the drain for beats N + 1 to N + 12, or until 0:00. In each, it draws just
  the measure at the far end, whether or not a tap is open. The extra water is hot or cold like any other.
- There's one pull a day, which costs no ducks and no seal. Starting a day afresh gives it back.
- It works only while the clock is running and the player has the big button: not in the demo, before
  the first press, in a pause, a replay or a count, or from 0:00. At those times its button is
  disabled, and F does nothing and isn't remembered.
- Its button pulls as a finger or the mouse comes down on it, and doesn't press the big button.
- The chalk never counts on a pull that hasn't been made, and is redrawn as soon as one is.
- The chain is down from the pull until its last measure has run, or 0:00, and then looks used.

### Closing time

- A day is recorded as its clock reaches 0:00. One that's abandoned before then isn't.
- The big button says "Closing time" once the last beat's water has run, a quarter of a second after
  0:00. Stepping away in between brings that forward, and doesn't pause the day.
- The book opens once 1.2 seconds have passed both since that closing time and since the last click
  or tap on the big button began. Until it does, those do nothing else. Keys and a button that's only
  held down don't delay it, and letting go doesn't shut it.
- The book also waits for the help to be shut. A book that the player has opened since 0:00 doesn't
  open again by itself.

### The guest book

- The browser keeps the book's last 50 pages, and each day's best result for good.
- A chart is labelled with its pleasant band's degrees and the times at both ends. A guest who
  complains of both heat and cold has a face of their own.
- A long page scrolls above the arrows, and a new one starts at its top. An arrow that has no page to
  turn to does nothing, so turning pages never shuts the book or starts a day.
- If a day or a setting can't be saved, nothing appears over the game. The top of the open book says
  which, clear of every button, until a later save of that kind works. An unsaved day keeps its page
  for that visit, and is saved along with the next day that can be.

### A damaged book

- A damaged book, from this version or the earlier one, keeps each sound page, in order, and each
  award that can be read. A page is sound if it can be read, somebody has signed it, and all its
  readings are from 5° to 60°. The pages after a lost one move up, so their remarks may be reworded.
- A count of torn-out pages that can't be read, or is over a billion, is taken as 0. If the text as a
  whole can't be read, the book starts blank.
- After any such damage, the open book says that part of it got wet, for the rest of that visit. The
  next finished day saves the rescued book, and later visits say nothing of it. The browser's storage
  keeps a copy of the damaged text, if there's room.

### Watching

- A page keeps what was poured in each beat, and when the chain was pulled. It can be watched just if
  those pours lead to all its figures. A page from before replays can't, and nor can one whose pours
  are damaged, but that alone never loses a page or makes the book wet.
- Watching shuts the book, abandons any day in play, and shows the day paused at beat 0. At every
  beat, however it was reached, it's exactly the day that was played. A pull at beat N shows from beat
  N + 1, and the chalk is as the player has it now.
- The slider, the arrow keys and the buttons at the slider's ends move through the beats, and R goes
  to beat 0. Each move pauses the replay, and makes no sound.
- P and Space play and pause it, with the day's drips. It stops at the last beat, where they do
  nothing, and opens no book. Choosing a day leaves it.
- The strip shows when hot water entered, and when each guest was too hot or too cold. A beat in
  which no water entered doesn't break a stretch of hot.
- Each guest's latest measure is traced to the beat that poured it. Choosing it goes to just before
  that beat, and the time that it gives is the clock's there.

### Practising

- Taking over, at any beat but the last, counts 3, 2, 1, and then the day goes on from that beat. R
  starts the count again from the same beat. A button that's held as the count ends pours hot, and the
  original day's presses pour nothing from there on.
- If the original's pull was at beat N, practice from N or earlier has a pull of its own, which R gives
  back, and the original's doesn't happen. From any later beat, the chain is used, and what's left of
  the original's pull still drains.
- At closing time, with the book's usual waits, a loose page covers the whole day, and gives each
  guest's original share beside the new one. G still opens the book itself, and the loose page waits
  for that as it does for the help. Once it's shut, it's gone.
- Watching and practising never change the book, its ducks or its seals.

### Windows and themes

- At any window size, a day's note can be read in full, and covers none of the picture. In an upright
  window, the picture is smaller until the first press, when the note goes. The big button stays put.
  Only the first screen's note lies over the picture, and no note lies over a button.
- From 360 by 640 upward, and at 800 by 390, the book's arrows are in view at its foot, and stay in
  one place on every page.
- Watching and practising work by keys and by touch, down to 360 by 640, and no control covers the
  picture. The picture is smaller in a replay, and as large in practice as in an ordinary day.
- At 360 by 640, no text on a card is under 10 pixels in play.
- In a high-contrast theme, light or dark, every button takes the theme's colors and can be read, even
  if it's disabled. The chosen day, and the chalk and the sound while they're on, are highlighted.

## Limits

- A saved book that's cut short is lost, and a missing list of pages or of awards is taken as empty.
- Nothing tries to tell whether believable figures were edited. A book that's edited by hand can award
  any ducks, and edited pours that still lead to their page's figures are watched as they stand.
- Of the small buttons, only the chain's hears a second thumb. A press that begins while it's disabled
  can pull as it ends.
- The slate can light a guest one beat after the yellow frame does.
- Chalk that's turned on in another tab counts as seen.
- A hold for practice has to begin after taking over.
- Letter keys need a Latin layout, and very large text can crowd a small phone's buttons.

## The code

It's all in site/src, and `stet release` writes the site to site/dist. In the code, a page of the book
is a `Sheet`, which is the name that it's saved under.

| Part | Files |
|-|-|
| The rules | water, pipe, tub, routine, shift, guests, opinion, guest_book, rescue, button |
| The days | week, forecast, attendant, game with its parts motion and rerun, replay, hindsight, remarks, tune |
| The kinds of play | demo, ordinary_day, watching and practice. An ordinary day and practice share attempt |
| The page's state | play says which kind is on, and stage has the game that's shown. Also commands, overlays, records, settings, speaker |
| The picture | scene, layout, room, plumbing, chalk, station, portraits, card |
| Around it | app, calendar, controls, toolbar, small_button, replay_view, ducks, help |
| The book | book_view, loose_page, leaf, signatures, chart, warnings |

A file's styles are beside it, and site/style.css has the colors and the pale button. Tests are grouped
by subject, and most are beside the file that has the subject's name. The rest are here:

| Tests | What they have |
|-|-|
| chain.tests, damaged_book.tests | Two subjects that run through several files |
| plain_day.tests | The plain model, which must share no logic with the game |
| helpers.tests, sample_days.tests | Helpers that drive the page, and days to try it with |
| test/high_contrast.mjs | A script that reads Chromium's pixels, since a page test can't force colors |

The game uses Stet's look, icons, dialogs, tooltips, shortcuts and pagination. It leaves four parts that
might have fit. The days aren't widgets/tabs, whose arrow keys select as they move, since choosing a
day abandons the one in play and moves the focus to the big button. A page of the guest book isn't an
extra/data_table, since it's a few handwritten remarks with no columns to sort or filter. The
replay's slider is the browser's own, since widgets/range_slider has two thumbs. A failed save isn't
told by widgets/toasts, since a toast would lie over the buttons.
