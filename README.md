# The Long Bathhouse Pipe

A one-button game, in HTML and SVG. A bathhouse has one pipe, and a row of bathers who like very
different temperatures. Send hot and cold stretches of water down it, timed to reach the right
bather as their tap opens. At closing time, they write what they thought in the guest book.

It's written in Stet, whose pages are experimental. It has been tried only in Chromium.

    stet run --watch    # serves it at http://127.0.0.1:8080, and needs Node 22.15 or later
    stet test --scripts # runs the tests, some of which need Chromium
    stet prove          # proves the claims
    stet release        # writes the site to site/dist

## How to play

- **Hold the big button, or Space, for hot water.** Let go for cold.
- **Pour early.** Each bather's card shows when their tap will open, and the water takes seconds to
  get there.
- **Read the chalk.** The faces beside the pipe show who will get each measure, and the slate shows
  where each tub is heading. Keep its needles in the green.
- **Pull the fern's chain, once a day,** with F or its small button, to hurry a wrong stretch past a
  tap.
- **Please everyone.** A day earns a duck if every guest is happy for 60% of it, two for 80% and
  three for 95%. Three with the chalk wiped off earn a gold seal.

There are seven days, of 45 to 80 seconds, in any order. P pauses, R starts again, C wipes the
chalk, M mutes, G opens the guest book and ? explains. Space always pours during a day, so use
Enter to press the other buttons.

To see which pour went wrong, choose **Watch this day** on its page of the book. From any moment of
the replay, you can take over and practise the rest.

## The rules

- The pipe always holds 40 whole measures, and starts cold. Hot water is 60° and cold is 5°.
- There are four beats a second. In each, every open tap draws the measure that's beside it. The
  water behind moves up, the water beyond stands still, and a new measure enters for each one drawn.
- While every tap is shut, the far end drains a measure into the fern on every other beat.
- All that enters in one beat is of one kind. A press too quick to last until then still counts.
- A tub holds 24 measures. A new one mixes with them all, and one spills over. In each beat, a tub
  also drifts a six-hundredth of the way to the room's 22°.
- A guest is happy in a beat if their own tub, to the nearest degree, is in the range that they like.
- The day pauses when the window is hidden or loses the focus, or the player opens a dialog. Those
  let go of the button, which P and the Pause button don't. No pause loses a press that hasn't
  poured.
- A day is recorded as its clock reaches 0:00. One that's abandoned before then isn't.
- The big button says "Closing time" once the last beat's water has run, a quarter of a second after
  0:00. A dialog or a lost focus in between brings that forward, and doesn't pause the day.
- The book opens once 1.2 seconds have passed both since that closing time and since the last click
  or tap on the big button began. Until it does, those do nothing else. Keys and a button that's only
  held down don't delay it, and letting go doesn't shut it.
- The book also waits for the help to be shut. A book that the player has opened since 0:00 doesn't
  open again by itself.
- However long a frame takes, it plays at most one beat, and the day doesn't race to catch up.
- At any window size, a day's note can be read in full, and covers none of the picture. In an upright
  window, the picture is smaller until the first press, when the note goes. The big button stays put.
  Only the first screen's note lies over the picture, and no note lies over a button.
- The browser keeps the guest book's last 50 pages, and each day's best result for good.
- If a day or a setting can't be saved, nothing appears over the game. The top of the open book says
  which, clear of every button, until a later save of that kind works. An unsaved day keeps its page
  for that visit, and is saved along with the next day that can be.
- A damaged book, from this version or the earlier one, keeps each sound page, in order, and each
  award that can be read. A page is sound if it can be read, somebody has signed it, and all its
  readings are from 5° to 60°. The pages after a lost one move up, so their remarks may be reworded.
- A count of torn-out pages that can't be read, or is over a billion, is taken as 0. If the text as a
  whole can't be read, the book starts blank.
- After any such damage, the open book says that part of it got wet, for the rest of that visit. The
  next finished day saves the rescued book, and later visits say nothing of it. The browser's storage
  keeps a copy of the damaged text, if there's room.
- The yellow frame holds a face for each measure of the next water to enter.
- In the book, a chart is labelled with its pleasant band's degrees and the times at both ends. A
  guest who complains of both heat and cold has a face of their own.
- From 360 by 640 upward, and at 800 by 390, the book's arrows are in view at its foot, and stay in
  one place on every page. A long page scrolls above them, and a new one starts at its top. An arrow
  that has no page to turn to does nothing, so turning pages never shuts the book or starts a day.
- In a high-contrast theme, light or dark, every button takes the theme's colors and can be read, even
  if it's disabled. The chosen day, and the chalk and the sound while they're on, are highlighted.
- At 360 by 640, no text on a card is under 10 pixels in play.

### The chain

"Beat N" is the moment when N beats have been played.

- A pull at beat N opens the drain for beats N + 1 to N + 12. In each, it draws just the measure at
  the far end, whether or not a tap is open. The extra water is hot or cold like any other.
- There's one pull a day, which costs no ducks and no seal. Starting a day afresh gives it back.
- It works only while the clock is running and the player has the big button: not in the demo, before
  the first press, in a pause, a replay or a count, or from 0:00. At those times its button is
  disabled, and F does nothing and isn't remembered.
- A pause stops a pull along with the day, and 0:00 ends it.
- The small button pulls as a finger or the mouse comes down on it. That neither presses the big
  button nor lets go of it.
- The chalk never counts on a pull that hasn't been made, and is redrawn as soon as one is.
- The chain is down from the pull until its last measure has run, or 0:00, and then looks used.
- A replay shows a pull at beat N from beat N + 1. So practice that takes over at N or earlier has a
  pull of its own, which R gives back, and the original's doesn't happen. From any later beat, the
  chain is used, and what's left of the original's pull still drains.

### Watching

- A page keeps what was poured in each beat, and when the chain was pulled. It can be watched just if
  those pours lead to all its figures. A page from before replays can't, and nor can one whose pours
  are damaged, but that alone never loses a page or makes the book wet.
- Watching shuts the book, abandons any day in play, and shows the day paused at beat 0. At every
  beat, however it was reached, it's exactly the day that was played. The chalk is as the player has
  it now.
- The slider, the arrow keys and the buttons at the slider's ends move through the beats, and R goes
  to beat 0. Each move pauses the replay, and makes no sound.
- P and Space play and pause it, with the day's drips. Whatever pauses a day pauses it too. It stops
  at the last beat, where they do nothing, and opens no book. Choosing a day leaves it.
- The strip shows when hot water entered, and when each guest was too hot or too cold. A beat in
  which no water entered doesn't break a stretch of hot.
- Each guest's latest measure is traced to the beat that poured it. Choosing it goes to just before
  that beat, and the time that it gives is the clock's there.

### Practising

- Taking over, at any beat but the last, counts 3, 2, 1, and then the day goes on from that beat.
  Whatever pauses a day pauses the count. R starts the count again from the same beat.
- A button that's held as the count ends pours hot, and R doesn't let go of it. Presses that ended
  earlier pour nothing, and nor do the original day's.
- That holds at "Closing time" too, until the loose page opens and lets go of the button as any dialog
  does. A press that begins at "Closing time" pours nothing, even if it's held into a new attempt.
- At closing time, with the book's usual waits, a loose page covers the whole day, and gives each
  guest's original share beside the new one. G still opens the book itself, and the loose page waits
  for that as it does for the help. Once it's shut, it's gone.
- Watching and practising never change the book, its ducks or its seals.
- Both work by keys and by touch, down to 360 by 640, and no control covers the picture. The picture
  is smaller in a replay, and as large in practice as in an ordinary day.

## Limits

- A saved book that's cut short is lost, and a missing list of pages or of awards is taken as empty.
- Of the small buttons, only the chain's hears a second thumb. A press that begins while it's disabled
  can pull as it ends.
- The slate can light a guest one beat after the yellow frame does.
- Chalk that's turned on in another tab counts as seen.
- A hold for practice has to begin after taking over.
- Letter keys need a Latin layout, and very large text can crowd a small phone's buttons.

## What's proved

These hold for any routines, any presses and any pull.

- **No measure overtakes another.** The further along the pipe it is, the earlier it entered. It
  stays as hot or as cold as it was poured, all the way along.
- **Every measure is accounted for.** Each one that has entered is either in the pipe or in the
  record of what was drawn, exactly once, and none has left but by a bather's tap or the drain.
- **The account on a day's page balances.** The hot and cold measures that went in add up to those
  that went to the tubs and the fern, and each of the four figures counts just what it says.
- **A tap is open just when its routine says,** and the openings that the countdown and the timetable
  are drawn from agree with it.
- **The drain runs just when it should:** on every other beat while every tap is shut, and in the
  twelve beats after a pull. Each time, it takes only the measure at the far end.
- **The chain gives at most twelve beats of draining in a day, of one measure each.** A day's first
  pull before 0:00 takes effect, and any other changes nothing. That the page allows a pull only while
  the player's own clock is running is only tested.
- **A tap draws what's beside it** as the beat begins, whatever the other taps do. Each tub gets what
  its own tap drew, and nothing else. One measure enters for each that's drawn.
- **The water that enters is hot just when the button is down, or has a press that hasn't poured
  yet.** The button stays down until every key and finger on it has let go. A press is kept until
  water enters, and is then used up. That the page hears each press and release is only tested. What a
  pause, a count, R or closing time does to a held button isn't proved either.
- **Each step of a game plays exactly one beat** by those rules, until closing time. After that, it
  changes nothing.
- **Working out a beat's water and tubs always ends, and never panics.**
- **Mixing is a true average,** rounded down to a thousandth of a degree. Hot water never chills a
  tub, and cold water never warms one. A tub drifts a six-hundredth of the way to 22° in each beat,
  and never past it.
- **Each guest judges every beat by their own tub.** It counts as pleasant, too cold or too hot just
  as its reading is in, under or over their range. Every bather signs the day's page, with those
  totals and their own tub's readings.
- **Ducks go by the least happy guest,** whose share is never rounded up. Each verdict follows from
  that guest's totals, and nobody complains of something that never happened to them.
- **No page is written for a day that hasn't reached closing time.** That a finished day does get
  its page, once, and that the demo gets none, is only tested.
- **Adding a page to the book never takes away an award,** or gives one that the page didn't earn.
  Only a full book loses a page, which is its oldest. A day's ducks are the best of its awards, and
  its gold seal takes three ducks on one page that's marked "by eye". That a page gets that mark only
  if the chalk never showed is only tested.
- **Whatever text was saved, the book that's read from it has only sound pages,** and at most a
  billion torn out. A page that the game writes for one or more bathers is always sound.
- **Rescuing a damaged book keeps every sound page and every award that it finds,** in order, and
  marks the book as wet just if something that it found was damaged. Finding them, and showing the
  message, are only tested. It finds nothing in a book whose text is cut short, so all of that is lost.
- **A replay is the day that was played.** Every page that the game writes can be replayed, and at
  each beat the replay has just the pipe and the tubs that the player had. Saving the page and reading
  it back, and going to the beat that the player asked for, are only tested.
- **A replay ends with the figures on its page.** That's checked each time, by playing the page's
  pours again, and a page that fails can't be watched.
- **No game that comes from a replay is written in the book,** however it's played on. That watching
  and practising always use such a game is only tested.
- **A guest's stretches on the strip are just the beats** in which their reading was over or under
  their range. Drawing them is only tested, as are the hot water's stretches and the latest measures.

### Where the proofs stop

- They're about the rules, and not the page that calls them and draws their answers. Only two are
  about the page: that it records no unfinished or replayed day, and that the task that pauses the
  day listens for the tab being hidden. Both rest on Stet's experimental model of pages.
- They take the guests' tastes, the days' bookings, the temperatures of the two waters and the size
  of a tub as they're written.
- Apart from working out a beat's water and tubs, they don't rule out a panic or a hang, and say
  nothing of what happens then. They take it that memory doesn't run out, but don't assume that any
  helper returns.
- Some indexes and sums are checked at run time, and would panic if they were wrong. So is the rule
  that a day's bookings are in their order along the pipe. `stet check -v` lists them all.
- Nothing tries to tell whether believable figures were edited. A book that's edited by hand can
  award any ducks, and its pages needn't add up. Pours that are edited and still lead to the page's
  figures are watched as they stand.

## What's only tested

- The whole game agrees with a plain model of the rules, in plain_day.tests, on every day and under
  generated presses and pulls.
- The page shows what that model gives. A test plays all seven days, and reads back each bather's
  dial, face, hand, tap and "% happy", and then their signatures and the account.
- Keys, fingers and the clock: what holds the button, what starts and pauses a day, losing the focus,
  long frames and fast screens. Under generated presses and pauses, the page pours what the plain
  model does.
- Closing time: under generated clicks, keys and dialogs after 0:00, the book opens once, when the
  rules say, and the day has one page. Taps and a held button are tried in Chromium.
- The book is saved, in two tabs at once too, in the part of the browser's storage that outlasts a
  crash. Killing the browser was only tried by hand. A day counts as by eye only if the chalk never
  showed after its first press.
- While storage is filled and freed at random, no warning lies over the game or a button, the book
  says just what's unsaved, and no day loses its page before a reload.
- A sound book opens just as it was saved. Under generated damage to pages, awards and the count of
  torn-out pages, the page doesn't crash, shows all that's sound, and says when the book got wet.
- The book's arrows stay put and in view, in generated books and windows, by mouse and by touch.
- Whatever is saved in place of a page's pours, so long as it's JSON, no page is lost and the book
  stays dry. Making any one hot beat of a sample day cold leaves it unwatchable.
- Watching: on generated days, the strip and each latest measure agree with the plain model. A beat
  looks the same whether it's dragged to, played to or stepped back to, and moving is silent.
- Practising: the count, its pauses and its presses, the loose page and its waits, and that the saved
  book is the same afterward. Both are tried by touch in Chromium, at two phones' sizes.
- Starting practice again, at each stage from the count to "Closing time", pours hot just if a key,
  the mouse or a finger still holds the button.
- The chain: its key and its button, pauses, replays and practice, its three looks, and that a day
  with a pull can earn a seal. Two thumbs at once are tried in Chromium.
- The chalk tells the truth: on generated games, each measure goes where it was marked, and each tub
  gets to where it was heading, unless the chain is pulled afterward.
- Every day can be won. The attendant, who plays the first screen's demo, earns all three ducks with
  less than a press a second. Holding the button all day, or never, earns none.
- High contrast: with Chromium's forced colors, light and dark, a script reads the pixels of each
  screen's buttons. Their words and icons have a contrast of at least 4.5 to 1.
- The rest of the picture. Page tests read back the pipe, the timetables and the charts, and try
  windows from a small phone's upward, in which a day's note has to be clear of everything else, and
  the first screen's of everything but the picture.

Tests check which notes are played, and that none is while the sound is off. Nobody has listened to
them, and the days were balanced against programs, not people.

## The code

It's all in site/src, with each file's tests and styles beside it. A page test can't force colors, so
that one test is a script in test/.

| Part | Files |
|-|-|
| The rules | water, pipe, tub, routine, shift, guests, opinion, guest_book, rescue, button |
| The days | week, forecast, attendant, game, replay, hindsight, remarks, tune |
| The page's state | play, commands, overlays, records, settings, speaker |
| The picture | scene, layout, room, plumbing, chalk, station, portraits, card |
| Around it | app, calendar, controls, toolbar, replay_view, book_view, ducks, help |

It uses Stet's look, icons, dialogs, tooltips, shortcuts and pagination. It leaves four parts that
might have fit. The days aren't widgets/tabs, whose arrow keys select as they move, since choosing a
day abandons the one in play and moves the focus to the big button. A page of the guest book isn't an
extra/data_table, since it's a few handwritten remarks with no columns to sort or filter. The
replay's slider is the browser's own, since widgets/range_slider has two thumbs. A failed save isn't
told by widgets/toasts, since a toast would lie over the buttons.
