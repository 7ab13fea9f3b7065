# Reviews

## 2027-01-09, at 8231159

Two small bugs, and none in the water, the scores or the saving of a finished day.

### What I tried

All of it was on the built site in Chromium, by real key, mouse and touch events.

- Each day twice, under random presses, pulls, pauses and dialogs, against a model of my own. Each was
  then watched and practised from around its pull. The pipe, the dials and the shares agreed at every
  beat that was played, and at about a dozen beats of each replay. Each account agreed too. Six of the
  ticket's days, from cases 1, 2, 4, 6 and 7, gave its figures when played by keys.
- Two thumbs, quick repeated taps, keys behind dialogs, and 30 window sizes in each mode.
- A full book, 16 odd or damaged ones, full storage, two tabs, and killing the browser after a day.

### Bugs

**1. In practice, R lets go of a held button once it says "Closing time".**

- Input: hold the button all through Sunday, with a pull at beat 160. Watch that day, take over at
  beat 300, and hold Space or the mouse from then on, never letting go. Press R when the big button
  says "Closing time", before the loose page opens.
- Right answer: the new attempt pours hot, and its loose page has 384 hot and 0 cold in. README.md
  says "A button that's held as the count ends pours hot, and R doesn't let go of it." That's what
  happens if R is pressed at 0:01.
- What it did: the button says "Hold for hot" and pours cold, though it's still held. The loose page
  has 360 hot and 24 cold in.

**2. On a short upright phone, the first screen's note hides "How to play".**

- Input: open the page on a touch screen at 375 by 553, 360 by 560 or 320 by 568.
- Right answer: the help's button can be seen, since a newcomer with no keyboard has no other way to
  the help. README.md lets this note lie over the picture, and nothing else.
- What it did: the nearly opaque note covers 40, 33 and 25 of the button's 44 pixels, and all of the
  disabled chain button. A tap there still opens the help. At 360 by 600 and taller, the help's button
  is clear.

### For the owner to decide

- **Should a book that's cut short lose everything?** With only its last character gone, a book of
  seven pages opened blank, with no awards. It says that it got wet, and the next day saves over it.
  The browser keeps a copy, which a player can't get back from the page. README.md allows this.
- **Should a missing list count as damage?** A saved book with no list of awards, or no list of pages,
  opens without them and doesn't say that it got wet. Lost awards aren't rebuilt from the pages.
- **Should a second thumb work the other small buttons?** While one finger holds the big button, a tap
  on Pause, Start again, Chalk marks or Guest book does nothing. Only the chain hears it. So by touch,
  a player has to let go to pause, or to start a practice again.
- **Should a press that begins on the disabled chain button pull?** Put a finger on it in the count's
  last moment, and lift it just after: the day's one pull is used. So it is by a mouse that goes down
  in a pause and comes up after P. README.md says only of F that it isn't remembered.
- **Should the slate light up everyone who's in the yellow frame?** At Thursday's beat 51, the next
  water is Pip's and Fenwick's, and it lights only Pip. At Friday's beat 55 it leaves out the Duchess.
  In play, that lasts a quarter of a second.

The other gaps that README.md names are as it says, and hurt nobody else: an edited book can award a
gold seal, and edited pours that lead to the same figures are watched.
