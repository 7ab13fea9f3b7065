# Reviews

## 2027-01-09, at 8231159

Two small bugs, and none in the water, the scores or the saving of a finished day.

### What I tried

All of it was on the built site in Chromium, by real key, mouse and touch events.

- Each day twice, under random presses, pulls, pauses and dialogs, against a model of my own. Each was
  then watched and practised from around its pull. The pipe, the dials and the shares agreed at every
  beat that was played, and at about a dozen beats of each replay. Each account agreed too. Six of the
  ticket's days, from cases 1, 2, 4, 6 and 7, gave its figures when played by keys.
- Two thumbs, quick repeated taps, keys behind dialogs, and 30 window sizes in each mode.
- A full book, 16 odd or damaged ones, full storage, two tabs, and killing the browser after a day.

### Bugs

**1. In practice, R lets go of a held button once it says "Closing time".**

- Input: hold the button all through Sunday, with a pull at beat 160. Watch that day, take over at
  beat 300, and hold Space or the mouse from then on, never letting go. Press R when the big button
  says "Closing time", before the loose page opens.
- Right answer: the new attempt pours hot, and its loose page has 384 hot and 0 cold in. README.md
  says "A button that's held as the count ends pours hot, and R doesn't let go of it." That's what
  happens if R is pressed at 0:01.
- What it did: the button says "Hold for hot" and pours cold, though it's still held. The loose page
  has 360 hot and 24 cold in.

**2. On a short upright phone, the first screen's note hides "How to play".**

- Input: open the page on a touch screen at 375 by 553, 360 by 560 or 320 by 568.
- Right answer: the help's button can be seen, since a newcomer with no keyboard has no other way to
  the help. README.md lets this note lie over the picture, and nothing else.
- What it did: the nearly opaque note covers 40, 33 and 25 of the button's 44 pixels, and all of the
  disabled chain button. A tap there still opens the help. At 360 by 600 and taller, the help's button
  is clear.

### For the owner to decide

- **Should a book that's cut short lose everything?** With only its last character gone, a book of
  seven pages opened blank, with no awards. It says that it got wet, and the next day saves over it.
  The browser keeps a copy, which a player can't get back from the page. README.md allows this.
- **Should a missing list count as damage?** A saved book with no list of awards, or no list of pages,
  opens without them and doesn't say that it got wet. Lost awards aren't rebuilt from the pages.
- **Should a second thumb work the other small buttons?** While one finger holds the big button, a tap
  on Pause, Start again, Chalk marks or Guest book does nothing. Only the chain hears it. So by touch,
  a player has to let go to pause, or to start a practice again.
- **Should a press that begins on the disabled chain button pull?** Put a finger on it in the count's
  last moment, and lift it just after: the day's one pull is used. So it is by a mouse that goes down
  in a pause and comes up after P. README.md says only of F that it isn't remembered.
- **Should the slate light up everyone who's in the yellow frame?** At Thursday's beat 51, the next
  water is Pip's and Fenwick's, and it lights only Pip. At Friday's beat 55 it leaves out the Duchess.
  In play, that lasts a quarter of a second.

The other gaps that README.md names are as it says, and hurt nobody else: an edited book can award a
gold seal, and edited pours that lead to the same figures are watched.

## 2027-01-09, at f416182

Two more small bugs, both in the controls. The code is the same as above, so that review's bugs and
questions are still open.

### What I tried

All of it was on the released site in Chromium, by key, mouse and touch events. Most whole days ran on
a quickened clock. Apart from what's listed further down, nothing went wrong.

- Each day under random presses and a pull, and then every beat of its replay. The cards' countdowns,
  the strip, each latest measure and where it leads, the slate's last forecasts and the book's charts
  agreed with the taps, the dials and the saved pours.
- One book carried through builds of fb3eaf8, da3c223 and 6e70453 to this one, with a day played in
  each. It kept every page and replay, even after the old tabs, left open, each finished another day.
  The two oldest tabs' extra days didn't reach it.
- Turning the book's pages, double clicks, tooltips, the slider's own keys, the order of Tab, and keys
  held from one screen into the next.
- Switching tabs, leaving and coming Back, and turning the phone, each with the button held.
- Blocked storage, forced colors, dark mode, larger text, a processor six times slower, an hour's
  worth of the demo, and counting the notes that the browser's real audio starts, muted and not.

### Bugs

**1. Turning back two pages of the book shuts it, or sets up a day.**

- Input: finish Monday, Monday and Tuesday. In the book that opens, press "Previous page", wait a
  second, and press again in the same place.
- Right answer: page 1. The arrow should stay under the pointer, since a book of up to 50 pages is
  read by pressing it again and again.
- What it did: the first press moved the arrow away. At 1280 by 800, the second click fell outside the
  book and shut it. By touch, at 390 by 800 and 360 by 640, it shut the book and set up Tuesday. With
  one page for each day of the week, the arrow left the pointer on four of the six turns at 1280 by
  800. At 390 by 800, the second tap chose page 7, which is where the reader began. No page is lost.

**2. In a light high-contrast theme, the Chalk marks and Sound buttons can't be seen.**

- Input: open the page with forced colors and a light scheme, as Chromium emulates them, and choose
  Sunday. Leave the chalk and the sound on, as they start.
- Right answer: all seven small buttons and all seven days can be read. People choose such a theme
  because they need the contrast.
- What it did: those two buttons are cream on white with no outline, so the row seems to have a gap.
  The chosen day's name is cream on white too. They can be read in a dark high-contrast theme.

### For the owner to decide

- **Should the warning of a failed save cover the big button?** With storage full or blocked, at 360 by
  640, tap Sound during a day. "Your changes couldn't be saved on this device" lies over nearly all of
  the button. The clock runs on, and a press there pours nothing until the warning is dismissed. It
  comes back after the next finished day, and covers the button of the day after.
- **Should another tab's chalk cost a seal?** Start Monday with the chalk wiped. In a second tab, press
  C twice, then come back and finish. The page isn't "by eye", though that day's chalk was never in view.
- **Should a key that's held from a replay into practice pour?** Press Enter on "Take over from here"
  and keep it down, or hold Space and click that button. The count ends, and it pours cold. README.md
  says "A button that's held as the count ends pours hot", but not where the hold may begin.
- **Should the letter keys work on a keyboard with another alphabet?** With a Russian layout's key
  events, the P key does nothing. It works with Caps Lock on.
- **Should the chain's button keep clear of the big one with very large text?** With the browser's text
  at 24 pixels, at 360 by 640, it lies on the big button's right end, where a thumb could use up the
  day's pull. It's clear at 20 pixels, and at 390 by 800.
