# Reviews

## 2027-01-09, of 43a9f0c

I drove the built page in Chromium, with a mouse, keys and an emulated touch screen. I tried:
- 1,350 random actions over five pieces, with Release, By hand, Show me and Study. In 100 checks of
  an open study, pencil and ink matched, a moment looked the same however it was reached, and the
  save was unchanged.
- Space, S and Escape from every control, and a study of each piece's whole purse in four windows.
- Recordings of Release twice, Play and Pause in quick turns, leaving a study as it plays, and Mute.
- A second tab during a study, going back to a best, a save that's cut short, and full storage.
- 9,600 random takes of two or six coins, outside the page.

I found no wrong score, lost data or panic. No real phone, audio device or other browser was tried.

### Bugs, worst first

A coin turns clockwise and lands on the first beat, unless a case says otherwise.

**1. A coin that lands on another can cut both short by seconds, with no knock.**
- Input: Cutting In, whose hint says to land the coins close. A Florin at 505 rpm, 24 mm left and
  2 mm forward, counterclockwise, on bar 1, beat 3. A Thaler at 750 rpm, 20 mm left and 6 mm
  forward, on bar 1, beat 2. Release, let it finish, and press Study.
- Right: the Florin comes down on the Thaler, so the take should show that they met. A study is
  there to say who knocked a coin and what that cost, and the help says that a coin that's left
  alone ends within its pale band.
- Seen: the coins spin inside each other, and fall still overlapping. Neither lane has a dot or a
  count of knocks, and both end well before their bands. The list has just the two landings, then
  "3.85 s: Florin falls, 2.28 s sooner than alone" and "5.04 s: Thaler falls, 3.46 s sooner than
  alone". In 800 random takes of six coins, spread over the head and over twelve beats, 82 coins had
  their endings moved with no knock.

**2. The "runs on" mark hides knocks, in pencil and in ink.**
- Input: First Spin, with a Ducat at 800 rpm, 100 mm left, and a Florin at 1000 rpm, 100 mm right,
  in a window of 1366 by 768. Release, let it finish, and press Study.
- Right: the Florin's lane has a hollow dot at 8.65 s, for "Florin knocks the fallen Ducat". That's
  within the score, and README.md says that each knock to come is a hollow red dot.
- Seen: the mark lies over the dot, so the lane shows no knock. Out of the study it says "1 knock",
  and the solid dot is covered too. On a touch screen of 390 by 664 the mark covers over a quarter
  of the lane, from about 6.3 s. There it hides the knock at 7.80 s of the same coins at 80 mm.

**3. Turning the sound back on during a take plays a spinning coin's landing again.**
- Input: First Spin, with one Ducat at 400 rpm in the very middle. Release, press M 0.7 s later, and
  press it again 0.1 s after that.
- Right: the rattle comes back at its present pace with no thump, as it does in a study. A rattle
  follows its coin's wobble, and this coin landed once, at 0.6 s.
- Seen: a second thump at about 1.0 s. In a recording, the Ducat's level peaks at 0.16 there,
  against 0.05 without Mute, and 0.11 for the real landing.

**4. Buttons move as a study opens or ends, in windows where README.md says that none does.**
- Input: Grand Waltz, with the six coins added from Heller to Thaler and left as they come, in a
  window of 1366 by 650. Release, let it finish, and click Study twice without moving the mouse.
- Right: the second click ends the study. README.md says that no button moves, in a wide window up
  to 792 px high.
- Seen: the row of buttons drops 32 px, so the second click misses and the study stays open. At 1024
  by 768, a click on More spin ends a study, and that button is then no longer under the pointer.

### For the owner to decide

- **Should six lanes fit on a laptop whose screen is 1366 by 768?** They fit a window of that size.
  But the browser's own bars leave about 650 px, and there a study of the Grand Waltz cuts 10 px off
  the sixth lane, and one of the encore loses that lane altogether. At 1440 by 800, the encore's
  sixth lane loses 10 px.
- README.md's question on the pencil of an unfinished take is still open.

### What the proofs permit

In a scratch copy I made four slips at once, and `stet prove` still passed with all 171 claims. None
is in the program, and README.md now calls these things only tested.
- `Coin.tilt` is constant, so no rattle ever speeds up.
- `settle_contacts` reports no knocks, so the list and the lanes have none.
- `is_before` in the mixer is true of notes far ahead, so a skip drops the rest of the waltz.
- `is_allowed` refuses a coin on a piece's last cue, so First Spin can have no coin at all.
