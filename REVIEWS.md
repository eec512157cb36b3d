# Reviews

## 2027-01-09, of 43a9f0c

I drove the built page in Chromium, with a mouse, keys and an emulated touch screen. I tried:
- 1,350 random actions over five pieces, with Release, By hand, Show me and Study. In 100 checks of
  an open study, pencil and ink matched, a moment looked the same however it was reached, and the
  save was unchanged.
- Space, S and Escape from every control, and a study of each piece's whole purse in four windows.
- Recordings of Release twice, Play and Pause in quick turns, leaving a study as it plays, and Mute.
- A second tab during a study, going back to a best, a save that's cut short, and full storage.
- 9,600 random takes of two or six coins, outside the page.

I found no wrong score, lost data or panic. No real phone, audio device or other browser was tried.

### Bugs, worst first

A coin turns clockwise and lands on the first beat, unless a case says otherwise.

**1. A coin that lands on another can cut both short by seconds, with no knock.**
- Input: Cutting In, whose hint says to land the coins close. A Florin at 505 rpm, 24 mm left and
  2 mm forward, counterclockwise, on bar 1, beat 3. A Thaler at 750 rpm, 20 mm left and 6 mm
  forward, on bar 1, beat 2. Release, let it finish, and press Study.
- Right: the Florin comes down on the Thaler, so the take should show that they met. A study is
  there to say who knocked a coin and what that cost, and the help says that a coin that's left
  alone ends within its pale band.
- Seen: the coins spin inside each other, and fall still overlapping. Neither lane has a dot or a
  count of knocks, and both end well before their bands. The list has just the two landings, then
  "3.85 s: Florin falls, 2.28 s sooner than alone" and "5.04 s: Thaler falls, 3.46 s sooner than
  alone". In 800 random takes of six coins, spread over the head and over twelve beats, 82 coins had
  their endings moved with no knock.

**2. The "runs on" mark hides knocks, in pencil and in ink.**
- Input: First Spin, with a Ducat at 800 rpm, 100 mm left, and a Florin at 1000 rpm, 100 mm right,
  in a window of 1366 by 768. Release, let it finish, and press Study.
- Right: the Florin's lane has a hollow dot at 8.65 s, for "Florin knocks the fallen Ducat". That's
  within the score, and README.md says that each knock to come is a hollow red dot.
- Seen: the mark lies over the dot, so the lane shows no knock. Out of the study it says "1 knock",
  and the solid dot is covered too. On a touch screen of 390 by 664 the mark covers over a quarter
  of the lane, from about 6.3 s. There it hides the knock at 7.80 s of the same coins at 80 mm.

**3. Turning the sound back on during a take plays a spinning coin's landing again.**
- Input: First Spin, with one Ducat at 400 rpm in the very middle. Release, press M 0.7 s later, and
  press it again 0.1 s after that.
- Right: the rattle comes back at its present pace with no thump, as it does in a study. A rattle
  follows its coin's wobble, and this coin landed once, at 0.6 s.
- Seen: a second thump at about 1.0 s. In a recording, the Ducat's level peaks at 0.16 there,
  against 0.05 without Mute, and 0.11 for the real landing.

**4. Buttons move as a study opens or ends, in windows where README.md says that none does.**
- Input: Grand Waltz, with the six coins added from Heller to Thaler and left as they come, in a
  window of 1366 by 650. Release, let it finish, and click Study twice without moving the mouse.
- Right: the second click ends the study. README.md says that no button moves, in a wide window up
  to 792 px high.
- Seen: the row of buttons drops 32 px, so the second click misses and the study stays open. At 1024
  by 768, a click on More spin ends a study, and that button is then no longer under the pointer.

### For the owner to decide

- **Should six lanes fit on a laptop whose screen is 1366 by 768?** They fit a window of that size.
  But the browser's own bars leave about 650 px, and there a study of the Grand Waltz cuts 10 px off
  the sixth lane, and one of the encore loses that lane altogether. At 1440 by 800, the encore's
  sixth lane loses 10 px.
- README.md's question on the pencil of an unfinished take is still open.

### What the proofs permit

In a scratch copy I made four slips at once, and `stet prove` still passed with all 171 claims. None
is in the program, and README.md now calls these things only tested.
- `Coin.tilt` is constant, so no rattle ever speeds up.
- `settle_contacts` reports no knocks, so the list and the lanes have none.
- `is_before` in the mixer is true of notes far ahead, so a skip drops the rest of the waltz.
- `is_allowed` refuses a coin on a piece's last cue, so First Spin can have no coin at all.

## 2027-01-09, second review, of fc74d54

I looked where the first review didn't, with the built page in Chromium, on its real clock and its
real audio thread. I tried:
- A lost connection, plain http, blocked storage, a frozen tab, and leaving a take and coming back.
- 300 takes and 200 Plays in one visit, and six coins by hand on a processor slowed six times.
- Two fingers at once, slanting swipes, each of the encore's hooks on a phone, and a drag just after
  a best take in 14 windows, from 320 by 568 to 1920 by 1080.
- Held keys, the focus after a take, a press outside the help, large type, and high contrast.
- A take that sets a best while a coin is dragged in another tab or window. None of 75 was lost.
- Outside the page, 18,612 lone throws, which all ended within their pale bands. In 36,000 takes of
  two, three or six coins, none sank 1 mm into another unless it was dropped there.

I found no wrong points or panic. The touch screen and the high contrast were emulated, and no real
phone, audio device or other browser was tried. The code hasn't changed since the first review, so
its four bugs are still open.

### Bugs, worst first

A coin turns clockwise and lands on the first beat, unless a case says otherwise.

**1. On a phone, pinching the score changes coins, and saves the change.**
- Input: Grand Waltz on a touch screen of 390 by 664, with the six coins added from Heller to Thaler
  and left as they come. To zoom in, put one finger on the Kreuzer's lane, 30 px right of its
  middle, and one on the Groschen's, 30 px left. Spread them, each by 40 px across and 30 px up or
  down.
- Right: the page zooms, as it does for a pinch on the piece's hint, and no coin changes. A beat is
  10 px wide there, so the score invites a pinch. README.md says "Your coins stay as you set them".
- Seen: nothing zooms. The Kreuzer goes from 600 to 1000 rpm, and the Groschen from 600 to 300.
  There's no Undo, so settings that weren't a best are lost. With other coins, a pinch moved a
  landing by four beats. A swipe down the Groschen's lane with two fingers, 100 px long and 8 px
  askew, scrolls nothing and takes it to 665 rpm. With one finger it scrolls, and changes no coin.

**2. On a phone, the first drag after a best take sends the coin up to 60 mm astray.**
- Input: First Spin on a touch screen of 390 by 664, with one Ducat at 700 rpm in the very middle.
  Release, and let it finish with 89 points. With the page at its top, drag the Ducat 10 px straight
  to the right.
- Right: it goes 8 mm right and no further back, as it does on a second such drag. A small nudge to
  the best take so far is how the game is played.
- Seen: the drum drops 4 px under the finger, and the coin ends 8 mm right and 5 mm back.
- It's far worse in The Long Goodbye at 375 by 667. Set a Kreuzer at 760 rpm, 17 mm right and 78 mm
  forward. On beat 3, set a Groschen at 985 rpm, 58 mm right and 67 mm back, and a Thaler at 890
  rpm, 70 mm left and 46 mm back. Score 100 with Release and then by hand, and drag the Kreuzer in
  the same way. The drum drops 38 px, and the coin goes from 78 mm forward to 27. At 320 by 568 it
  goes to 18, with no need for a best by hand.

**3. If the connection is down at the first Release, there's no sound until a reload.**
- Input: open the page for the first time, and let it load. Cut the connection, press Release, and
  restore the connection 2 s later. Wait a minute, and press Release, Show me or By hand.
- Right: these takes are heard, or else the page says that its sound couldn't start. The game is
  played by ear, and README.md asks only for https or localhost.
- Seen: every take is silent, with no message, and the Mute button shows the sound as on. A study's
  Play is silent too, and pressing M twice doesn't help. After a reload, the sound is back.

**4. In high contrast, a take of 0 points shows three stars, and so do pieces never played.**
- Input: a first visit with forced colors and a dark theme, as Windows' contrast themes give. Press
  Release, and let it finish.
- Right: no star looks earned. The help says that three take an average of 95.
- Seen: "0 points" has three solid white stars, and so do the tabs of pieces 2 to 8. The bells are
  pale squares, and their lines through the lanes are gone.

### For the owner to decide

- **Should a best by hand keep its coins?** README.md says that it doesn't. In First Spin, a Ducat
  in the very middle scored 53 at 660 rpm with Release, and then 100 by hand at 640 rpm. "Go back to
  my best" then put 660 in place of 640, and nothing has the coins that earned the three stars.
- **Should there be an Undo, at least in the encore?** One stray click on the bare head moved a
  Thaler 95 mm. The encore keeps no best to go back to, and the page shows no figures for a spot.
- **Should the arrow keys still move a coin after a take?** Click a coin, nudge it, press Space, and
  then Escape. The coin is still shown as selected, but the arrows do nothing until it's clicked or
  tabbed to again.
- **Should the page say why it's silent over plain http?** It plays and scores there, with the sound
  shown as on. Only README.md says that sound needs https.
