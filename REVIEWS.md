# Reviews

## 2027-01-08, of d284e76

I played the built page in headless Chromium, by mouse, keys and emulated touch, from 320 to 1280
pixels wide. Three bugs turned up, and none is in the rules of play, hindsight or the puzzles.

### Bugs, worst first

1. **A ribbon that has been awarded is lost if the browser is killed soon afterward.**
   - Input: in a new profile, solve Meet them all with 8 to 15. Then play against Bertie, taking the
     topmost pot that fits, until the page says "Gold ribbon!". Wait 30 seconds, kill the browser
     (SIGKILL), and open the page again in the same profile.
   - Right answer: Bertie shows the gold ribbon. README.md says that your best ribbon is kept in the
     browser, as it does of stars, and names no exception.
   - What it did: the star was there and the ribbon was gone, with no notice. The same happened
     after 1 and 8 seconds. With no puzzle first, it was lost after 1 second and kept after 8. It
     was kept after 70 seconds, and when the browser was closed normally.
2. **One-minute bars have no label on a tablet or in a smaller desktop window.**
   - Input: in a window of 1024 by 768, open Meet them all and click minute 20, which sends Ember
     from 20 to 21.
   - Right answer: the bar shows E. README.md says that a short bar shows its horse's initial, and
     leaves bars bare only on a phone.
   - What it did: the bar is bare, while the finale says "The win slipped away with Ember". In a full
     game against The Great Trotter, 16 of the 36 bars are bare at each width that I tried from 640
     to 1100, among them Apple, whom the finale names. At 1120, Ember's bar has its E.
3. **On a phone that's held sideways, a name that doesn't fit isn't replaced by its initial.** This
   one is only a blemish.
   - Input: at 667 by 375, against Dot, send 0 to 3, 3 to 6, 6 to 9 and 9 to 12.
   - Right answer: Domino's bar shows D. README.md says that on a phone any bar of three minutes or
     more that has no room for the name shows the initial.
   - What it did: it shows "Domino", 50 pixels wide on a bar of 48. In a ring that's full of
     three-minute horses at that width, seven names overflow. Dumpling's is 60 pixels wide, and runs
     over both its neighbors.

### For the owner to decide

- **A press on the chart just after a failed puzzle swaps the painting that the blame speaks of.** In
  Two pots, paint Domino Hearts, and click the chart within two seconds, while As painted is still
  selected. It goes to With hindsight and stays there. Domino is then in Dapple, under "Leopard would
  have kept it, but not Hearts".
- **The question about leaving can outlast the game.** In Meet them all, send 8 to 15 and press
  Puzzles at once. The puzzle is solved behind a dialog that still says it "won't be kept or win a
  star". The star is kept.
- **A reload doesn't ask while the first horse is unpainted,** though README.md's opening says that
  the browser asks before a game in progress is lost. Only that one stay is lost.

### What held

- **Hindsight:** 40 random two-player parades of 2 to 40 horses, some with a full ring or all seven
  patterns, a game against each ringmaster, and a watched one. A separate search agreed with the
  page on the fewest patterns, the fewest changes and the number of outlines. No coats clashed.
- **Puzzles:** four attempts at each of the twelve, mixing suggested and random moves. A separate
  solver agreed with every suggestion, "No move wins now", verdict, blamed horse and better move.
- **Doing it twice:** double clicks and taps on every puzzle in the list, End parade, Try again, Next
  puzzle, pots and rows. None made a second move or spoiled a gold star. A double tap on three of the
  puzzles leaves a sketch of one minute, which isn't sent.
- **Saved prizes:** a reload, a restart, unreadable saved ribbons, and full storage, which the page
  reports. The number pad and shifted digits paint as they should.

I tried no real phone, and no other browser.
