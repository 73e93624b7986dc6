# Reviews

The ticket "A lost ribbon, and four faults in the chart" fixed or settled all that the two reviews of
2027-01-08 found.

## 2027-01-08, of d284e76

I played the built page in headless Chromium, by mouse, keys and emulated touch, from 320 to 1280
pixels wide. Three bugs turned up, and none is in the rules of play, hindsight or the puzzles.

### Bugs, worst first

1. **A ribbon that has been awarded is lost if the browser is killed soon afterward.**
   - Input: in a new profile, solve Meet them all with 8 to 15. Then play against Bertie, taking the
     topmost pot that fits, until the page says "Gold ribbon!". Wait 30 seconds, kill the browser
     (SIGKILL), and open the page again in the same profile.
   - Right answer: Bertie shows the gold ribbon. README.md says that your best ribbon is kept in the
     browser, as it does of stars, and names no exception.
   - What it did: the star was there and the ribbon was gone, with no notice. The same happened
     after 1 and 8 seconds. With no puzzle first, it was lost after 1 second and kept after 8. It
     was kept after 70 seconds, and when the browser was closed normally.
2. **One-minute bars have no label on a tablet or in a smaller desktop window.**
   - Input: in a window of 1024 by 768, open Meet them all and click minute 20, which sends Ember
     from 20 to 21.
   - Right answer: the bar shows E. README.md says that a short bar shows its horse's initial, and
     leaves bars bare only on a phone.
   - What it did: the bar is bare, while the finale says "The win slipped away with Ember". In a full
     game against The Great Trotter, 16 of the 36 bars are bare at each width that I tried from 640
     to 1100, among them Apple, whom the finale names. At 1120, Ember's bar has its E.
3. **On a phone that's held sideways, a name that doesn't fit isn't replaced by its initial.** This
   one is only a blemish.
   - Input: at 667 by 375, against Dot, send 0 to 3, 3 to 6, 6 to 9 and 9 to 12.
   - Right answer: Domino's bar shows D. README.md says that on a phone any bar of three minutes or
     more that has no room for the name shows the initial.
   - What it did: it shows "Domino", 50 pixels wide on a bar of 48. In a ring that's full of
     three-minute horses at that width, seven names overflow. Dumpling's is 60 pixels wide, and runs
     over both its neighbors.

### For the owner to decide

- **A press on the chart just after a failed puzzle swaps the painting that the blame speaks of.** In
  Two pots, paint Domino Hearts, and click the chart within two seconds, while As painted is still
  selected. It goes to With hindsight and stays there. Domino is then in Dapple, under "Leopard would
  have kept it, but not Hearts".
- **The question about leaving can outlast the game.** In Meet them all, send 8 to 15 and press
  Puzzles at once. The puzzle is solved behind a dialog that still says it "won't be kept or win a
  star". The star is kept.
- **A reload doesn't ask while the first horse is unpainted,** though README.md's opening says that
  the browser asks before a game in progress is lost. Only that one stay is lost.

### What held

- **Hindsight:** 40 random two-player parades of 2 to 40 horses, some with a full ring or all seven
  patterns, a game against each ringmaster, and a watched one. A separate search agreed with the
  page on the fewest patterns, the fewest changes and the number of outlines. No coats clashed.
- **Puzzles:** four attempts at each of the twelve, mixing suggested and random moves. A separate
  solver agreed with every suggestion, "No move wins now", verdict, blamed horse and better move.
- **Doing it twice:** double clicks and taps on every puzzle in the list, End parade, Try again, Next
  puzzle, pots and rows. None made a second move or spoiled a gold star. A double tap on three of the
  puzzles leaves a sketch of one minute, which isn't sent.
- **Saved prizes:** a reload, a restart, unreadable saved ribbons, and full storage, which the page
  reports. The number pad and shifted digits paint as they should.

I tried no real phone, and no other browser.

## 2027-01-08, a second look, of 7a6f28c

The code is the same as in the review above, whose findings I didn't try again. I played the built
page in headless Chromium, and looked at what can really be seen in the finale, the slider, dialogs,
several tabs, high contrast and a slow processor. One bug turned up, and it's in the drawing.

### The bug

1. **A changed horse's outline is hidden when another horse is repainted into its old place.** The
   chart then shows fewer changes than the finale counts.
   - Input: with two players, paint 0 to 20 Stars, 2 to 5 Dapple, 7 to 10 Leopard, 12 to 15 Leopard,
     16 to 19 Leopard, 22 to 26 Dapple and 28 to 32 Dapple. End the parade, and wait.
   - Right answer: two outlines, Apple's in the Stars row and Biscuit's in the Dapple row. README.md
     says that a horse whose coat changes "leaves an outline in its old row". The ticket asked for
     that so that a painter can tell which horses mattered.
   - What it did: it says "2 coats had to change", and only Apple's outline can be seen. Apple's bar
     covers all of Biscuit's, so Biscuit looks just like the three Leopards that kept their coats.
   - It's common. Against The Great Trotter, take the topmost pot that fits each time: the finale says
     "24 coats had to change", and shows 8 outlines. I played 21 games as the painter. Coats changed in
     17, and in 14 of those an outline was wholly covered. The covered ones are in the document, so
     counting elements doesn't show this.

### For the owner to decide

- **A scroll that begins on the slider changes the sketch.** On a phone of 390 by 660, open Meet them
  all and sketch 8 to 15, which wins. Put a finger on the Leaves rail under minute 12, and swipe
  straight up. The page scrolls, and the sketch is now 8 to 12. The prompt shows that, but a player who
  goes on to press Send in fails the puzzle. The same swipe on the chart leaves the sketch alone.
- **A click while the page is painting sends no horse, and the next click drops it.** Against Dot,
  click minutes 0, 2, 4 and 6, half a second apart, for the help's "four short horses". Only 0 to 1
  and 4 to 5 are sent. The second is gone without a word, and the fourth is left as a sketch. At 0.7
  seconds apart, all four are sent.
- **With forced colors, as in Windows' high contrast, the chart doesn't show where the ring is full.**
  In Meet them all, drag from 4 to 15. The page says "Keep out of the red", but nothing is red, and
  the "In the ring" row is empty. The marks on the horses that a stay meets, and on the one that's
  blamed, are gone too. The words still give the minute and name the blamed horse.

### What held

- **Random play:** about 12,000 drags, presses and keys, by mouse and by touch, over about 500
  finished games and puzzles. They included second fingers, canceled touches, and keys and resizes in
  the middle of a drag. Nothing panicked, no coats clashed, the ring never held four, and no painted
  horse changed during play.
- **Stars in several tabs:** two won at nearly the same moment were both kept, and showed in a third
  tab. A tab that came back by Back lost none that was won meanwhile. A later silver left a gold
  alone. With storage refused, the page plays on and says that it couldn't save.
- **Dialogs:** the keys for pots do nothing behind either dialog, and nor does a press on the chart.
  Enter held on New game doesn't leave the parade. Ctrl, Alt or Meta with a digit paints nothing.
- **A processor slowed six times:** following Suggest solved all twelve puzzles, and the page never
  stalled for as long as 0.2 seconds. The help's recipe for all seven works against Dot, in 36 horses.

I tried no real phone, no screen reader and no other browser. Touch and forced colors were emulated.
