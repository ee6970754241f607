# Reviews

## 2027-01-09, after "Tell me what a cough is worth"

**No bug found.** Everything below was tried on the built site, in Chromium with real frames.

- 82 random snacks and lunches, about 2,700 steps, played from two tabs with questions, moves, Undo, Redo, hints and reloads. The line about a cough, the marks, the count, the hints, their reasons and the stars all matched a model that lists every nesting.
- 143 counts at suppers and banquets matched a separate count, and the solver's notes settled each of those 12 dinners.
- The ticket's case 6, and scrolling to a cited note and back, at eight window sizes from 320 by 568 up.
- Double clicks and double taps on the cough, Hint, its warning, its button, Put and Ask, at nine sizes. Enter held down, and keys typed behind a dialog. None cost an extra question or hint, or the one try.
- A tab that was frozen, or left and reached by Back, while another took a hint. Back under each warning, during the coughing and during a drag. Another tab's cough during a drag. Odd links.
- 87 drags by mouse and finger at a banquet, a chain of twelve on a small phone, and all 66 notes. The last answer took about 0.25 seconds.

### For the owner to decide

1. **With storage full, a reload forgets a paid hint.** At lunch-1, ask DB, BF, EA and AC, and draw all but C. Fill the browser's storage, take a hint, reload, and put C in the swallower. The line says "Coughing now earns 3 stars." The page did warn "Your changes couldn't be saved on this device." This isn't among the limits that were accepted.
2. **A damaged save loses every game and every best.** With the last three characters of the save cut off, a finished lunch-1 started afresh, and the lunch's best fell from 2 stars to none. No message showed. The damaged text is kept under another key, but the page offers no way back to it. I found no way for play to damage it.
3. **Looking at an old dinner can get a newer one forgotten.** With snack-1 to snack-40 played in that order, open snack-1, and then ask a question at snack-41. It's snack-2 that's forgotten. The 40 are the played dinners that were opened last, and README.md now says so.
4. **The line offers stars for a gamble that can never win.** At lunch-1, put all six in the swallower. It says "Coughing now earns 2 stars if you're right, or none.", but no dinner is dealt unless a third of the victims have eaten. README.md names this gap, and How to play doesn't.
5. **Two tabs that save at the same instant can lose a question.** When a script asked in both at once, both tabs ended with just one of the two notes. I didn't see it with the presses 5 ms or more apart, so a person is unlikely to.

## 2027-01-09, a second look

**One small bug,** on the narrowest phones. I found no wrong answer, wrong score or panic. Everything below was tried on the released site in Chromium, with a touch screen emulated where it says so. The first review's five points still stand.

- 75 random suppers and banquets, with 1,575 hints of all five kinds and 4,950 marks. The hints, their reasons, rings and price, the marks, and each ending's badges, summary and chart all matched a separate count. In 525 pictures, each fish lay in just the bellies that hold it.
- 300 random drawings on five sizes of touch screen, where every fish could be tapped. Two fingers, long presses, turning the phone in a drag, phones on their side, and whether any button is cut off at widths from 320 to 1920.
- Keys during a drag, the other mouse buttons, Tab through the page and its ending, other keyboard layouts, large text and forced colors.
- Storage that the browser blocks, and games saved by a real build from before there were hints, which opened as they were.
- 250 banquets opened in under 0.35 seconds each. The slowest took 1.1 with the processor slowed six times.

### Bugs

1. **On a phone that's 320 wide, "Watch again" can't be seen or tapped.**
   - *Input:* a touch screen of 320 by 568, with the usual text size. It has to be touch, so that `(pointer: coarse)` matches, since a narrow window with a mouse still shows part of the button. Open lunch-1, tap "Make the swallower cough", "Give up" and "Skip", and scroll to the row under the naturalist.
   - *Right:* the row has "Watch again" before "Set free", as it does at 375. The tickets name this size of phone, and README.md says that the game works with a finger.
   - *Seen:* the row has only "Set free", "The truth" and "Your drawing". The button lies from x = −42 to 2, outside a frame that starts at 6. No pixel of it takes a tap, and scrolling doesn't bring it in, so the coughing can't be watched again. At 344 wide, 20 of its 44 pixels show, and at 360, 36. At 320, after a banquet, "Another banquet" also runs 9 pixels off the paper and 3 off the screen, though it can be tapped.

### For the owner to decide

1. **A look at another lunch leaves no way back to a half-played one, with no warning.** Finish lunch-1, press "Another lunch", and ask three questions. Go Back to see the old results, and then press Snack and Lunch. A new lunch is dealt. The half-played one is still saved, but no button, Back or Forward leads to it, and its link has a random number. Just opening a friend's lunch in another tab also makes Lunch and the next visit lead there. New dinner asks before it leaves notes behind, and these don't.
2. **Large text cuts things off.** With the browser's font at 20 pixels, on a touch screen that's 390 wide, the mark of a "meet in" note lies off the paper, and "Watch again" is hidden. At 24 pixels, in a window that's 1024 wide, most of the first Put button is cut off, and all of "Watch again".
3. **With forced colors and a light theme, the names of fish in open water are almost white on white.** The notes that a hint cites aren't highlighted either, though she still gives their numbers.
4. **On a phone, a scroll or a pinch that starts on a fish moves that fish.** At banquet-1, at 360 by 640, a swipe up from the Fangtooth put it in the swallower, and a pinch on it put it in the Coffinfish. Undo takes a move back.
5. **"Copied a link to this very dinner." covers the two buttons under the results.** At 1280 by 800 it comes up under the pointer, and takes a click that's meant for "Another lunch". It goes after five seconds, but only once the pointer is off it.
