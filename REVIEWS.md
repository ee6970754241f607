# Reviews

## 2027-01-09, after "Tell me what a cough is worth"

**No bug found.** Everything below was tried on the built site, in Chromium with real frames.

- 82 random snacks and lunches, about 2,700 steps, played from two tabs with questions, moves, Undo, Redo, hints and reloads. The line about a cough, the marks, the count, the hints, their reasons and the stars all matched a model that lists every nesting.
- 143 counts at suppers and banquets matched a separate count, and the solver's notes settled each of those 12 dinners.
- The ticket's case 6, and scrolling to a cited note and back, at eight window sizes from 320 by 568 up.
- Double clicks and double taps on the cough, Hint, its warning, its button, Put and Ask, at nine sizes. Enter held down, and keys typed behind a dialog. None cost an extra question or hint, or the one try.
- A tab that was frozen, or left and reached by Back, while another took a hint. Back under each warning, during the coughing and during a drag. Another tab's cough during a drag. Odd links.
- 87 drags by mouse and finger at a banquet, a chain of twelve on a small phone, and all 66 notes. The last answer took about 0.25 seconds.

### For the owner to decide

1. **With storage full, a reload forgets a paid hint.** At lunch-1, ask DB, BF, EA and AC, and draw all but C. Fill the browser's storage, take a hint, reload, and put C in the swallower. The line says "Coughing now earns 3 stars." The page did warn "Your changes couldn't be saved on this device." This isn't among the limits that were accepted.
2. **A damaged save loses every game and every best.** With the last three characters of the save cut off, a finished lunch-1 started afresh, and the lunch's best fell from 2 stars to none. No message showed. The damaged text is kept under another key, but the page offers no way back to it. I found no way for play to damage it.
3. **Looking at an old dinner can get a newer one forgotten.** With snack-1 to snack-40 played in that order, open snack-1, and then ask a question at snack-41. It's snack-2 that's forgotten. The 40 are the played dinners that were opened last, and README.md now says so.
4. **The line offers stars for a gamble that can never win.** At lunch-1, put all six in the swallower. It says "Coughing now earns 2 stars if you're right, or none.", but no dinner is dealt unless a third of the victims have eaten. README.md names this gap, and How to play doesn't.
5. **Two tabs that save at the same instant can lose a question.** When a script asked in both at once, both tabs ended with just one of the two notes. I didn't see it with the presses 5 ms or more apart, so a person is unlikely to.
