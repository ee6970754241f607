# Who Swallowed Whom

A deduction game in a web page. One black swallower has eaten the whole neighborhood, and many of its victims had already eaten others. Work out who is inside whom, from as few questions as you can.

1. **Ask.** Pick two fish, and the ship's naturalist names the innermost fish that is or contains both. Her notebook keeps the answers, and counts the nestings that still fit them.
2. **Draw.** Drag fish into bellies, or pick two and press a button. Each note shows whether your drawing agrees with it.
3. **Cough.** You get one try, and a line above the button says beforehand what it's worth. Everyone comes back up unharmed, and your questions are compared with a solver's.

If you're stuck, she gives hints, at a price. Dinners have 4, 6, 9 or 12 victims. Each has its own link, and the browser remembers your games. It works with a mouse, a finger or the keys, which "How to play" lists. Small letters and capitals work alike.

    stet run --watch    # serves it at http://127.0.0.1:8080
    stet test           # runs the tests, many of them in Chromium
    stet prove          # proves the claims
    stet release        # writes the site to site/dist

It's written in Stet, and needs Node 22.15 or later to build. Stet's pages are experimental, and this one has only been tried in Chromium.

## How a drawing is checked

A fish drawn in a belly is directly inside that belly's owner. To *finish* a drawing is to put each fish in open water, with all that it holds, inside some fish, and move nothing else.

A note gets a tick if it's true of the drawing already, and a cross if no way of finishing the drawing makes it true. Any other note is "Not drawn yet". That goes for both lists of notes after the round, too.

When the naturalist remarks on a drawing, she counts the crosses if there are any. If there are none, but no way of finishing fits all the notes at once, she says "Taken together, your notes rule out that drawing", and that a fish already placed will have to move. She says "Nothing there contradicts your notes" only when some way of finishing fits them all.

After any answer, paid or free, she adds the same objection if the notes now rule out the drawing. Otherwise she says nothing of the drawing then.

The marks and these remarks depend only on the notes and the drawing, so they tell you nothing more about the hidden dinner.

## Hints

Until the round is over, the Hint button or T gets the first of these that applies. Fish are taken and listed alphabetically.

| When | She says | Its button |
|-|-|-|
| 1. A placed fish is in a belly where no nesting that fits the notes has it | "The Dragonfish can't be directly inside the Anglerfish." | Takes it out |
| 2. The notes rule out the drawing some other way | "The Dragonfish and the Fangtooth can't both be where they are." She names no fish that could be spared | Takes the first one out |
| 3. A fish in open water is in the same belly in every nesting that fits | "Your notes put the Coffinfish directly inside the Swallower." | Puts it there |
| 4. Several nestings fit | "Ask about the Anglerfish and the Coffinfish." It's what the solver would ask next, if the notes were its own | Asks it |
| 5. Otherwise | "You need no hint. Make the swallower cough!" | |

For 1 and 2 she gives her reason, as in "See notes 2 and 3", and the notebook highlights those notes. Each time she gives it, the list scrolls to the first of them, but the page never scrolls. The next note brings the list back to its end. In a narrow window the list is shown whole, under the tank, so nothing moves. The notes are enough to rule out those places, and wouldn't be with any one left out. Every fish that she names is ringed in the tank, the host too. A hint lets go of any picked fish, but moves nothing and asks nothing. It stays until you pick, move or ask, or another tab moves or asks. Its button makes an ordinary move, or asks an ordinary paid question. At a banquet a hint comes within two seconds, and on a small phone its words and its button are on the first screen. A long one covers the foot of the tank there, until you scroll.

Hint 5 is free, and so is one that you've paid for already in this round, about the same fish and bellies, whichever notes she cites. Every other is paid, and you're warned before a round's first. With a paid hint, a right drawing gets two stars if questions and hints together are up to half as many again as the solver asked, rounded down, and otherwise one. "You've asked" and the chart count only questions.

These must always hold:

- A hint depends only on the notes and the drawing, and is true of every nesting that fits the notes.
- Following her hints, from any notes and drawing, ends at the right drawing.
- A paid hint is never forgotten, by Undo, a reload or another tab, so its round never gets three stars, or beats or ties the solver.

The last rests on the browser's storage, as the one try does. A dinner that's forgotten starts afresh, hints and all, and a tab that's still running the page from before there were hints drops them when it saves. The owner has accepted these limits.

## What a cough is worth

Until the round is over, a line just above "Make the swallower cough" says what coughing now would earn. It keeps up with every question, move and hint, from any tab. A tab that was asleep catches up as soon as it's shown again.

| When | Its first sentence |
|-|-|
| The drawing is unfinished, or contradicts a note | "Coughing now earns no stars." |
| It's the only nesting that fits the notes | "Coughing now earns 3 stars.", or 2 or 1 |
| It's a gamble | "Coughing now earns 2 stars if you're right, or none.", or 1 star |

A gamble gets both outcomes, since to name the real one would tell you for free whether your drawing is right.

While several nestings fit the notes, a second sentence says how much room is left. It gives a limit, and doesn't promise that so few questions can settle the dinner.

| When | Its second sentence |
|-|-|
| No paid hint, and fewer questions than the solver asked | "3 stars allow 5 more questions." |
| Otherwise, up to the limit for two stars | "2 stars allow 3 more questions or hints.", and at the limit "no more questions or hints" |
| Past that limit | None |

These must always hold:

- The line is never false.
- It's free, and changes no note, drawing or score.
- It tells you nothing more about the hidden dinner. It depends only on the notes, the drawing, the number of paid hints and the solver's score.

## Getting back to a dinner

A dinner is *waiting* if it's remembered, has been played, isn't over, and you haven't left it by New dinner since you last opened or played it, in any tab. A meal's button does the first of these that applies.

| When | The button |
|-|-|
| The dinner in front of you is of that meal, and is waiting | Does nothing |
| A dinner of that meal is waiting | Leads to the one that you opened or played last |
| You're at that meal | Does nothing |
| That meal's latest dinner isn't over | Leads to it |
| Otherwise | Deals a new one |

A visit with no link opens the dinner that you opened or played last, waiting or not. One that you left by New dinner keeps its notes and hints, and its link or Back makes it wait again. A game that was saved before dinners could wait counts as never left, and a tab that's still running the page from then forgets which were left when it saves.

This must always hold:

- Only looking at another dinner never costs you the way back to a waiting one.

## Touch

Once two fingers are down together, wherever they land, that touch moves and picks no fish, and a fish that was being dragged goes back. The touch lasts until every finger has lifted. A pinch on empty water zooms the page.

One finger that slides from a fish is always a drag, even if you meant to scroll. To scroll, start on water, or anywhere outside the tank. Undo takes a stray move back.

This must always hold:

- A two-finger touch never changes your drawing.

## Small screens and large text

Every button, note and mark shows whole with no sideways scrolling, by mouse or by touch, before and after the cough. That holds from 320 pixels wide with the browser's font at 16 to 20 pixels, and from 390 wide with up to 24. Things wrap, and the page grows taller. The notebook goes under the tank in a window of up to 1000 pixels, or with a larger font, in one that's wider in proportion.

What's said to fit a small phone's first screen is promised only at 16 pixels. In a window that's under 19 times as high as the font, a hint stays below the tank. Stet's own notices, such as the warning that storage is full, float over the foot of the window until they're dismissed.

With forced colors and a light theme, the names of fish in open water are hard to read, and cited notes aren't highlighted. The owner has accepted that limit, and those given here for storage, the 40 dinners and gambles.

This must always hold:

- Every button can be seen whole and pressed, at those sizes.

## What the brief left open

- A question that's repeated, or that names the swallower, is answered for free. One that your notes merely imply still counts.
- A right drawing gets one star, or two if you asked up to half as many questions again as the solver, rounded down. It gets three if you asked no more than the solver, didn't gamble and paid for no hint. They're yours even if you leave during the coughing.
- A *gamble* is a cough on a drawing that fits the notes while another nesting fits them too, by the count in the notebook. You're warned first. A right one is headed "A lucky guess", earns two stars at most, and never beats or ties the solver, which asks until it's sure.
- A meal's best never falls. A finished round is scored afresh whenever it's opened, so a gamble that once earned three stars shows two, and its meal keeps the three.
- Tabs on the same dinner share one round. Questions asked, hints paid for and moves made in any of them count. The first cough is the one try, and is judged by the drawing that its tab showed.
- "Challenge a friend" copies the link. For five seconds, a line just above the button says so, or that the browser refused. It covers no button.
- New dinner asks first only if the round has notes and isn't over.
- Of the dinners that you've played, the 40 that you opened last are remembered. A dinner has been played once it has a note, a paid hint, a fish in a belly or a cough. An older one is forgotten, finished or not, and starts afresh.
- A dinner is dealt at random from the nestings in which at least a third of the victims have eaten. The count and the solver don't use that fact, and consider every nesting, so a drawing can be a gamble even if no other that fits is ever dealt. Every link keeps its dinner.
- The solver's score shows from the start. It's the target, and whatever it hints at can't buy three stars. The solver picks the question that best splits a sample of the nestings that still fit, so it's good but can be beaten.
- The one try rests on the browser's storage, with no server. Dinners are dealt in the browser too, so nothing stops a player who's determined to cheat, as by giving up in a private window.

## The rules that it keeps

### Proved

These are proved for the code in site/src/rules, at every size of dinner. The proofs don't rule out a panic. That the page gives the rules the right values, and shows and does what they say, is only tested.

**Nestings and notes**

- In a dealt dinner, every fish but the swallower sits directly inside exactly one other. In a dinner or a drawing, no fish is ever inside itself, however indirectly.
- The order of neighbors never matters. A nesting records only each fish's host, and a drawing is judged right exactly when every host matches.
- The naturalist's answer is always the innermost fish that is or contains both.
- Questions are enough: two nestings that give all the same answers are the same nesting.
- A move changes one fish's host and no other's. A victim can go in any fish but itself and those that it holds.
- A note is ticked exactly when it's true of the drawing, and crossed exactly when no way of finishing the drawing makes it true. The mark depends only on the note and the drawing.
- The coughing doesn't stop while any fish is inside another, and only a fish that's already out coughs.

**The count, and what the naturalist makes of it**

- The count is exact. Each nesting that fits the notes is counted once, and no other is.
- After a paid answer, she says that your notes implied it exactly when it's true of every nesting that they allowed. Otherwise she says "That settles it" exactly when one nesting is left.
- She objects to a drawing exactly when no way of finishing it fits all the notes, and says "Taken together" exactly when no single note is crossed as well. So she never objects while each fish that's been placed is in its true belly.
- There's no warning before the cough exactly when your drawing is the only nesting that fits, so nobody loses unwarned. It's called a gamble exactly when the drawing fits and so does another. A right drawing is never said to be wrong.

**Hints**

- A round's hint is worked out from its notes and its drawing alone. It's the first of the five kinds that applies, and it's true of every nesting that fits the notes. Hints 1 and 3 name the first fish that they apply to. If hint 2 could name several sets of fish, it may name any of them.
- In hints 1 and 2, the fish that she names can't all be where you drew them, but with any one left out, the rest could. The notes that she cites rule those places out, and wouldn't with any one left out.
- A question that she suggests is the solver's next, and the notes leave its answer in doubt.
- Doing as she says, from any notes and drawing, comes to an end, and at the right drawing.
- Taking a hint changes no note and moves no fish. It's charged for unless it's hint 5, or the round has paid for the same hint about the same fish and bellies.

**The solver and the score**

- The solver gets true answers from the same naturalist. What it asks, and when it stops, depend only on the number of fish and its earlier answers.
- It never goes on forever, and when it stops, only the true nesting fits its answers. Each answer rules out a nesting that the earlier ones allowed. How few questions it needs is only tested.
- A wrong drawing gets no stars. A right one gets three exactly when it was no gamble, you paid for no hint and you asked no more than the solver. Otherwise it gets two exactly when questions and paid hints together are up to half as many again, rounded down. Against the solver's 7, 10 questions get two stars and 11 get one.
- Three stars, and beating or tying the solver, go only to a right drawing that's the one nesting that fits your notes, in a round with no paid hint. A right drawing is a lucky guess exactly when another nesting fits too.
- The score is worked out from the round's own notes, paid hints and drawing.

**What a cough is worth**

- The stars that are named are the stars that a cough with those notes, hints and drawing gets. For a gamble, it gets them if the drawing is the true one, and otherwise none.
- There's an "if you're right" exactly when the drawing is a gamble, and "no stars" exactly when it's unfinished or contradicts a note.
- Room is given exactly while several nestings fit and the limit for two stars hasn't been passed. It's for three stars exactly when there's no paid hint and you've asked fewer questions than the solver.
- The room is exact. If you play on to a right drawing that's no gamble, you get at least the stars that it named if you kept within it, and fewer if you didn't. The room for three stars allows no paid hint.
- Working out the stars and the room changes nothing, and uses only the notes, the drawing, the number of paid hints and the solver's score.

**One try, and the secret**

- A round's notebook has only true answers, and no question twice. No note or paid hint is ever taken back, and once a round is over, nothing changes it.
- Until it's over, a round doesn't give out the truth or say which fish are misplaced, and the solver's notes are kept back. Each answer either goes in the notebook or follows from it.

**Saved games**

- Saving a dinner that's still remembered never reopens it, drops a question or adds one that wasn't asked, even from a tab that has missed what another did. Until the cough, it moves no fish but the one that you've just moved.
- Saving keeps every hint that's been saved for that dinner, adds the tab's own unless the saved round is over, and adds no other. A round that's saved with a hint never raises a best to three stars.
- A round's stars are saved together with its end. Saving changes a meal's best in no other way, and never lowers it.
- Saving one dinner leaves the other played ones as they were, except that a 41st pushes out one of them. That it's the one opened longest ago is only tested.
- A round that's opened again has the saved drawing, just the saved hints, and a note for each saved question about two victims and no other.
- A meal's button leads where the table under "Getting back to a dinner" says, so it leads to a waiting dinner whenever its meal has one. Saving a dinner makes it the latest, and no longer left unless it's over.
- Looking at a dinner that's unplayed, or is among the 40, stops no other from waiting. Leaving one stops it from waiting, and changes nothing else that's saved.

Three steps around these are only tested: that a tab hands over its own questions, drawing and cough to be saved, that it saves a dinner whenever it's opened or played, and marks it when it's left, and that a round is opened again on the same hidden dinner, and so with the same answers.

All of these also rest on the browser's storage. If it's full, the page warns you, and a reload forgets what wasn't saved, even a paid hint. If it's cleared or damaged, every game and every best is lost. If two tabs save at the very same instant, one's change can be lost.

### Checked by the compiler

The claims in site/src/app.stet cover every view, handler and task, including any that's added later. None can deal a dinner for itself, question or finish a copy of the round, or write to the diary, which holds the saved games, except through the game, and only the cough button ends a round. The one other write marks a dinner as left, and only the action behind New dinner and "Another lunch" makes it. A hint is only ever worked out by the action behind the Hint button and its key, which charges for it. So the page learns of the hidden dinner only through a `Round` and a `Rival`.

The code that saves the diary is held to that too. Its one exception is `Sitting.stars`, which scores a finished round. That gives out only the stars, and is proved to return nothing for a round that isn't over. test/peeking.sh tries edits that would give away the dinner or a hint, and expects each to be refused.

That doesn't cover a method that's added to `Round` or `Rival`, the three private functions in state/game.stet that make them, or saving code that makes up a cough to learn its stars. Nor does it cover the dinner's number in the address, from which a cheat could work out the deal.

### Checked as it runs

That a third of the victims have eaten is checked on every deal, which is made again until it's so.

### Only tested

- That the page passes the rules the right values, and shows what they return. Its marks and remarks, after moves and after answers, are compared with a model that sees only the notes and the drawing, and its counts with known ones.
- That the page itself gives nothing away. Two dinners with the same answers and the same solver's score are played alike, so that one is drawn rightly and one wrongly. Their text, and the fish's places and classes, have to match after each step, and their titles, labels and tooltips once they're drawn. That's tried on a dinner of each size.
- That a hint is warned of, worded, ringed and highlighted as it should be, and fits a small phone. test/hint_speed.mjs times each kind at a banquet, with up to all 66 notes. The slowest took about 0.15 seconds on a desktop machine.
- That the list scrolls to a hint's first cited note, and the page stays put. test/hint_speed.mjs tries the list in real frames too.
- That the line about a cough keeps up with the round, in a second tab and in one that has slept, and covers nothing at 320 by 568 or in wider windows. The two dinners that are played alike have the same line, though one's gamble is right and the other's is wrong.
- That counting, hinting and solving never panic, as they would on an overflow. The largest count at each size is compared with Cayley's formula, and the solver plays generated dinners of every size.
- That the solver is good. Its scores on 32 dinners are fixed. Above a snack it has to beat, over twelve dinners, a player who merely wastes no question.
- That the deal is even, which is measured on snacks.
- That the picture shows each fish in just the bellies that hold it, and that a drop lands where it says.
- That every button, note and mark shows whole, and that neither message about copying a link covers one. test/fitting.mjs looks at each kind of scene on 28 screens, with a mouse and with touch, and fonts of 16, 20 and 24 pixels. Touch is emulated, and the typefaces are the testing machine's.
- That two fingers move and pick nothing. Up to three land, slide and lift at random, all over the page. test/fingers.mjs sees that a pinch still zooms, and lands a finger below the page.
- That the page's meal buttons lead where the rules say. Two tabs open, play, finish and leave dinners at random, and each press is compared with a plain model. test/going_back.mjs tries Back to a page that the browser has cached.
- That the page puts the right round and move in the diary, and that the browser keeps it. So too links, and everything else that the page shows and does. Page tests play it by mouse, finger and keys, and read back the notes, the figures, the bellies and the chart.

## The code

| In site/src | |
|-|-|
| rules/ | Nestings, clues, a round, the count, the naturalist's advice and hints, the solver, the score and what a cough is worth, with no page in them |
| rules/reasons/ | The longer proofs, none of which runs |
| picture/ | The fish, the shape of a belly, and where each goes in the tank |
| state/ | The page's vars, and what changes them |
| views/ | The tank, the naturalist, the notebook and the results |

It uses Stet's look, icons, dialogs, tabs, tooltips, shortcuts, undo and extra/sortable's dragging. Four parts that might have fit were left:

- widgets/toasts floats a message over the page, where it covers whichever buttons are scrolled under it. The message about a copied link has a place of its own instead.
- extra/tree_view draws a tree as indented rows. The game is about bellies within bellies, and a drawing may be in several loose pieces.
- extra/zoomable pans by dragging, which here moves fish. The tank scales itself to fit instead.
- extra/data_table isn't needed, since the notes are a short list in the order that they were asked.
