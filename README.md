# Who Swallowed Whom

This is a deduction game in a web page. One black swallower has eaten the whole neighborhood, and many of its victims had already eaten others. You work out who is inside whom, from as few questions as you can, and are then compared with a solver.

## Running it

It's written in Stet, and needs Node 22.15 or later to build.

    stet run --watch       # serves it at http://127.0.0.1:8080
    stet test --scripts    # runs the tests, many of them in Chromium
    stet prove             # proves the claims
    stet release           # writes the site to site/dist

## Playing a dinner

You can play with a mouse, a finger or the keys, which "How to play" lists. Small letters and capitals work alike. To try it, open http://127.0.0.1:8080/?dinner=lunch-1 in a browser that hasn't played that dinner.

1. **Ask.** Pick two fish, and the ship's naturalist names the innermost fish that is or contains both. A fish's initial picks it, and Q asks. Her notebook keeps the answers, and counts the nestings that still fit them, which at first is 16,807.

   | Type | Her note | Nestings that fit |
   |-|-|-|
   | D B Q | B holds D | 4,553 |
   | B F Q | B & F meet in E | 103 |
   | E A Q | A holds E | 11 |
   | A C Q | A & C meet in S | 1 |

2. **Draw.** Drag fish into bellies, or pick two and press a button. P puts the first in the second, so type D B P, B E P, F E P, E A P, A S P and C S P. The notebook now says "Coughing now earns 3 stars."
3. **Cough.** Press "Make the swallower cough", and everyone comes back up unharmed. You asked 4 questions and the solver asked 8, so the results say "You beat the solver!"

## The rules

### Dinners and questions

A snack has 4 victims, a lunch 6, a supper 9 and a banquet 12. Every fish but the swallower sits directly inside exactly one other, which is its *host*. A *nesting* gives each fish's host and nothing else, so the order of neighbors never matters. No fish is ever inside itself, however indirectly.

A dinner is dealt at random from the nestings in which at least a third of the victims have eaten. Each dinner has its own link, which always deals the same one. After a round, "Challenge a friend" copies that link. For five seconds, a line just above the button says so, or that the browser refused, and it covers no button.

A question that's repeated, or that names the swallower, is answered for free. Any other is paid for, and gets a note. If your notes implied its answer she says so, and otherwise she says "That settles it" when one nesting is left.

The solver's score shows from the start, as your target. The solver picks the question that best splits a sample of the nestings that still fit, and asks until it's sure, so it's good but can be beaten.

### Drawings

A fish that's drawn in a belly is directly inside that belly's owner. A move changes one fish's host, and a victim can go in any fish but itself and those that it holds. To *finish* a drawing is to put each fish in open water, with all that it holds, inside some fish, and move nothing else.

A note gets a tick if it's true of the drawing already, and a cross if no way of finishing the drawing makes it true. Any other note is "Not drawn yet". That goes for both lists of notes after the round, too.

When the naturalist remarks on a drawing, she counts the crosses if there are any. If there are none, but no way of finishing fits all the notes at once, she says "Taken together, your notes rule out that drawing", and that a fish already placed will have to move. She says "Nothing there contradicts your notes" only when some way of finishing fits them all. After any answer, paid or free, she adds her objection if she has one, and otherwise says nothing of the drawing.

### Hints

Until the round is over, the Hint button or T gets the first of these that applies. Fish are taken and listed alphabetically.

| When | She says | Its button |
|-|-|-|
| 1. A placed fish is in a belly where no nesting that fits the notes has it. | "The Dragonfish can't be directly inside the Anglerfish." | It takes the fish out. |
| 2. The notes rule out the drawing some other way. | "The Dragonfish and the Fangtooth can't both be where they are." | It takes the first one out. |
| 3. A fish in open water is in the same belly in every nesting that fits. | "Your notes put the Coffinfish directly inside the Swallower." | It puts the fish there. |
| 4. Several nestings fit. | "Ask about the Anglerfish and the Coffinfish." | It asks that. |
| 5. None of those applies. | "You need no hint. Make the swallower cough!" | There is none. |

Hint 2 names no fish that could be spared, and if several sets of fish would do, it may name any of them. Hint 4 is what the solver would ask next, if the notes were its own. For hints 1 and 2 she gives her reason, as in "See notes 2 and 3". Those notes are enough to rule out the places, and wouldn't be with any one left out.

Every fish that she names is ringed in the tank, and the notes that she cites are highlighted. Each time she cites them, the list scrolls to the first, but the page never scrolls. The next note brings the list back to its end. In a narrow window the list is shown whole, so nothing moves.

A hint lets go of any picked fish, but moves nothing and asks nothing. It stays until you pick, move or ask, or another tab moves or asks. Its button makes an ordinary move, or asks an ordinary paid question. Even at a banquet, it comes within two seconds.

Hint 5 is free, and so is one that you've paid for already in this round, about the same fish and bellies, whichever notes she cites. Every other is paid for, and you're warned before a round's first.

### The cough and the stars

You get one try, and the drawing is right if every fish has its true host. You're warned first, unless your drawing is the only nesting that fits your notes. If any fish is in open water, the warning is about that, even when a note is crossed. A *gamble* is a cough on a drawing that fits the notes while another nesting fits them too.

| The drawing | Stars |
|-|-|
| It's right, it was no gamble, you paid for no hint, and you asked no more than the solver. | 3 |
| Otherwise it's right, and your questions and paid hints together are up to half as many again as the solver asked, rounded down. | 2 |
| Otherwise it's right. | 1 |
| It's wrong. | 0 |

So against the solver's 7, 10 questions get two stars and 11 get one. Only a round with three stars beats or ties the solver, and a right gamble is headed "A lucky guess". "You've asked" and the chart count only questions.

The stars are yours even if you leave during the coughing, and a meal's best never falls. A finished round is scored afresh whenever it's opened, so a gamble that was saved with three stars shows two, and its meal keeps the three.

### What a cough is worth

Until the round is over, a line just above "Make the swallower cough" says what coughing now would earn. Reading it is free, and changes nothing.

| When | Its first sentence |
|-|-|
| The drawing is unfinished, or contradicts a note. | "Coughing now earns no stars." |
| It's the only nesting that fits the notes. | "Coughing now earns 3 stars.", or 2 or 1. |
| It's a gamble. | "Coughing now earns 2 stars if you're right, or none.", or 1 star. |

A gamble gets both outcomes, since to name the real one would tell you for free whether your drawing is right.

While several nestings fit the notes, a second sentence says how much room is left. It gives a limit, and doesn't promise that so few questions can settle the dinner.

| When | Its second sentence |
|-|-|
| You've paid for no hint, and asked fewer questions than the solver. | "3 stars allow 5 more questions." |
| Otherwise you're within the limit for two stars. | "2 stars allow 3 more questions or hints.", and at the limit, "no more questions or hints". |
| You're past that limit. | There is none. |

### Saved games and tabs

A dinner has been *played* once it has a note, a paid hint, a fish in a belly or a cough. Of the dinners that you've played, the browser remembers the 40 that you opened last. An older one is forgotten, finished or not, and starts afresh, with a new try and no hints.

Tabs on the same dinner share one round. Questions, paid hints and moves count in all of them, and every tab keeps up, its line about a cough included. One that was asleep catches up as soon as it's shown again. The first cough is the one try, and is judged by the drawing that its tab showed.

New dinner asks first only if the round has notes and isn't over. The dinner that you leave keeps its notes and hints. A dinner is *waiting* if it's remembered, has been played, isn't over, and you haven't left it by New dinner since you last opened or played it, in any tab. So its link, or Back, makes it wait again.

A visit with no link opens the dinner that you opened or played last, waiting or not. A meal's button does the first of these that applies.

| When | The button |
|-|-|
| The dinner in front of you is of that meal, and is waiting. | It does nothing. |
| A dinner of that meal is waiting. | It leads to the one that you opened or played last. |
| You're at that meal. | It does nothing. |
| That meal's latest dinner isn't over. | It leads to that. |
| None of those applies. | It deals a new one. |

### Touch and small screens

One finger that slides from a fish is always a drag, even if you meant to scroll, and Undo takes a stray move back. To scroll, start on water, or anywhere outside the tank. A pinch on empty water zooms the page.

On a small screen, or with large text, things wrap and the page grows taller. The notebook goes under the tank in a window of up to 1000 pixels, or with a larger font, in one that's wider in proportion. On a small phone, a hint's words and its button are on the first screen. A long hint covers the foot of the tank there, until you scroll.

### What must always hold

These hold within the limits that follow.

1. Until the cough, you learn nothing of the hidden dinner but the answers and the solver's score. The marks, her remarks on a drawing and her hints depend only on the notes and the drawing. The line about a cough depends only on those, the number of paid hints and the solver's score.
2. Nothing that you're told is false. Every answer is true, the count is exact, a hint is true of every nesting that fits the notes, and the line about a cough comes true.
3. Following her hints, from any notes and drawing, ends at the right drawing.
4. While a dinner is remembered, no question or paid hint is forgotten, by Undo, a reload or another tab, and a round that's over never changes.
5. Only looking at another dinner never costs you the way back to a waiting one.
6. Once two fingers are down together, wherever they land, that touch moves and picks no fish, and a fish that was being dragged goes back. The touch lasts until every finger has lifted.
7. Every button, note and mark shows whole with no sideways scrolling, and every button can be pressed, by mouse or by touch, before and after the cough. That holds from 320 pixels wide with the browser's font at 16 to 20 pixels, and from 390 wide with up to 24.

## Limits

- There's no server, so nothing stops a player who's determined to cheat. They could give up in a private window, or work out the deal from the number in the address.
- The count, the solver and the line about a cough consider every nesting, even those that are never dealt. So a drawing can be a gamble though no other that fits is ever dealt, and the line offers stars for a gamble that can't win, such as putting every victim directly in the swallower. "How to play" doesn't mention this.
- The solver's score may hint at the dinner, though that can't buy three stars.
- If the browser's storage is full, the page warns you, and a reload forgets what wasn't saved. That may be a paid hint, whose round can then get three stars.
- If the storage is cleared or damaged, every game and every best is lost, with no message. Damaged text is kept under another key, but the page offers no way back to it.
- If two tabs save at the very same instant, one's change can be lost.
- Looking at an old dinner makes it the latest of the 40, so one that you've played since can be forgotten before it.
- A tab that's still running an older page drops the paid hints, or which dinners were left, when it saves. A game that was saved by such a page counts as never left.
- What's said to fit a small phone's first screen is promised only with the font at 16 pixels. In a window that's under 19 times as high as the font, a hint stays below the tank.
- Stet's own notices, such as the warning that storage is full, float over the foot of the window until they're dismissed.
- With forced colors and a light theme, the names of fish in open water are hard to read, and cited notes aren't highlighted.
- Stet's pages are experimental, and this one has only been tried in Chromium.

## What is proved, and what is only tested

### Proved

The proofs are about the code in site/src/rules, at every size of dinner. They don't rule out a panic.

- **Nestings and answers.** Every dealt dinner is a whole nesting, and moves keep to their rules. Her answer is always the innermost fish that is or contains both. Questions are enough, since two nestings that give all the same answers are the same. The coughing goes on until every fish is out, and only a fish that's out already coughs.
- **The count and her remarks.** The count is exact. She says that an answer was implied or settles it, marks a note and objects to a drawing exactly when the rules say. So she never objects while each placed fish is in its true belly.
- **Hints.** A hint comes from the round's notes and drawing alone, and is true of every nesting that fits. Its kind, its fish, its reason and its price are as the rules say, and taking it changes no note and moves no fish. The notes never imply the answer to a question that she suggests. Following her hints comes to an end, at the right drawing.
- **The solver.** It gets true answers from the same naturalist. What it asks, and when it stops, depend only on the number of fish and its earlier answers. Each answer rules out a nesting that the earlier ones allowed. It never goes on forever, and when it stops, only the true nesting fits.
- **The cough.** The warning, the stars and the results' heading are as the rules say, and the score comes from the round's own notes, paid hints and drawing. So nobody loses unwarned, a right drawing is never said to be wrong, and neither a gamble nor a round with a paid hint matches the solver.
- **What a cough is worth.** The line follows its two tables, and is worked out without the hidden dinner. The stars that it names are the stars that the cough gets. If you play on to a right drawing that's no gamble, you get at least the stars that it named room for if you kept within that room, and fewer if you didn't. The room for three stars allows no paid hint.
- **The secret and the one try.** A round's notebook has only true answers, and no question twice. No note or paid hint is taken back, and nothing changes a round that's over. Until then, a round doesn't give out the truth or say which fish are misplaced, and the solver's notes are kept back. Each answer either goes in the notebook or follows from it.
- **Saving.** Saving a dinner that's still remembered never changes its round if that's over. Otherwise it keeps the saved questions and paid hints, adds the tab's own, and makes none up. Until the cough, it moves no fish but the one that you've just moved. A round's stars are saved with its end, and a best changes in no other way. It never falls, and a round with a paid hint never raises it to three.
- **Opening a saved round.** It has the saved drawing, just the saved hints, and a note for each saved question about two victims and no other.
- **Getting back to a dinner.** A meal's button leads where its table says. Saving a dinner makes it the latest, and no longer left unless it's over. The other played ones stay as they were, except that a 41st pushes one out. So a look at a dinner that's unplayed, or is among the 40, stops no other from waiting. Leaving a dinner stops it from waiting, and changes nothing else.

### Checked by the compiler

The claims in site/src/app.stet cover every view, handler and task, including any that's added later, so the page learns of the hidden dinner only through a `Round` and a `Rival`.

- None can deal a dinner for itself, or question or finish a copy of the round, and only the cough button ends a round.
- Only the action behind the Hint button and its key works out a hint, and it charges for that.
- Only the game writes to the diary, which holds the saved games. The one other write marks a dinner as left, and only the action behind New dinner and "Another lunch" makes it.
- The code that saves is held to the same, but for `Sitting.stars`. That gives out only a round's stars, and is proved to return nothing until the round is over.

test/peeking.sh tries edits that would give away the dinner or a hint, and expects each to be refused. The claims don't cover a method that's added to `Round` or `Rival`, the two private functions in state/game.stet that make them, or saving code that makes up a cough to learn its stars.

### Checked as it runs

That a third of the victims have eaten is checked on every deal, which is made again until it's so.

### Only tested

- **The page.** That it gives the rules the right values, and shows and does what they say, is only tested. Page tests play it by mouse, finger and keys, and read back the notes, the figures, the bellies, the hints, the line about a cough and the chart. Its marks and remarks are compared with a model that sees only the notes and the drawing.
- **The page's secrecy.** At each size, two dinners with the same answers and the same solver's score are played alike, so that one is drawn rightly and one wrongly. Their text and their fish have to match after each step, and their titles, labels and tooltips once they're drawn.
- **The steps around saving.** Tests see that a tab saves its own questions, drawing and cough whenever it opens or plays a dinner, marks one that it leaves, and keeps up with other tabs. They also see that the dinner that's pushed out is the one opened longest ago, and that a link or a saved round gets the same hidden dinner each time. Two tabs open, play, finish and leave dinners at random, and each press of a meal's button is compared with a plain model.
- **Panics.** Counting, hinting and solving would panic on an overflow. The largest count at each size is compared with Cayley's formula, and the solver plays generated dinners of every size.
- **How good the solver is.** Its scores on 32 dinners are fixed. Above a snack it has to beat, over twelve dinners, a player who merely wastes no question.
- **The deal.** That it's even is measured on snacks.
- **The picture.** Tests see that it shows each fish in just the bellies that hold it, and that a drop lands where it says.
- **Layout and touch.** test/fitting.mjs looks at each kind of scene on 28 screens, with fonts of 16, 20 and 24 pixels. Up to three fingers land, slide and lift at random, all over the page. Touch is emulated, and the typefaces are the testing machine's.
- **What needs a real browser.** The other scripts in test/ try a pinch, scrolling to a cited note, Back to a cached page and a browser that refuses to copy. test/hint_speed.mjs times each kind of hint at a banquet, with up to all 66 notes, and the slowest takes about 0.15 seconds on a desktop machine.

## The code

| In site/ | What it has |
|-|-|
| src/rules/ | These are the rules, with no page in them. diary.stet and its parts in diary/ are the saved games, and reasons/ has the longer proofs, none of which runs. |
| src/picture/ | This draws the fish and their bellies, and finds each one's place in the tank. |
| src/state/ | These are the page's vars. Only game.stet can change the round, and it saves each change. Picking, moving, hints and keeping up with other tabs each have a file beside it. |
| src/views/ | These are the tank, the naturalist, the notebook and the results. |
| src/*.tests | These are the page tests, which share the steps in playing.tests. |
| style.css | This has the page's frame, and every size at which the layout changes. |

It uses Stet's look, icons, dialogs, tabs, tooltips, shortcuts, undo and extra/sortable's dragging. Four parts that might have fit were left:

- widgets/toasts floats a message over the page, where it covers whichever buttons are scrolled under it.
- extra/tree_view draws a tree as indented rows. The game is about bellies within bellies, and a drawing may be in several loose pieces.
- extra/zoomable pans by dragging, which here moves fish. The tank scales itself to fit instead.
- extra/data_table isn't needed, since the notes are a short list in the order that they were asked.
