# Who Swallowed Whom

A deduction game in a web page. One black swallower has eaten the whole neighborhood, and many of its victims had already eaten others. Work out who is inside whom, from as few questions as you can.

1. **Ask.** Pick two fish, and the ship's naturalist names the innermost fish that is or contains both. Her notebook keeps the answers, and counts the nestings that still fit them.
2. **Draw.** Drag fish into bellies, or pick two and press a button. Each note shows whether your drawing agrees with it.
3. **Cough.** You get one try. Everyone comes back up unharmed, and your questions are compared with a solver's.

Dinners have 4, 6, 9 or 12 victims. Each has its own link, and the browser remembers your last 40. It works with a mouse, a finger or the keys, which "How to play" lists.

    stet run --watch    # serves it at http://127.0.0.1:8080
    stet test           # runs the tests, many of them in Chromium
    stet prove          # proves the claims
    stet release        # writes the site to site/dist

It's written in Stet, and needs Node 22.15 or later to build. Stet's pages are experimental, and this one has only been tried in Chromium.

## How a drawing is checked

A fish drawn in a belly is directly inside that belly's owner. To *finish* a drawing is to put each fish in open water, with all that it holds, inside some fish, and move nothing else.

A note gets a tick if it's true of the drawing already, and a cross if no way of finishing the drawing makes it true. Any other note is "Not drawn yet". That goes for both lists of notes after the round, too.

When the naturalist remarks on a drawing, she counts the crosses if there are any. If there are none, but no way of finishing fits all the notes at once, she says "Taken together, your notes rule out that drawing", and that a fish already placed will have to move. She says "Nothing there contradicts your notes" only when some way of finishing fits them all.

The marks and these remarks depend only on the notes and the drawing, so moving fish tells you nothing more about the hidden dinner.

## What the brief left open

- A question that's repeated, or that names the swallower, is answered for free. One that your notes merely imply still counts.
- A right drawing gets one star. It gets three if you asked no more questions than the solver, and two if you asked up to half as many again.
- You may gamble while several nestings still fit, after a warning. The solver never does.
- A dinner is dealt at random from the nestings in which at least a third of the victims have eaten. The count and the solver don't use that fact, and consider every nesting.
- The solver's score is shown from the start. It picks the question that best splits a sample of the nestings that still fit, so it's good but can be beaten.
- Dinners are dealt in the browser, so nothing stops a player who's determined to cheat.

## The rules that it keeps

These are **proved**, for the code in site/src/rules. The claims are about calls that return.

- In a dealt dinner, every fish but the swallower sits directly inside exactly one other. In a dinner or a drawing, no fish is ever inside itself, however indirectly.
- The order of neighbors never matters. A nesting records only each fish's host, and a drawing is judged right exactly when every host matches.
- The naturalist's answer is always the innermost fish that is or contains both.
- Questions are enough: two nestings that give all the same answers are the same nesting.
- A move changes one fish's host and no other's. A victim can go in any fish but itself and those that it holds.
- A note is ticked exactly when it's true of the drawing, and crossed exactly when no way of finishing the drawing makes it true. The mark depends only on the note and the drawing.
- A round's notebook has only true answers, and no question twice. Once a round is over it takes no more questions or moves, and only then does it give out the truth.
- The solver gets true answers from the same naturalist. What it asks, and when it stops, depend only on the number of fish and its earlier answers.
- There's a fish to cough up for as long as any is inside another, and the one that coughs is always free itself.
- Only a right drawing gets stars, three mean that you matched or beat the solver, and fewer questions never get fewer stars.

That a third of the victims have eaten is checked on every deal, which is made again until it's so.

That a drawing can be finished to fit all the notes is checked each time that the naturalist approves an unfinished one, by finding a finished drawing that does.

These are **only tested**.

- The count of nestings that fit, and so the naturalist's "That settles it". It's compared with trying every nesting of six fish, and with Cayley's formula at every size.
- That she never says "Taken together" of a drawing that can be finished to fit. That's compared with trying every way of finishing random drawings of six and seven fish, and tried on ten banquets as they're rightly drawn. The page's marks and remarks are compared with a model that sees only the notes and the drawing.
- That the solver finishes, with only the true nesting left and no question wasted. That's tried on every nesting of five fish, and on three dinners of each size.
- That the deal is even, which is measured on snacks.
- That the picture shows each fish in just the bellies that hold it, and that a drop lands where it says.
- Saving, links, and everything else that the page shows and does. Page tests play it by mouse, finger and keys, and read back the notes, the figures, the bellies and the chart.

## The code

| In site/src | |
|-|-|
| rules/ | Nestings, clues, a round, the count, the solver and the score, with no page in them |
| picture/ | The fish, the shape of a belly, and where each goes in the tank |
| state/ | The page's vars, and what changes them |
| views/ | The tank, the naturalist, the notebook and the results |

It uses Stet's look, icons, dialogs, toasts, tabs, tooltips, shortcuts, undo and extra/sortable's dragging. Three parts that might have fit were left:

- extra/tree_view draws a tree as indented rows. The game is about bellies within bellies, and a drawing may be in several loose pieces.
- extra/zoomable pans by dragging, which here moves fish. The tank scales itself to fit instead.
- extra/data_table isn't needed, since the notes are a short list in the order that they were asked.
