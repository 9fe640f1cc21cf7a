# Who Can See the Basilisk

This is a game about judging what a mirror shows from the side, which most people get wrong.

A basilisk is shopping for sunglasses, and it's about to take a pair off. You see the shop from above, and have seconds to blindfold everyone who could meet its gaze, directly or in the mirrors. Then the lights dim and the gaze unfolds, bounce by bounce. Whoever you overlooked is a statue until the next pair.

The game is a web page, written in Stet and drawn in HTML and SVG.

## Start it and play a pair

You need Stet, and node 22.15 or later. Run this in the project's folder:

    stet run --watch

1. Open <http://127.0.0.1:8080/?shift=7>, and switch off "Against the clock".
2. Press "Open the shop", and then "I’m ready". You'll see four shoppers, two mirrors and a shelf.
3. Tap shoppers 2 and 3 to blindfold them. Bo is in the direct gaze, and Cleo is one bounce away.
4. Press "Glasses off!", and watch the gaze unfold. The review says "Flawless!", and your score is 300.
5. Tap shopper 1. The review says "Ada is safe. A mirror is in the way."

The tests also need Python 3.10 or later, and Chromium, either on the PATH as `chromium` or named by CHROME_PATH. If you're root, set STET_NO_BROWSER_SANDBOX=1. The first two of these commands are the gate for a change, and take about ten minutes together.

    stet prove --thorough              # proves the claims
    stet test --thorough --scripts     # runs every test
    stet test site/src/play.tests      # runs one file's tests
    stet release                       # writes the site to site/dist

## The rules

### The gaze

The gaze is a wedge of 110 degrees. A mirror's glass reflects it, shelves and the backs of mirrors stop it, and bodies don't. A shopper is **exposed** if it reaches the middle of their head within the **limit** on bounces, whichever way they're facing, and otherwise they're **safe**. A sight line counts however narrowly it clears the furniture. A mirror has no thickness in the rules, so about one line in 1,000 brushes the 3 cm back that's drawn.

No round is dealt if a **tiny shift** of a shopper would change their answer, or if that's too close to call. A tiny shift is one of up to 18 cm, which is the radius of a head. The check cuts each head into smaller parts until each part has one answer, and it may give up where two shadows overlap by a hair. An exposed head has to be wholly in one beam.

### A shift

A **shift** is eight **pairs** of sunglasses, each with its own shop. The limit is one bounce at first, then two, then three. Each pair has a clock, unless you switch that off. Dealing takes nothing off the clock, and the glasses come off when it runs out.

The pile always has enough blindfolds. In a shift, someone is always safe, and no sight line passes through a body.

A shopper who's saved earns 100, a statue costs 100, and a wasted blindfold costs 50. A pair with no mistakes is **flawless**, and earns 100 more, plus 10 for each second that's left. A receipt adds up the shift, and gives you a title that goes by your statues and wasted blindfolds.

The browser keeps your best score against the clock, your practice list, and whether the sound is off. A score counts as soon as its last pair is over. A reload ends the shift that you're in, and "Leave the shop" does so without asking.

### Links

Today's shift is the same for everyone on that date, and a link such as `/?shift=42` repeats any shift. It deals the same shops on a slow device as on a fast one, since the check for tiny shifts gives up by a count of its work and never by the clock.

A link's shift can be read if it's a whole number from 0 to 4294967295, in the digits 0 to 9. It may have zeros in front, or a sign that doesn't change it, as in `007`, `-0` and `%2B42`. For anything else, such as `42.` or nothing at all, the first screen says that you'll get a random shift.

### Taps and keys

Tap a shopper, or press their number, to give them a blindfold or take it back. P pauses.

Enter takes the main step, such as "Glasses off!", whatever you last clicked or tapped. If you've tabbed to a button, which may be a shopper or a mirror's letter, Enter presses that instead. The receipt has no step for Enter.

A double press takes one step, however slow the device. A step, or a tap on a mirror, is ignored if it's made before its screen has been drawn for 0.45 seconds. The second half of a double tap on a step presses nothing at all. It's never too soon to pause, or to carry on by Escape.

### The reveal and the review

Nothing shows who's exposed until the glasses come off. In a reveal that has statues, their lines are bold and on top, and the rest of the gaze is faint. Where the shop is drawn under 600 pixels wide, an outcome is a ring and a small mark in place of a word, and the review has the key.

In the review, tap a shopper to see why they were safe or exposed, or drag across the floor to try any spot. The arrow keys move that spot by 10 cm, or by 1 cm with Shift.

A safe place gets the first of these reasons that applies. The whole line that the gaze would have taken is dashed, with a cross where it goes wrong.

| | The reason | When it applies | Where the cross is |
|-|-|-|-|
| 1 | A shelf is in the way. | With no shelves, the place would be exposed within the limit | Where the line first touches a shelf |
| 2 | A mirror is in the way. | The place is in the wedge, and a mirror is across the direct line to it, with no shelf before it | Where the line first touches a mirror |
| 2 | A shelf and a mirror are both in the way. | The same, but the direct line meets a shelf before any mirror | Where the line first touches a shelf |
| 3 | The gaze would need one more bounce. | A limit that's one higher would expose it | On the last bounce |
| 4 | From this angle, the reflection falls off the end of the mirror. | One mirror, if it were 90 cm longer at each end, would expose it, by a line that has all of its bounces inside the shop | On the first bounce that's past the mirror's end |
| 5 | A mirror is in the way. | Taking one mirror out would expose it within the limit. That mirror may be across any leg, with its glass or its back | Where the line first touches that mirror |

Reason 4 tries just one line for each mirror, which is one with the fewest bounces. If that bounces outside the shop, it goes on to the next mirror, so on rare occasions it misses a line that would have done. If reason 5 has several lines, one with the fewest bounces is drawn. Where no reason applies, the page says only "No sight line gets here within 1 bounce.", with that round's limit, and draws no line.

### Practice

A pair that ends with a statue or a wasted blindfold joins the back of your practice list as the glasses come off, unless it's already there. The list holds 24, and a 25th pushes out the front one. A saved list that can't be read counts as empty. If the browser can't save, a notice says so, and the list lasts until a reload.

"Practice (3)", on the first screen and the receipt, deals a **try** at the front shop, with no clock and no points. The shop is flipped left to right on the first try, top to bottom on the second, both ways on the third, and then round again. Shoppers are numbered from the left as it's shown, and each keeps their name, their face and their answer.

A try counts as soon as the glasses come off, and leaving before that changes nothing. A flawless one with no tracing **clears** the shop off the list, and any other sends it to the back. Tabs share the list. If another tab takes a shop off while you're trying it, a try that doesn't clear it puts it back on.

### Tracing

Until the glasses come off in a try, you can trace the light. Tap a mirror, or press its letter. The letters run from the left, so they don't hint at the gaze's route. The first of these rows that applies says what happens.

| The mirror that you tap | What happens |
|-|-|
| It's the trace's last | That step is taken back. The try still counts as traced |
| The last fan falls on its glass, and the limit allows another bounce | The trace carries on from the lit part |
| The wedge falls on its glass | A new trace starts from the lit part |
| Any other | Nothing changes, and the page says "No light from there reaches this glass." |

A **fan** is the light that would leave the lit part of the glass, out to the walls. It ignores shelves and other mirrors, and marks no shopper. Dashed lines run back from its edges toward the basilisk's image, where a ghost stands if that's inside the shop. Earlier fans stay, fainter, with their lines and ghosts.

A tap on a letter goes to its mirror, and a letter is drawn on top of any shopper that it overlaps. Any other tap within 22 pixels of any glass goes to the nearest mirror, unless it's on a shopper.

### One more bounce

Only the review of a try that clears its shop can have a second button, "One more bounce". It deals an **extra round** in the same shop, flipped as it just was, with the same shoppers and the limit one higher. It isn't offered if the limit is already three, if nobody's answer would change, or if someone would fail the check for tiny shifts at the new limit.

An extra round plays like a try, tracing included, and everything goes by the new limit. It differs in these ways:

- It never changes the practice list, a score or the best score, and leaving or reloading forgets it.
- Its pile is the same size as the try's, unless more shoppers are now exposed than that holds. Then it has one for each of them, which gives their number away.
- Everyone may be exposed, a new sight line may pass through a body, and several beams may cover a head between them.

### Small screens

The smallest windows are 568 × 270 and 320 × 454. In any that's at least one of those, a pair, a try or an extra round shows the whole shop, the limit, any clock, the main button and pause together, and the page can't be scrolled. The pile and the hints scroll in the room that's left, which may be a thin strip.

On a phone that's on its side, the basilisk's portrait is left out under 704 pixels wide. From 640 × 360 up, a review there shows the shop, its headline, the explanation and its buttons together.

One finger reaches whatever else doesn't fit, at any size. In a review, swipe anywhere but on the shop.

## What's proved

These hold of the rules in site/src/rules, for any puzzle that the designer finds. They don't cover the page, and they take the basic geometry on trust. The next section lists what they leave to the tests.

**Of every puzzle,** including an extra round's:

- A shopper is exposed exactly when some sequence of mirrors within the limit brings the gaze to them.
- Every exposure comes with a path from the eye to the shopper. It starts in the wedge, has no gaps, keeps within the limit, turns only where glass reflects the gaze, and touches no other furniture.
- Each bounce is at equal angles, to within a thousandth of a degree for legs of 40 cm or more. That's proved for mirrors of 1 to 4 m, places within 10 m and images within 90 m, unless the light comes from within 0.2 mm of the glass's line.
- No tiny shift changes an answer, in any direction or by any fraction of a centimeter. Every layout is checked, and the proof is that the check never passes a bad one.
- That check cuts a head at most 10,000 times. In a shift, it refuses a head only at a limit on its work, or on finding a part that doesn't fit.
- A player who has wasted no blindfold is never refused one for someone who's exposed, until the round is over. No more are handed out than the pile holds.
- The designer's search ends and never reads the clock, and a shift's puzzle has its pair's limit and number of shoppers.

**Of play:**

- Each shopper's fate and each pair's score follow the rules, and any flawless play of a puzzle beats any play with a mistake.
- A blindfold goes to the shopper who's picked, or comes back from them, and nothing else in the round changes. It's refused only if the round is over or the pile is empty, and the pile is never marked as empty when it isn't.
- The clock loses just the time that it's told has passed, reads 0 only when none is left, and ends the round then.
- A shift takes the pairs in order, and moves on only from a round that's over. Each starts with its full time and nobody blindfolded.
- A round keeps its blindfolds and its time as the glasses come off, and whatever step comes next, until a new shift, try or extra round is started.
- The page is given no gaze to draw until the round is over, and none past the limit. Until the reveal has ended, it's given no place to explain, and the round isn't among those that the score counts.
- Only a whole shift against the clock has a score that can set a record.

**Of practice:**

- A shift's round gives a shop to practice exactly when it's over with a statue or a wasted blindfold.
- The list never has more than 24, or a shop twice. Shops join it, leave it and go to the back as the rules say, and the others keep their order. A shop's next flip differs from the shift's and from its last try's.
- A try has the very puzzle that the shift had, and no clock. It counts as cleared exactly when it's flawless and has never had a fan.
- A tap on a mirror changes the trace as the table says, wherever the shoppers stand. No trace passes the limit, and a fan spreads from the same image of the eye as the real sight lines do. There's no trace to draw in a shift, or once a round is over.
- A try has an extra round exactly when it has cleared its shop, its limit is under three, an answer would change, and each shopper who was safe passes the check for tiny shifts.
- An extra round has the try's furniture, basilisk, shoppers' places and flip, and a limit that's one higher. It starts with nobody blindfolded, and its pile grows only as far as it has to. It's never counted as a try.
- Neither kind of round is among those that the score counts.

**Of the explanations:**

- A place is called safe exactly when no sight line reaches it within the limit. Otherwise its line is unobstructed, and has the fewest bounces. Choosing a verdict can't panic, short of running out of stack.
- A reason's line would be unobstructed if the blamed thing were changed. Where a mirror is blamed, it may instead be the direct line, inside the wedge.
- The cross is where the line first meets the shelves or the mirror that's blamed, and on a direct line no furniture comes before it. Where both are blamed, it's on a shelf, and the line touches a mirror too. For reason 3 it's on the last bounce, and for reason 4 on a bounce that's off the real glass.
- A dashed line never bounces outside the shop, so long as the real mirrors are inside it.
- Reason 1 is given exactly when it applies, and a place that one mirror or one more bounce keeps safe always has a reason.

## What's only tested

- **The geometry that the claims share with the code** is tested by hand-worked cases, and in random shops against a plain model that fires rays. That's what's in the wedge, whether and where a line touches furniture, that a mirror misses no bounce, how one is made longer, what a fan covers, and the figures of 18 cm and 90 cm.
- **Dealt shops meet the proofs' conditions.** Their lines are in the ranges for equal angles, and their furniture is inside the walls.
- **The designer finds a layout,** which needs every bounce and keeps bodies out of the lines. It drops others for reasons of its own, such as being too easy. It would panic after 2,000 attempts, and none of shifts 0 to 19,999 needs over 400. Shifts 0 to 99, 6240 and 20270108 deal what they always have.
- **The check for tiny shifts passes good places.** That's tried at every whole centimeter of a bare shop, at the designer's places in 40 furnished ones, and in 150 shops with one more bounce.
- **A deal is quick.** test/deal_work.py counts the work of the slowest that are known. The worst of shifts 0 to 19,999 took 0.7 seconds, in Chromium on a 4-core server.
- **The reasons come in order,** from 2 to 5, and each is true of its drawn line. Reason 4's cross is on the first such bounce, and reason 5 has the fewest bounces.
- **The picture agrees with the answers,** in every flip and in an extra round. These tests read the shop and the limit off the page, fire their own rays, and have to be flawless. Furniture looks solid just where it stops the gaze, to within 3 cm.
- **The page gives nothing away early,** though its views can read the puzzle. Before the reveal, exposed and safe shoppers are drawn alike, and so are right and wrong blindfolds.
- **Each press and frame is passed on as it should be.** That covers Enter, pauses, the clock's pace, and that the reveal gets as far as the limit. Two scripts try double presses on a slow device.
- **The right things are added up and saved.** That covers the receipt, the best score, that the list is told the right outcome as the glasses come off, the order of the flips, and that an extra round leaves the list alone.
- **The page fits** about 130 sizes of window, with the browser's usual size of text. On a phone, an outcome stays within 44 cm of its shopper and off their face, and a finger reaches what the rules say.
- **The words and the drawings** are read back from the page, including what it says of a link.

Stet's pages are experimental, and this one has been tried only in Chromium, with emulated touch. The tests run the code for the sounds, but nobody has listened to them.

## The code

site/src/rules has no vars or views, so that its claims can be proved.

| In site/src/rules | What it does |
|-|-|
| sight.stet | It decides who's exposed. optics.stet proves its angles |
| layout.stet, floor_plan.stet, light.stet, decoy.stet, what_if.stet | They propose layouts |
| puzzle.stet, steadiness.stet, sweep.stet, spans.stet | They accept or reject a layout, by the check for tiny shifts |
| verdict.stet, near_miss.stet, put_back.stet | The first finds why a place is safe, and the others say and prove what makes that true |
| round.stet, shift.stet, report.stet | They play and score a shift |
| practice_try.stet, extra_round.stet, practice.stet | They have a try, an extra round and what those share, with practice_list.stet, flip.stet, trace.stet and fan.stet |
| mode.stet, session.stet | They say what's being played, and when its answers may show |

A change to layout.stet, or to anything that it imports, can change what links deal.

| In site/src | What it does |
|-|-|
| game.stet, saved.stet | They have the game in progress, and what the browser keeps of it |
| presses.stet, keys.stet | They say which presses count, and what each key does |
| welcome.stet, play.stet, receipt.stet | They draw the three screens, with their parts in the files beside them and in art/ |
| play.css | It has the layouts of a round, and says which one a window gets |

A page test goes in the .tests file that's named for the part that it checks, or else in practice.tests, tracing.tests or extra_round.tests. fit.tests has what's in view at each size, and app.tests plays the whole game. They share three files of helpers: player.tests takes steps, picture.tests reads the drawing, and device.tests sizes the window. A script in test/ is for what a page test can't do, such as slowing the device.

The page uses Stet's look, icons, dialog and shortcuts, and leaves out these parts:

- extra/data_table, since the score and the receipt are just labels with their figures, and have no columns or records.
- Tabs, since the buttons for each bounce add up on one picture, and don't switch panels.
- Toasts, since the notice about a challenge may hold text to copy by hand, and so stays beside its button, and the one about a mirror takes the place of the hint on tracing.
- Tooltips, since an explanation is drawn across the shop, and has to work by touch.
- extra/zoomable, since the game depends on seeing the whole shop at once.
