# Who Can See the Basilisk

A basilisk is shopping for sunglasses, and it's about to take a pair off. You see the shop from above, and have seconds to blindfold everyone who could meet its gaze, directly or in the mirrors. Then the lights dim and the gaze unfolds, bounce by bounce. Whoever you overlooked is a statue until the next pair.

    stet run --watch    # serves it at http://127.0.0.1:8080
    stet test --scripts
    stet prove
    stet release        # writes the site to site/dist

It's written in Stet, and drawn in HTML and SVG. Stet's pages are experimental, and this one has been tried only in Chromium.

## Dealing

A link deals the same puzzles on a slow device as on a fast one. A layout that takes too long to check is rejected, and that goes by a count of the work, never by the clock. The limit is `most_regions` in puzzle.stet, and a change to it changes what some links deal.

**The slowest deal that was measured took 0.7 seconds,** for pair 8 of shift 18510. That's of every pair of shifts 0 to 19,999 and of the daily shifts of 2027 to 2030, in Chromium on a 4-core server. In shifts 0 to 19,999, half took under 5 ms, and 999 in 1,000 under 0.2 seconds. Dealing takes nothing off the clock. The check for one more bounce runs once, as a cleared try's review opens. The one that takes the most work in those 20,000 shifts, pair 4 of shift 17168, took about 0.4 seconds.

## How to play

- Tap a shopper, or press their number, to give them a blindfold or take it back. Enter takes the main step, whatever you last clicked or tapped, and P pauses. If you've tabbed to a button, which may be a shopper or a letter, Enter presses that instead. The receipt has no step for Enter.
- A double press takes one step, however slow the device. A step ignores any press that's made before its screen has been drawn for 0.45 seconds, and the second half of a double tap on a step presses nothing at all.
- A shift is eight pairs of sunglasses. The gaze is deadly for one bounce at first, then two, then three.
- A shopper who's saved earns 100, a statue costs 100, and a wasted blindfold costs 50. A pair with no mistakes earns 100 more, and 10 for each second that's left.
- After a reveal, tap a shopper to see why they were safe or exposed, or drag across the floor to try any spot. The arrow keys move that spot by 10 cm, or by 1 cm with Shift.
- In a reveal that has statues, their lines are bold and on top, and the rest of the gaze is faint. Where the shop is drawn under 600 pixels wide, as on a phone, an outcome is a ring and a small mark in place of a word, and the review has the key.
- Today's shift is the same for everyone on that date, and a link such as `/?shift=42` repeats any shift. You can also switch the clock off.
- A link's shift can be read if it's a whole number from 0 to 4294967295, in the digits 0 to 9. It may have zeros in front, or a sign that doesn't change it, as in `007`, `-0` and `%2B42`. For anything else, such as `42.` or nothing at all, the first screen says that you'll get a random shift.

The browser keeps your best score against the clock, your practice list, and whether the sound is off. A score counts as soon as its last pair is over. A reload ends the shift that you're in, and "Leave the shop" does so without asking.

## Small screens

**The smallest windows are 568 × 270 and 320 × 454.** In any that's at least one of those, a pair, a try or an extra round shows the whole shop, the limit, any clock, the main button and pause together, and the page can't be scrolled. The pile and the hints scroll in the room that's left. On a phone that's on its side, from 640 × 360 up, a review shows the shop, its headline, the explanation and its buttons together.

One finger reaches whatever else doesn't fit, at any size. In a review, swipe anywhere but on the shop, where a drag tries spots.

## Practice

A pair that ends with a statue or a wasted blindfold joins the back of your practice list as the glasses come off, unless it's already there. The list holds 24, and a 25th pushes out the front one. A saved list that can't be read counts as empty. If the browser can't save, a notice says so, and the list lasts until a reload. "Practice (3)", on the first screen and the receipt, deals the front shop, with no clock and no points.

- The shop is flipped: left to right on the first try, top to bottom on the second, both ways on the third, and then round again. Shoppers are numbered from the left as it's shown, and each keeps their name, their face and their answer.
- A try counts as soon as the glasses come off, and leaving before that changes nothing. A flawless one with no tracing takes the shop off the list, and any other sends it to the back.
- Tabs share the list. If another tab takes a shop off while you're trying it, a try that doesn't clear it puts it back on.

Until the glasses come off, you can **trace** the light. Tap a mirror, or press its letter. The letters run from the left, so they don't hint at the gaze's route. The first of these rows that applies says what happens.

| The mirror that you tap | What happens |
|-|-|
| It's the trace's last | That step is taken back. The try still counts as traced |
| The last fan falls on its glass, and the limit allows another bounce | The trace carries on from the lit part |
| The wedge falls on its glass | A new trace starts from the lit part |
| Any other | Nothing changes, and the page says "No light from there reaches this glass." |

A fan is the light that would leave the lit part of the glass, out to the walls. It ignores shelves and other mirrors, and marks no shopper. Dashed lines run back from its edges toward the basilisk's image, where a ghost stands if that's inside the shop. Earlier fans stay, fainter, with their lines and ghosts.

A tap on a letter goes to its mirror, and a letter is drawn on top of any shopper that it overlaps. Any other tap within 22 pixels of any glass goes to the nearest mirror, unless it's on a shopper. Taps on mirrors are ignored for a moment after a shop appears, so that a double press doesn't spoil the try.

## One more bounce

The review of a try that clears its shop may have a second button, "One more bounce". It deals an extra round in the same shop, flipped as it just was, with the same shoppers and the limit one higher. It's offered unless one of these applies:

- The limit is already three.
- Nobody's answer would change.
- At the higher limit, a tiny shift of some shopper would change their answer, or that's too close to call. The shoppers can't be moved, and no round may break that rule.

It's never offered in a shift, after a try that leaves its shop on the list, or after an extra round. In shifts 0 to 19,999, one more bounce changes an answer in 42% of the shops whose limit is under three, and it's offered in 54% of those. Each of the rest has someone whose answer a tiny shift does change, so none was lost as too close to call.

The extra round plays like a try, tracing included, and everything goes by the new limit. The pile is the same size as before, unless more shoppers are now exposed than it holds, and then it has one for each of them. Unlike in a shift, everyone may be exposed, and a new sight line may pass through a body. The round never changes the practice list, a score or the best score, and leaving or reloading forgets it. Enter still takes the main step, unless you've tabbed to the second button.

## Why a place is safe

A safe shopper, or spot on the floor, gets the first of these reasons that applies. The whole line that the gaze would have taken is dashed, with a cross where it goes wrong.

| | The reason | When it applies | Where the cross is |
|-|-|-|-|
| 1 | A shelf is in the way. | With no shelves, the place would be exposed within the limit | Where the line first touches a shelf |
| 2 | A mirror is in the way. | The place is in the wedge, and a mirror is across the direct line to it, with no shelf before it | Where the line first touches a mirror |
| 2 | A shelf and a mirror are both in the way. | The same, but the direct line meets a shelf before any mirror | Where the line first touches a shelf |
| 3 | The gaze would need one more bounce. | A limit that's one higher would expose it | On the last bounce |
| 4 | From this angle, the reflection falls off the end of the mirror. | One mirror, if it were 90 cm longer at each end, would expose it, by a line that has all of its bounces inside the shop | On the first bounce that's past the mirror's end |
| 5 | A mirror is in the way. | Taking one mirror out would expose it within the limit. That mirror may be across any leg, with its glass or its back | Where the line first touches that mirror |

Reason 4 tries just one line for each mirror, which is one with the fewest bounces. If that bounces outside the shop, it goes on to the next mirror, so on rare occasions it misses a line that would have done. If the fifth has several lines, one with the fewest bounces is drawn. Where none of the five applies, the page says only "No sight line gets here within 1 bounce.", with that pair's limit, and draws no line.

## The rules that it keeps

The gaze is a wedge of 110 degrees. A mirror's glass reflects it, shelves and the backs of mirrors stop it, and bodies don't. Shoppers may look in any direction, from the middle of their heads. A sight line counts however narrowly it clears the furniture. A mirror has no thickness in the rules, so about one line in 1,000 brushes the 3 cm back that's drawn.

A layout is rejected if a tiny shift would change an answer, and also if that's too close to call. The check sweeps each head, cutting it into smaller parts until each has one answer. It may give up where two shadows overlap by a hair. An exposed head has to be wholly in one beam, except in an extra round, where several may cover it between them.

The proofs below share two gaps. They take the basic geometry on trust, such as whether a line touches a shelf. And they're about the rules, so that the page draws the right thing and passes each tap on is only tested. The last list has the details.

**These are proved** of every puzzle that the page can deal:

- **Each shopper is safe or exposed under the limit on bounces.** They're exposed exactly when some sequence of mirrors within the limit brings the gaze to them. The search misses no sequence.
- **Every exposure comes with an unobstructed path.** It starts at the basilisk's eye, inside the wedge, and runs to the shopper with no gaps and within the limit. It follows a sequence of mirrors that reaches them, turns only where the glass of those mirrors reflects the gaze, and leaves each on its silvered side. It touches no shelf, and no other mirror.
- **A bounce is at equal angles,** to within a thousandth of a degree for legs of 40 cm or more. This is proved for one bounce at a time, from the eye or its image in the mirror before. It covers mirrors of 1 to 4 m and images within 90 m, unless the light comes from within 0.2 mm of the glass's line. That dealt lines are in those ranges is only tested.
- **No tiny shift changes an answer.** A shopper has the same answer after any shift of up to 18 cm, which is the radius of their head, in any direction and by any fraction of a centimeter. Each layout is checked before it's dealt, and the proof is that this check never passes a bad one, however soon it gives up.
- **That check refuses a shift's layout only if it can't show that some head is wholly in one beam, or clear of them all.** It gives up only when it reaches a limit on its work, or finds a part of the head that doesn't fit. That it's given the right head and enough work to pass good places is only tested: at every whole centimeter of a bare shop, and at the designer's places in 40 furnished ones. The designer also drops layouts for reasons of its own, such as being too easy.
- **The check cuts a head at most 10,000 times,** and the compiler checks that the designer never reads the clock. No limit on a whole deal's time is proved. test/deal_work.py counts the work of the slowest deals that are known.
- **There are always enough blindfolds.** Until the round is over, a player who has wasted none is never refused one for someone who's exposed. No more can be handed out than the pile holds.
- **The designer's search ends,** and a puzzle that it finds has its pair's limit and number of shoppers. After 2,000 attempts it would panic. The most that any of shifts 0 to 19,999 needs is 400.

**These are proved** of play:

- **Each fate is the right one.** An exposed shopper is saved with a blindfold and a statue without. A safe one has wasted a blindfold, or is left alone.
- **A pair's score is as "How to play" says,** and any flawless play of a puzzle beats any play with a mistake.
- **A blindfold goes to the shopper who's picked,** or comes back from them, and nothing else changes. It's refused only if the round is over or the pile is empty. Taking the glasses off leaves the blindfolds and the clock as they were.
- **The clock** loses just the time that it's told has passed, shows 0 only when none is left, and ends the round then.
- **A shift takes the pairs in order,** and each starts with its full time and nobody blindfolded. It moves on only from a round that's over.
- **A finished round stays as it is,** with its blindfolds and its time, whatever step comes next. The compiler checks that only starting a shift, a try or an extra round makes a new one.
- **No sight line, explanation or score is released early.** Until a round is over, the page is given no gaze to draw. Until the reveal has ended, it's given no place to explain, and the round isn't among those that the score counts. The views can still read the puzzle, so it's only tested that they give nothing else away. An extra round's pile does give something away: if it has grown, its size is the number who are exposed.
- **The reveal never goes past the limit on bounces.** That it gets that far is only tested, unless it's skipped.
- **Only a whole shift against the clock has a score that can set a record.** Adding it up and saving it are only tested.

What's said there of fates, blindfolds, finished rounds and the reveal is proved of a practice round too.

**These are proved** of practice, given that the designer finds the layout:

- **A try has the very puzzle that the shift had,** with the same shoppers, answers, limit and blindfolds, and no clock. It's flipped only as it's drawn. That the answers are right for the flipped picture is only tested, in random shops and by playing each flip from the picture alone.
- **A shift's round gives a shop to practice exactly when it's over with a statue or a wasted blindfold.** The list never has more than 24, or a shop twice. A shop joins the back, pushes out the front one only from a full list, and changes nothing if it's already there.
- **A try counts as cleared exactly when it's flawless and untraced.** One that has had a fan counts as traced from then on.
- **The list drops a shop that's cleared, and sends one that isn't to the back,** with a flip that differs from the shift's and from that try's. The others keep their order. It's only tested that the list is told the right outcome of each pair and try, that it's saved as the glasses come off, and that the flips come in the stated order.
- **Practice gives the page no round to score, and no score for a record.** A shift gives it no trace to draw, and nor does a round that's over.
- **A tap on a mirror does what the table says,** and goes by the furniture, the limit and the trace alone, so it's the same wherever the shoppers stand. No trace passes the limit, and a fan spreads from the same image of the eye as the real sight lines do. Which glass a fan falls on and which floor it covers are only tested, against a plain model and the real sight lines.

**These are proved** of the extra round, again given that the designer finds the layout:

- **Its answers are right for its limit, no tiny shift changes one, and there are enough blindfolds,** as in any other puzzle. What's said above of scores, traces, fates and the reveal holds too. That the picture and the stated limit agree with the answers is only tested, by playing each flip from the picture alone.
- **It has the try's furniture, basilisk, shoppers' places and flip, with a limit that's one higher,** and never over three. It starts with nobody blindfolded, and its pile grows only as far as it has to.
- **A try has an extra round exactly when** it has cleared its shop, its limit is under three, an answer would change, and each shopper who was safe passes the check for tiny shifts at the new limit. A check that refused everyone would meet this, so it's only tested that good shops pass, and that the button shows for them.
- **It's never counted as a try,** so it can't take a shop off the list or send one to the back. That nothing else in it touches the saved list is only tested.

**These are proved** of the explanations:

- **A place is called safe exactly when no sight line reaches it** within the limit. Otherwise the line that's shown is unobstructed, and has the fewest bounces. Working out a place's verdict can't panic, short of running out of stack.
- **A reason's line is a true one.** For reasons 1, 3, 4 and 5, it's an unobstructed path once the blamed thing has been changed. For reason 2, it's the direct line, inside the wedge. Listing the shelves' sides and lengthening a mirror, which the claim shares with the code, are only tested.
- **The cross is on what's blamed.** For a shelf or a mirror, it's on the first leg that touches one, where that leg meets the nearest. Where both are blamed, it's on a shelf, and the line touches a mirror too. For reason 3 it's on the last bounce, and for reason 4 on a bounce that's off the real glass. That it's the first such bounce is only tested.
- **The cross on a direct line is on the first thing that stops it,** whether that's a shelf or a mirror. Listing the furniture's edges and working out where a line meets one, which these two claims share with the code, are only tested.
- **A dashed line never bounces outside the shop,** so long as the real mirrors are inside it. That they are, and that the basilisk and the place are too, is only tested.
- **Reason 1 is given exactly when it applies,** and a place that one mirror or one more bounce keeps safe is never left with no reason.

**These are only tested:**

- **The rest of the geometry under those proofs:** what's in the wedge, whether a path touches a shelf or a mirror, and that a mirror misses no bounce that it should make. The claims use the same functions as the code for these, and the same constants for the 18 cm and the 90 cm. So sight lines are compared, in random shops, with a plain model that fires rays, and with the beams that are drawn.
- That the designer always finds a layout and doesn't panic on the way, that it needs every bounce that's allowed, and that shifts 0 to 99, 6240 and 20270108 deal what they always have. It chooses safe shoppers by its own version of the first four reasons, `Decoy`, so that a better explanation needn't change a deal.
- The order of reasons 2 to 5, and which line is chosen for the fifth. Every reason is also checked against the real shop from its drawn line alone, in random shops.
- The time between frames, pauses, the pace of the reveal, the shift's totals, the best score, and that each button, key, finger and frame is passed on to the session as it should be. A double press takes one step, on every screen. test/double_tap.mjs tries that with the CPU slowed down, and test/late_press.mjs with a second press that the page hears late.
- What fits a small screen, in about 130 sizes of window, with the browser's usual size of text.
- On a phone, an outcome stays within 44 cm of its shopper and off their face, and the designer leaves that much room. A finger on a shopper is never taken by a mirror, unless it's on that mirror's letter.
- The wording and all that's drawn. Furniture looks solid just where it stops the gaze, to within 3 cm. Before the reveal, exposed and safe shoppers are drawn alike, and the rest of the page is the same for right and wrong blindfolds. One test plays whole shifts from the picture alone: it reads the furniture, the wedge and the stated limit off the page, fires its own rays, and has to be flawless.

The tests run the code for the sounds, but nobody has listened to them.

## The code

| In site/src | What it has |
|-|-|
| rules/ | No vars or views. sight.stet decides who's exposed, puzzle.stet accepts or rejects a layout, round.stet plays it, session.stet says when its answers may show, and near_miss.stet says why a place is safe. mode.stet is either a shift, or a try or an extra round from practice.stet, which goes with practice_list.stet, flip.stet, trace.stet and fan.stet. floor_plan.stet and layout.stet propose the layouts. spans.stet and sweep.stet check a whole head at once, and optics.stet and put_back.stet are only proofs |
| game.stet | The state of the game, and what the player can do to it |
| presses.stet, keys.stet | Which presses count, and what each key does |
| welcome.stet, play.stet, receipt.stet | The three screens, with their parts in the files beside them |
| art/ | The SVG drawings |

It uses Stet's look, icons, dialog and shortcuts, and leaves out these parts:

- extra/data_table, since the score and the receipt are just labels with their figures, and have no columns or records.
- Tabs, since the buttons for each bounce add up on one picture, and don't switch panels.
- Toasts, since the notice about a challenge may hold text to copy by hand, and so stays beside its button, and the one about a mirror takes the place of the hint on tracing.
- Tooltips, since an explanation is drawn across the shop, and has to work by touch.
- extra/zoomable, since the game depends on seeing the whole shop at once.
