# Who Can See the Basilisk

A basilisk is shopping for sunglasses, and it's about to take a pair off. You see the shop from above, and have seconds to blindfold everyone who could meet its gaze, directly or in the mirrors. Then the lights dim and the gaze unfolds, bounce by bounce. Whoever you overlooked is a statue until the next pair.

    stet run --watch    # serves it at http://127.0.0.1:8080
    stet test
    stet prove
    stet release        # writes the site to site/dist

It's written in Stet, and drawn in HTML and SVG. Stet's pages are experimental, and this one has been tried only in Chromium.

## How to play

- Tap a shopper, or press their number, to give them a blindfold or take it back. Enter takes the next step, and P pauses.
- A shift is eight pairs of sunglasses. The gaze is deadly for one bounce at first, then two, then three.
- A shopper who's saved earns 100, a statue costs 100, and a wasted blindfold costs 50. A pair with no mistakes earns 100 more, and 10 for each second that's left.
- After a reveal, tap a shopper to see why they were safe or exposed, or drag across the floor to try any spot.
- Today's shift is the same for everyone on that date, and a link such as `/?shift=42` repeats any shift. You can also switch the clock off.

The browser keeps your best score against the clock, and whether the sound is off. A reload ends the shift that you're in.

## Why a place is safe

A safe shopper, or spot on the floor, gets the first of these reasons that applies. The whole line that the gaze would have taken is dashed, with a cross where it goes wrong.

| | The reason | When it applies | Where the cross is |
|-|-|-|-|
| 1 | A shelf is in the way. | With no shelves, the place would be exposed within the limit | Where the line first touches a shelf |
| 2 | A mirror is in the way. | The place is in the wedge, and a mirror is across the direct line to it | Where the line first touches a mirror |
| 3 | The gaze would need one more bounce. | A limit that's one higher would expose it | On the last bounce |
| 4 | From this angle, the reflection falls off the end of the mirror. | One mirror, if it were 90 cm longer at each end, would expose it by a bounce that's inside the shop | On that bounce, past the mirror's end |
| 5 | A mirror is in the way. | Taking one mirror out would expose it within the limit. That mirror may be across any leg, with its glass or its back | Where the line first touches that mirror |

If the fifth has several lines, one with the fewest bounces is drawn. Where none of the five applies, the page says only "No sight line gets here within 1 bounce.", with that pair's limit, and draws no line.

## The rules that it keeps

The gaze is a wedge of 110 degrees. A mirror's glass reflects it, shelves and the backs of mirrors stop it, and bodies don't. Shoppers may look in any direction, from the middle of their heads.

**These are proved,** for every puzzle that the page can deal:

- **Each shopper is safe or exposed under the limit on bounces.** They're exposed exactly when some sequence of mirrors within the limit brings the gaze to them. The search misses no sequence.
- **Every exposure comes with an unobstructed path.** It starts at the basilisk's eye, inside the wedge, and runs to the shopper with no gaps and within the limit. It touches no shelf, and no mirror but those that it bounces off.
- **No tiny shift changes an answer.** A shopper has the same answer at every point of the centimeter grid within 18 cm of them, which is the size of their head. A layout that fails this check is rejected.
- **There are always enough blindfolds.** Until the round is over, a player who has wasted none is never refused one for someone who's exposed. No more can be handed out than the pile holds.
- A shopper's fate is a statue exactly when they're exposed and have no blindfold, and a blindfold is wasted exactly when they're safe.
- **A place that one mirror alone keeps safe is never left with no reason,** and a place is called safe only if no sight line reaches it within the limit. That the line touches the mirror which was taken out is checked on every call. Making the shop without that mirror, which the claim shares with the code, is only tested.

**These are only tested:**

- **The geometry under those proofs:** what's in the wedge, where an image and a bounce fall, and whether a path touches a shelf or a mirror. It's in floating point, and the claims use the same functions as the code. So sight lines are compared, in random shops, with a plain model that fires rays, and with the beams that are drawn.
- Shifts that fall between the grid's points.
- That the designer always finds a layout, that it needs every bounce that's allowed, and that shifts 0 to 9 deal what they always have. It chooses safe shoppers by the first four reasons alone.
- That every reason is true of its line: the line starts in the wedge, bounces at equal angles and ends at the place, and the cross is on what's blamed. That a place which one shelf alone keeps safe always has a reason. Both are tried in random shops.
- The clock, the score, which reason and line are chosen, the wording and all that's drawn. One test plays whole shifts from the picture alone: it reads the furniture, the wedge and the stated limit off the page, fires its own rays, and has to be flawless.

The tests run the code for the sounds, but nobody has listened to them.

## The code

| In site/src | What it has |
|-|-|
| rules/ | No vars or views. sight.stet decides who's exposed, puzzle.stet accepts or rejects a layout, round.stet plays it, and near_miss.stet says why a place is safe. floor_plan.stet and layout.stet propose the layouts |
| game.stet | The state of the game, and what the player can do to it |
| welcome.stet, play.stet, receipt.stet | The three screens, with their parts in the files beside them |
| art/ | The SVG drawings |

It uses Stet's look, icons, dialog and shortcuts, and leaves out these parts:

- extra/data_table, since the score and the receipt are just labels with their figures, and have no columns or records.
- Tabs, since the buttons for each bounce add up on one picture, and don't switch panels.
- Toasts, since the one notice may hold text to copy by hand, and so stays beside its button.
- Tooltips, since an explanation is drawn across the shop, and has to work by touch.
- extra/zoomable, since the game depends on seeing the whole shop at once.
