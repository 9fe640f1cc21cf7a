# Reviews

## 2027-01-08, of 6e77e56

### Bug: a double tap throws away a pair that's slow to deal

**Input.** On a touch screen, play `/?shift=18510` as far as the review of pair 7. Tap "Next pair" twice, 0.2 seconds apart. This was the built site in Chromium, at 390 × 800 with emulated touch and the real clock.

**The right answer.** Pair 8 is dealt, and waits for blindfolds. README.md says "A double press takes one step, on every screen."

**What it did.** The second tap pressed "Glasses off!" on a shop that the player hadn't yet seen. The pair ended with 28 seconds on the clock and three statues, cost 300 points, and joined the practice list. That happened in two of three runs at full speed, and in all three with the CPU slowed by 2. A double click and a double Enter each took one step, and so did a double tap in shift 42.

It isn't just that shift, or that button:

- With shift 3, pair 2, and then shift 18510, pair 8, on the list, a double tap on "Next shop" spent the second shop's try and moved its flip on. With the CPU slowed by 4, to stand in for a phone, that happened for pair 8 of four of shifts 0 to 39 (1, 2, 18 and 35).
- With shift 17168, pair 4, and then shift 40, pair 1, on the list, blindfold 2, 3 and 4, take the glasses off, and double-tap "Skip ahead". With the CPU slowed by 2, it skipped the review and dealt the next shop.

### For the owner to decide

README.md names the first four, and none breaks a rule.

- **The extra round's pile can give the answer away.** Clear shift 21, pair 2, with 1, 4 and 5, and press "One more bounce". The pile grows from three to five, for five shoppers, so there's nothing left to work out. In shifts 0 to 19,999, it grows to just the number exposed in 47% of the extra rounds, and in 8% that's everyone.
- **An extra round's sight line often runs through someone,** which a shift's never does. Clear shift 4, pair 3, with 2 and 4. In its extra round, shopper 1's line goes right through the basilisk's head. That happens in 11% of the extra rounds, and in 36% a line goes through another shopper's head. Only the opening notice and the pause screen say that bodies don't stop the gaze.
- **"One more bounce" is missing from 46% of the shops where it would change an answer,** such as shift 1, pair 3, and the page doesn't say why. Each of those 23,274 shops does have a shopper whose answer a tiny shift changes.
- **"Leave the shop" ends a shift without asking,** and it's beside "Carry on" on the pause screen.
- **After a click on the sound button, Enter switches the sound again,** though the hint says "Enter glasses off". After a click on "Direct" in a review, Enter doesn't move on either. Enter is meant to press a button that has the focus, but here the player never tabbed to it.
- **On a small phone that's on its side (667 × 375), the side panel is about two lines tall.** The pile, the review's headline and its explanation are cut off until the panel is scrolled, while the bottom quarter of the screen is empty.

### What else was tried, with no bug found

- Every pair of shifts 0 to 19,999, and their 27,160 extra rounds, against a separate model that fires rays. No answer was wrong, no ray touched a safe head, and no pile was too small. Working out their beams and each shopper's explanation never panicked.
- In Chromium: an extra round by mouse, touch and keys; a held Enter on its button; Caps Lock, shifted digits and the number pad; tracing and pausing in it; a drag that's let go outside the shop; and a double click on "I'm ready" with a shopper under it.
- Two tabs, of which one clears a shop and plays its extra round while the other misses it. Practice and an extra round with storage full, and with it blocked.

No real phone or other browser was tried, and nobody listened to the sounds.
