# Reviews

## 2027-01-08, of 6e77e56

### Bug: a double tap throws away a pair that's slow to deal

**Input.** On a touch screen, play `/?shift=18510` as far as the review of pair 7. Tap "Next pair" twice, 0.2 seconds apart. This was the built site in Chromium, at 390 × 800 with emulated touch and the real clock.

**The right answer.** Pair 8 is dealt, and waits for blindfolds. README.md says "A double press takes one step, on every screen."

**What it did.** The second tap pressed "Glasses off!" on a shop that the player hadn't yet seen. The pair ended with 28 seconds on the clock and three statues, cost 300 points, and joined the practice list. That happened in two of three runs at full speed, and in all three with the CPU slowed by 2. A double click and a double Enter each took one step, and so did a double tap in shift 42.

It isn't just that shift, or that button:

- With shift 3, pair 2, and then shift 18510, pair 8, on the list, a double tap on "Next shop" spent the second shop's try and moved its flip on. With the CPU slowed by 4, to stand in for a phone, that happened for pair 8 of four of shifts 0 to 39 (1, 2, 18 and 35).
- With shift 17168, pair 4, and then shift 40, pair 1, on the list, blindfold 2, 3 and 4, take the glasses off, and double-tap "Skip ahead". With the CPU slowed by 2, it skipped the review and dealt the next shop.

### For the owner to decide

README.md names the first four, and none breaks a rule.

- **The extra round's pile can give the answer away.** Clear shift 21, pair 2, with 1, 4 and 5, and press "One more bounce". The pile grows from three to five, for five shoppers, so there's nothing left to work out. In shifts 0 to 19,999, it grows to just the number exposed in 47% of the extra rounds, and in 8% that's everyone.
- **An extra round's sight line often runs through someone,** which a shift's never does. Clear shift 4, pair 3, with 2 and 4. In its extra round, shopper 1's line goes right through the basilisk's head. That happens in 11% of the extra rounds, and in 36% a line goes through another shopper's head. Only the opening notice and the pause screen say that bodies don't stop the gaze.
- **"One more bounce" is missing from 46% of the shops where it would change an answer,** such as shift 1, pair 3, and the page doesn't say why. Each of those 23,274 shops does have a shopper whose answer a tiny shift changes.
- **"Leave the shop" ends a shift without asking,** and it's beside "Carry on" on the pause screen.
- **After a click on the sound button, Enter switches the sound again,** though the hint says "Enter glasses off". After a click on "Direct" in a review, Enter doesn't move on either. Enter is meant to press a button that has the focus, but here the player never tabbed to it.
- **On a small phone that's on its side (667 × 375), the side panel is about two lines tall.** The pile, the review's headline and its explanation are cut off until the panel is scrolled, while the bottom quarter of the screen is empty.

### What else was tried, with no bug found

- Every pair of shifts 0 to 19,999, and their 27,160 extra rounds, against a separate model that fires rays. No answer was wrong, no ray touched a safe head, and no pile was too small. Working out their beams and each shopper's explanation never panicked.
- In Chromium: an extra round by mouse, touch and keys; a held Enter on its button; Caps Lock, shifted digits and the number pad; tracing and pausing in it; a drag that's let go outside the shop; and a double click on "I'm ready" with a shopper under it.
- Two tabs, of which one clears a shop and plays its extra round while the other misses it. Practice and an extra round with storage full, and with it blocked.

No real phone or other browser was tried, and nobody listened to the sounds.

## 2027-01-08, of 1951ca3

The code is the same as in the review above, so its bug is still open. All of this was the built site in Chromium, with emulated touch and the real clock.

### Bug: on a small phone that's on its side, every pair starts with most of the shop off the screen

**Input.** On a touch screen of 640 × 360, open `/?shift=7`, and tap "Open the shop" and then "I'm ready".

**The right answer.** The shop, the limit and the clock are in view when the clock starts, as they are at 360 × 640 and at 667 × 331. SPEC.md gives the player seconds to glance at the shop, and README.md says "the game depends on seeing the whole shop at once".

**What it did.** The page scrolled itself down, and started the 20 seconds with the top 60% of the shop off the screen. The basilisk, both mirrors, shoppers 1 and 4, the limit and the clock were all out of sight, leaving two shoppers on a bare floor. No scrolling shows the whole shop, since it's 473 pixels tall.

- All eight pairs started like that, and so did a practice try. After scrolling up, a pause and "Carry on" scrolled the page down again.
- It's the same at 640 × 280 and 568 × 270, and with a mouse at 640 × 360, which is the size of a 1280 × 720 window that's zoomed to 200%.
- At 320 × 454 and 640 × 600, the pair starts with the clock and the limit off the screen, though every shopper is on it.

### Bug: on that phone, a review can leave the player with no button, and a finger can't scroll to one

**Input.** Start as above. Swipe down by about 245 pixels, so that the shop fills the screen and the basilisk is in view. Let the time run out, and wait for the reveal to end. Then swipe up, to get to "Next pair".

**The right answer.** The player can get to the review and to "Next pair", and finish the shift.

**What it did.** The screen had only the shop, with no words from the review and no main or pause button. Swipes up and down across it didn't scroll the page at all, in four runs of four, though the same swipe had scrolled it during the round. The ways out that worked were a swipe with two fingers, and one that starts in the 8-pixel margin beside the shop. Nothing on the page suggests either, and a reload ends the shift.

### For the owner to decide

- **A link with a stray character deals another shift, and doesn't say so.** `/?shift=42.` opens the plain first screen, and "Open the shop" deals a random shift, whose number isn't shown until the receipt. `42)` and `42/` are ignored too. A friend who's been challenged could play the wrong eight shops.
- **On a short phone that's upright (375 × 553), a pair starts with the pause button and the score scrolled off the top.** The shop and the clock are in view.
- **The gap that README.md names in reason 4 is real, but rare.** In shift 2147483659, pair 5, shopper 5 gets only "No sight line gets here within 2 bounces.", though a longer mirror would expose them. That happened to 3 of about 53,000 safe shoppers, and their answers were right.

### What else was tried, with no bug found

- All 16,000 pairs of 2,000 shifts, 500 each from 0, from 20270101, around 2^31 and just under 2^32, against a separate model of README.md's table of reasons. It checked the answer, the reason and the cross of every shopper, and of six spots on each floor. It differed four times, each for the gap in reason 4.
- In those shops, every fan that can be traced covered just the shoppers and spots that the model said. Nothing panicked on a half-drawn beam, or on a spot at the basilisk's eye or at a mirror's end or middle.
- 120 of those shops, as five full practice lists in Chromium. Each had the same places and answers as the native build, and each list emptied.
- A saved list that's cut short, has a shop twice, has 25 shops or has a bad flip, and a 25th miss. A best score and a sound setting of the wrong type.
- Two timed shifts in a row, with their receipts and best score, and "Challenge a friend". Today's shift at UTC+14, +9 and −11, in Thai, Arabic and Persian locales. Links to shifts 0, 007 and 4294967295.
- Double taps on "Open the shop", "Another shift", "Practice", pause and "Leave the shop". Escape on a notice, a held Enter on the first screen, and keys after a click on the background. Turning the phone in a round, going away and back in a round, and forced colors.

No real phone, other browser or screen reader was tried.
