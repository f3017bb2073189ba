# Reviews

## 2027-01-09, at d1de524

Three bugs were found, all in how the page meets a finger or a small screen. None was found in the rules, or in what's saved.

### What was tried

The built site was driven in Chromium, with a mouse and with an emulated touch screen. Nothing was tried on a real phone.

- 1,500 random knocks, nudges, take-backs, hints, visits and reloads over the ten floors. The bar, the dead ends and the stars agreed with a model that was written for this review.
- Eighteen odd links, keys behind *How to play*, Caps Lock, dragging off the stage and back, and sliding the bar's length too far and back. All were right.
- 400 finished guests (a knock took 0.1 s), and eight drafts of 32 to 36 beats that can't be filled (0.2 s each).
- Two tabs, full and refused storage, a damaged save, a killed browser, and a tab on an old build.
- More than twenty screen sizes, and double presses on the floors, the guests, Play and the way on.

### Bugs, worst first

**1. A double click or double tap that opens a flat also knocks there, and can cost the star.**

- Input: at 1280 by 800, open `/?bar=12&taps=1,2`, knock on 1, go to the studio, and double-click the middle of the guest's row.
- Right: the guest opens as it was left, `AA..........`, with its star within reach. README.md says that choosing a flat isn't a move, nor is Play, and that a half-played round comes back as it was.
- Seen: the bar is `AA...BB.....`, and the page calls a dead end. Take back, and knocks on 3, 5, 7, 9 and 11, fill the bar with no star.
- Also by touch, at 390 by 844. Knock on 1 on floor 6, go to floor 1, scroll to the bottom, and double-tap floor 6. It opens with a second knock, on 13, at a dead end, and is saved with its star lost.
- Also on Play. At 1280 by 800, switch on beat 2 of the first draft and double-click Play. The new guest opens on `A..........A`, and not on an empty bar.

**2. On a large phone held sideways, the message and every button are off the screen.**

- Input: at 956 by 440, the screen of an iPhone 16 Pro Max, go to floor 10 and knock on 11.
- Right: the bar, the message, Earlier and Later are all on the first screen. The ticket asks for that "on a phone, upright or sideways", and README.md promises it with no limit on width.
- Seen: the list of floors is beside the stage, as on a desktop. The message starts 449 pixels down and the buttons 515, so Earlier, Later, Knock now and any dead end's message need a scroll.
- The same happens at 952 by 427, 960 by 432, 998 by 448, 998 by 368 and 1096 by 411. At 940 by 430 it all fits. A browser that keeps a margin beside the notch may bring a phone under that width.

**3. On a touch screen that's 320 wide, the page scrolls sideways and the end of the bar is cut off.**

- Input: with a touch screen at 320 by 568, go to floor 10 and knock on 11. In a test, call `add_touch_screen()` before the visit, since it fits without one.
- Right: the whole bar and both buttons are on the screen, and the page doesn't scroll sideways. README.md gives 320 by 568 as a size at which Earlier and Later are in view.
- Seen: the page is 343 wide. Beat 36 is wholly off the screen, and Later, Step right, Hint and the message's box are cut at the right. It's as wide on floor 1, and with a guest. At 344 wide it fits.

### Known gaps, for the owner to decide

- **A killed browser loses what was just won.** Floor 1 was finished with its star, and the browser was killed a second later. Nothing had been saved. README.md says "the latest save", but the saves of all three knocks were lost, and Stet's guide says that it can be a minute's worth.
- **A forgotten tab in the attic replaces the round with a later lodger.** Open the attic in two tabs. In one, finish lodger 1 and make three knocks with lodger 2. Knock once in the other, and reload the first. It opens on lodger 1, and the round with lodger 2 is gone without a word. README.md's rules allow that.
- **A second tab can give a lost star back.** With floor 1 open in two tabs, take a hint in one, and knock on 1 in the other. In the first, leave, come back and finish, and it earns the star. That's slight, since Start over does as much.
- **The two lines about a damaged save and a bad link can cover the bar** when both show on a very short screen. At 568 by 320 and 640 by 280, they hide the middle of the bar until a knock is answered.

README.md's limit about a tab from before the studio didn't come about. Such a tab, built with today's Stet, said that it couldn't save, and the guest and its star were kept.

## 2027-01-09, a second review, at d365b33

Three more bugs were found. In each, a touch or a click that's meant for something else changes what's saved. None was found in the rules. The code hasn't changed since the review above, so its bugs still stand.

### What was tried

The built site was driven in Chromium, by mouse, keys and an emulated touch screen. Nothing was tried on a real phone, so try bugs 1 and 2 on one.

- 40 lodgers played to the end, in 752 random knocks, nudges and take-backs, with 108 of them at a dead end. The bar and the dead ends agreed with a model that was written for this review.
- 250 drafts of 14 to 36 beats, beyond the 12 that the tests reach. Every verdict agreed with the model, and so did all 139 offered moves.
- Flicks, swipes, pinches, two fingers, and turning the phone during a round.
- Double presses and held keys on Remove, the offered move, Later and the dialogs. A double tap on Remove doesn't get past its question, even where the two buttons overlap.
- Thirteen odd saves, Back and Forward around a link, a slow load, refused copying, and two minutes on a crowded bar, with no leak. All were right.
- Random play at sixteen screen sizes, in which no message moved Later, or put it off the screen. Also larger text, forced colors and a Russian keyboard.

### Bugs, worst first

**1. A touch that only stops the page from scrolling also knocks, and can cost the star.**

- Input: with a touch screen at 390 by 844, knock on 1 on floor 1, and scroll down to the floors. Flick back toward the top. While the page is still gliding, stop it with a finger on the picture, in line with beat 4. Here that was at (230, 60), with about 375 pixels left to scroll.
- Right: the page stops, and the bar is still `AA....`. The same touch on a floor's button only stops the page, and app.tests says that a scroll doesn't knock. On a phone the floors are below the stage, so anyone who looks at them has to scroll back.
- Seen, six times out of six: the bar is `AA.BB.`, and the page calls a dead end. The round is saved with its star lost.

**2. Scrolling the studio with a finger that starts on the slider changes the bar's length, and drops taps for good.**

- Input: with a touch screen at 390 by 844, make a draft of 18 beats with taps on 1, 5 and 9. Put a finger near the left end of the slider's track, at (173, 160), and swipe straight up by 100 pixels, as if to reach the guests.
- Right: the page scrolls, and the draft is as it was. The finger never moved along the slider, and the browser took the touch for a scroll. README.md says that the slider drops taps "only when it's let go".
- Seen: the page scrolls, and the draft is saved as 6 beats with taps on 1 and 5. Lengthening it to 18 doesn't bring the tap on 9 back, and there's no undo. A swipe from further right makes it 20 or 34 beats. It's the same at 360 by 640 and 844 by 390.

**3. A double click on *Back to the broom* knocks on the stage behind it.** This is like the first review's bug 1, but no flat is opened, so a fix for that one could miss it.

- Input: at 1920 by 1000, knock on 5 on floor 1. Open *How to play*, and double-click the middle of *Back to the broom*.
- Right: the instructions close, and the bar is still `....AA`, with its star within reach.
- Seen: the bar is `.BB.AA`, the page calls a dead end, and the round is saved with its star lost. At seven smaller sizes the button wasn't over the stage, and nothing was knocked.

**The first review's bug 3 also reaches wider phones, if the text is larger.** With the browser's font size at 18 pixels, floor 10 is 374 wide on a screen of 360. At 20 pixels it's 406 wide, on a screen of 390 too.

### Known gaps, for the owner to decide

- **A slip of one beat can still cost the star.** On floor 1, knock on 1 and 4, press Earlier, and knock on 5. The bar is full, with no star. That's README.md's open question, and it's the very slip that the ticket wants put right in one press.
- **After zooming in, dragging the picture sideways knocks, and doesn't pan.** At 390 by 844, knock on 1 on floor 10, pinch to about twice the size, and drag left to see the rest of the bar. The view stayed put, and a knock on 14 made a dead end. README.md does say that a slide knocks.
- **A reload straight after opening a friend's link opens floor 1.** The guest is in the studio, as README.md says, but nothing tells a newcomer so.
- **With storage full, the notice covers Knock now, Earlier and Later** at 390 by 664, until it's dismissed.
- **E and L depend on the letter that's typed.** On a Russian layout the L key does nothing, and nor does Shift with L on an English one.
- **With forced colors, as in Windows' high contrast, the dots that spell out the figure can't be seen.** The bar and its letters can.
