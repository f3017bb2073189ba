# Reviews

## 2027-01-09, at d1de524

Three bugs were found, all in how the page meets a finger or a small screen. None was found in the rules, or in what's saved.

### What was tried

The built site was driven in Chromium, with a mouse and with an emulated touch screen. Nothing was tried on a real phone.

- 1,500 random knocks, nudges, take-backs, hints, visits and reloads over the ten floors. The bar, the dead ends and the stars agreed with a model that was written for this review.
- Eighteen odd links, keys behind *How to play*, Caps Lock, dragging off the stage and back, and sliding the bar's length too far and back. All were right.
- 400 finished guests (a knock took 0.1 s), and eight drafts of 32 to 36 beats that can't be filled (0.2 s each).
- Two tabs, full and refused storage, a damaged save, a killed browser, and a tab on an old build.
- More than twenty screen sizes, and double presses on the floors, the guests, Play and the way on.

### Bugs, worst first

**1. A double click or double tap that opens a flat also knocks there, and can cost the star.**

- Input: at 1280 by 800, open `/?bar=12&taps=1,2`, knock on 1, go to the studio, and double-click the middle of the guest's row.
- Right: the guest opens as it was left, `AA..........`, with its star within reach. README.md says that choosing a flat isn't a move, nor is Play, and that a half-played round comes back as it was.
- Seen: the bar is `AA...BB.....`, and the page calls a dead end. Take back, and knocks on 3, 5, 7, 9 and 11, fill the bar with no star.
- Also by touch, at 390 by 844. Knock on 1 on floor 6, go to floor 1, scroll to the bottom, and double-tap floor 6. It opens with a second knock, on 13, at a dead end, and is saved with its star lost.
- Also on Play. At 1280 by 800, switch on beat 2 of the first draft and double-click Play. The new guest opens on `A..........A`, and not on an empty bar.

**2. On a large phone held sideways, the message and every button are off the screen.**

- Input: at 956 by 440, the screen of an iPhone 16 Pro Max, go to floor 10 and knock on 11.
- Right: the bar, the message, Earlier and Later are all on the first screen. The ticket asks for that "on a phone, upright or sideways", and README.md promises it with no limit on width.
- Seen: the list of floors is beside the stage, as on a desktop. The message starts 449 pixels down and the buttons 515, so Earlier, Later, Knock now and any dead end's message need a scroll.
- The same happens at 952 by 427, 960 by 432, 998 by 448, 998 by 368 and 1096 by 411. At 940 by 430 it all fits. A browser that keeps a margin beside the notch may bring a phone under that width.

**3. On a touch screen that's 320 wide, the page scrolls sideways and the end of the bar is cut off.**

- Input: with a touch screen at 320 by 568, go to floor 10 and knock on 11. In a test, call `add_touch_screen()` before the visit, since it fits without one.
- Right: the whole bar and both buttons are on the screen, and the page doesn't scroll sideways. README.md gives 320 by 568 as a size at which Earlier and Later are in view.
- Seen: the page is 343 wide. Beat 36 is wholly off the screen, and Later, Step right, Hint and the message's box are cut at the right. It's as wide on floor 1, and with a guest. At 344 wide it fits.

### Known gaps, for the owner to decide

- **A killed browser loses what was just won.** Floor 1 was finished with its star, and the browser was killed a second later. Nothing had been saved. README.md says "the latest save", but the saves of all three knocks were lost, and Stet's guide says that it can be a minute's worth.
- **A forgotten tab in the attic replaces the round with a later lodger.** Open the attic in two tabs. In one, finish lodger 1 and make three knocks with lodger 2. Knock once in the other, and reload the first. It opens on lodger 1, and the round with lodger 2 is gone without a word. README.md's rules allow that.
- **A second tab can give a lost star back.** With floor 1 open in two tabs, take a hint in one, and knock on 1 in the other. In the first, leave, come back and finish, and it earns the star. That's slight, since Start over does as much.
- **The two lines about a damaged save and a bad link can cover the bar** when both show on a very short screen. At 568 by 320 and 640 by 280, they hide the middle of the bar until a knock is answered.

README.md's limit about a tab from before the studio didn't come about. Such a tab, built with today's Stet, said that it couldn't save, and the guest and its star were kept.
