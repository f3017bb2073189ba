# Broom and Tap Shoes

A silent rhythm game. Each knock on the ceiling sets off the upstairs dancer's signature figure, which loops for good as puffs of plaster along a bar. Add knocks until the copies interlock and fill every beat once. The bar then curls into a ceiling rose, and the whole building dances on the roof.

There are ten floors, with longer and gappier figures as you climb, an attic with an endless supply of made-up ones, and a studio in which to make up your own and send it to a friend.

    stet run --watch    # serves it at http://127.0.0.1:8080
    stet test           # runs the tests, some of them in Chromium
    stet prove          # proves the claims
    stet release        # writes the site to site/dist

It's written in Stet, and draws with HTML and SVG. Stet's pages are experimental, and this one has only been tried in Chromium.

## How to play

- **Knock on a beat:** click it, or slide a finger to it and let go, or use ← → and Enter. Dashes show where the answer would land, and a cross where it would clash.
- **On an upright phone,** *Step left* and *Step right* move the broom, and *Knock here* knocks where it is, at any pace.
- **Or knock in time:** press Space or *Knock now* as the light passes. The beat that counts is the one that's lit as the press begins.
- **One beat off?** *Earlier* and *Later*, or **E** and **L**, nudge the latest knock by a beat, wrapping around the bar. Holding a key down nudges once.
- **Z** takes back the last knock, **R** starts over, **H** gives a hint, **P** stops or starts the light, and **N** goes on once the bar is full. Holding one of these down does no more than pressing it, and the light starts again at the pace that it had.

Where the brief is silent, the page decides as follows.

- The brief's "later neighbors" are the ten floors. Lodgers are visitors, and come in no order of difficulty.
- A figure's first tap falls on the beat that was knocked.
- A knock whose answer would land with another is refused, and costs nothing.
- An answer repeats forever in play, and never stops. Only the latest can be moved, by a nudge. The only way to be rid of one is to rewind the game, by taking back the latest knock or starting over.
- A dead end is called as soon as there is one, and no more knocks are taken until you rewind or nudge out of it.
- Every floor is open from the start. Finishing one from a fresh start with no dead end and no hint earns its star. Hints, then Start over and a clean round, earn it too, since learning a figure is fair.
- If the device asks for reduced motion, the pace starts at *Still*. There's no light then, and Space knocks where the broom is.
- On a phone held sideways, however wide, the bar, the message and the buttons share the first screen, and so do the rose and the way on. The rooms are cropped and the party is scaled down, but the tiles keep their width. The title, *How to play* and the floors are below, and the line about the neighbor is left out. So are the buttons' icons, on a narrow one. A window that's at most 500 pixels high counts as such a phone if it has a touch screen, or is at most 940 wide.
- From 320 pixels wide, with a font size of 16 to 20 pixels, the bar and every button fit the width, with their words whole. On a narrow upright phone the buttons under the picture lose their icons, and the way on and Remove may get a line of their own. With larger text, the page may need scrolling down.

## Presses that weren't meant

**The picture and the studio's slider ignore a press that begins within 0.45 seconds of the page opening a flat or the studio, closing a dialog, or scrolling by finger or wheel.** Loading the page opens a flat, and so does choosing the one that's already open.

- An ignored press changes nothing on the bar or in the save, however long it's held. A mouse still moves the broom by passing over the picture.
- A press on the picture is also dropped if one of those things happens before it's let go.
- A knock starts no wait, so quick clicks from beat to beat all count. The keys and buttons never wait, though Stet drops the second half of a double press on a button that has just come under it.
- **The limit** is that the page goes by time alone. A press that was meant, but came that soon, has to be made again. A double click that's slower than 0.45 seconds still knocks, and so does a finger that arrives that long after a glide has ended.

## Nudging

Earlier and Later are offered whenever there's a knock and the bar isn't full, in any flat and at any pace. On a phone, upright or sideways, they share the first screen with the bar and the message. To make room on a short upright one, the rooms are cropped and the party is scaled down, with its sky and roof still reaching the edges.

- The answer keeps its letter and color, and the broom goes to the new beat. The beats that it's leaving aren't in its way. Take back removes the nudged knock, and the one before it is then the latest.
- If another answer is in the way, the bar and the broom stay as they are, and the page says "No room to nudge it there." At a dead end, it goes on to call the dead end too.
- A nudge costs the star only if it makes a dead end. A nudge out of a dead end lifts the dead end, but doesn't win the star back.
- It isn't a new knock, so the line about a damaged save or a bad link stays.

## The studio, guests and links

The studio is below floor 1. Its draft is a bar of 4 to 36 beats, with a tap on beat 1 and any others that you switch on. It starts as 12 beats with one tap. Shortening the bar drops the taps beyond it, and the slider does so only when it's let go. A touch that starts on the slider and scrolls the page, or is interrupted, leaves the draft, the slider and its number as they were.

- The studio says the first of these that applies: there's only one tap, the taps can't share the beats evenly, it wouldn't take 2 to 8 knocks, no knocks can fill the bar, or the figure fills it. Only the last offers Play, and it never shows which knocks.
- A lone tap is refused, in a link too, even though it would fill a bar of 4 to 8 beats.
- If no knocks can fill the bar, it offers to move one tap other than the first to an empty beat: the earliest tap that mends the figure, to the earliest beat. Otherwise it says that moving one won't.
- Play brings in a guest. The same bar and taps are always the same guest, with the same name and looks, though two guests may share a name. Editing the draft never changes one.
- A guest plays as a floor does, with its own rose, star and half-played round. It counts as neither a floor nor a lodger, even with a floor's figure, and its way on leads to the studio.
- The studio lists every guest, newest first. Playing a listed figure leaves the order alone.
- Remove asks first, and then forgets that guest's rose, star and round. Another tab that's playing it plays on, and its next move lists the guest again, as the newest.
- Going to the studio is leaving the flat, and the game's keys do nothing there.

With a guest, *Copy link* copies the page's address, ending like `?bar=18&taps=1,5,9`, or shows it if copying is refused. It holds the figure alone.

- Opening a link lists its guest, if new, and opens it with whatever this browser has kept for it. It leaves the draft alone.
- A link acts once, and is then taken out of the address. Opening it isn't a move, so a reload before the first knock or hint opens elsewhere, and the guest waits in the studio.
- The bar and the taps are written in digits, and the taps rise from 1 and stay inside the bar. Other parts of an address are ignored, and so is a second `bar` or `taps`.
- If a link lacks one part, breaks that form, or has a figure that the studio would refuse, nothing saved changes. The page opens as usual, and says "That link's figure can't be played." until a knock is answered or you go elsewhere.

## What's kept

The browser keeps the latest rose and the star of each floor and guest, the number of lodgers met, the list of guests, the draft, and each flat's half-played round. Here each guest counts as a flat.

- A round is half-played if its bar isn't full, and it has a knock or has lost its star. It comes back after a visit elsewhere or a reload, with its knocks in order, any dead end, and its star within reach or lost. The broom is at the last knock. The message of a hint, a clash or a refused nudge doesn't come back. The building and the studio's list mark each flat that keeps one.
- So leaving a half-played round isn't a fresh start, and Start over is. A floor that was left with its bar full opens empty and fresh.
- The attic keeps one round, with its lodger, and opens on it, by its own button or by the way on. Otherwise it opens on the first lodger who hasn't been met. From a lodger's full bar, both always lead to another lodger.
- A move is an answered knock, a hint, or a nudge, Take back or Start over that changes the round. Choosing a flat isn't one, and nor is a refused knock or nudge, editing the draft, Play or Remove.
- A reload opens the flat of the latest move, if that round is half-played. Otherwise it opens the lowest unfinished floor, or the attic if there's none.
- With two tabs, neither changes the bar that the other is showing. In one flat, the round with the latest move is the one kept. Choosing the floor that's already open changes nothing, and nor does choosing the attic from a half-played round there. The tabs share one draft.

A save can be damaged, and then as little is lost as can be.

- Each finish, each kept round, each guest, the draft and the count of lodgers stand or fall alone, even if the save is cut short or is no longer JSON. A damaged one counts as never saved, and if none can be read, the game starts afresh.
- A finish that doesn't fill its bar is damaged. So is a kept round that play couldn't have left half-played, such as one with a clash, or with a dead end and its star. So is a guest whose figure the studio would refuse. A name that the game doesn't know is reported as damage too.
- A guest whose place in the list is damaged is listed again, as the newest, if its finish or its round is good.
- The page then says "Some saved progress couldn't be read." That line stays, through reloads too, until a knock is answered in any tab. It doesn't come back for the same damage.
- The next save copies the damaged text to the key `progress.unread`, and only then writes over it.

There are three limits. A browser that's killed may lose several recent saves, and not only the latest, and two tabs that save in the same instant may lose one. While storage is full or refused, the page says so, and moves are kept only until a reload. And a tab that's still running a build from before the studio takes guests and the draft for damage, and leaves them only in `progress.unread` when it saves.

## The rules, and what's proved

These are proved for every figure and every bar, in figure.stet, search.stet and round.stet.

- **Every answer is the same figure,** shifted by a whole number of beats and wrapped around the bar.
- **An answer repeats forever.** It taps on the same beats in every lap, and a later knock leaves the earlier ones as they were.
- **No two answers land together.** While a round is open, a knock is refused exactly when they would.
- **A nudge moves only the latest answer, by one beat around the bar, and it's still the same figure.** It never adds or loses a knock. It's made exactly when there's a knock, the bar isn't full and no other answer is in the way, and otherwise the round is unchanged.
- **Every figure that can be played can fill its bar exactly.** A round can't be made from one that can't.
- **A dead end is called when, and only when, no further knocks could fill the bar.** The search that decides this always ends, and taking back one knock always gets out of a dead end.
- **A round is complete exactly when every beat is tapped once.**
- **An open round always has a hint,** and the bar can still be filled after following it.
- The beats that are reported as clashing, or as out of reach, are exactly those that are.
- The counts of beats filled and of knocks to go are right.

These are proved for every move in every flat, in play.stet and voices.stet.

- **A round can earn a star exactly when it has had no hint and no dead end since its fresh start.** Starting over is a fresh start. Taking back every knock isn't one, and nor is nudging out of a dead end, or choosing the flat that's already open.
- **A hint, a clash or a refused nudge that's on show is true of the bar as it is now.** A knock that's answered, a nudge that's made, a take-back and a fresh start each clear it.
- **The figure on the bar is that of the floor's neighbor, of that visit's lodger, or of that guest.**
- **Each answer has a letter of its own,** since no bar that's offered takes more than eight knocks.

These are proved of each change to the saved progress, whatever it held before, in progress.stet.

- **A floor has a rose exactly when its saved knocks fill that floor's bar,** and the rose is made of those knocks. It has a star only if it has a rose.
- **Filling a floor's bar gives a star exactly when the round could still earn one,** and only to that floor. It leaves the other floors' roses alone.
- **No move takes away a star or a finished floor, or lowers the count of lodgers met.** Filling a lodger's bar brings the count up to that lodger's number, as far as 4,294,967,295.
- **A half-played round that's kept comes back with the same knocks, and the same chance of a star.** It's where the page opens next, and in the attic, it's where the attic opens. Keeping it changes no rose or star, and every other flat still opens as it would have. Telling one floor's round from another's is only tested.
- **A round that has lost its star doesn't get it back by being left,** unless the bar was full. A flat opens fresh if its latest round wasn't half-played.
- **A saved round is picked up only if play could have made it,** so all the rules above hold for it too: no two of its answers land together, and its dead end is called just when there is one.
- **Of the parts that are found in a damaged save, every good one is kept and every bad one is dropped,** whatever is wrong with the others. Finding them in the text is only tested.
- **The way on always leads somewhere else.** From a floor, it leads to the next unfinished one above, or else the lowest below, and to the attic only when there's neither. From a guest, it leads to no flat. That the page then opens the studio is only tested.
- **A flat gets the half-played mark exactly when it would open on such a round.**

These are proved for every draft, guest and link, in drafts.stet, guests.stet, guest_book.stet, links.stet and progress.stet.

- **The studio accepts a figure exactly when it has more than one tap and can fill its bar in 2 to 8 knocks.** The number of knocks is right, and a figure that's refused gets the first reason that applies. Putting them in words is only tested.
- **No other figure can be a guest,** whether it comes from Play, a link or a save. The type of a guest rules it out, and that's checked whenever one is made or read.
- **To mend a figure, the studio offers the first move that passes its check:** the earliest tap, to the earliest beat. It offers none only if none passes. That the check passes just the moves that work is only tested, in bars of up to 12 beats.
- **Switching a beat changes only that beat, and shortening the bar drops only the taps beyond it.** Saving the draft changes nothing else.
- **Nothing but Remove takes away a guest, or its rose or star.** Listing a guest changes no rose, star, round or count, and puts it at the top only if it's new. No guest is listed twice.
- **A guest's rose and star are won as a floor's are,** and go to that guest alone. A move lists its guest.
- **Remove forgets that guest's rose, star and round, and nobody else's.** It happens only after the player has said yes, which is proved in app.stet. That it's the guest who was asked about is only tested.
- **A link's `bar` and `taps` bring a guest exactly when they spell out its figure,** and the ones that are written for a guest bring that guest. Putting them in an address, and finding them there, is only tested.

And these are proved in lodgers.stet, seeds.stet and timing.stet.

- **There's a lodger for every visit, whose figure can fill its bar.** The build tries every figure that could be made up, and fails if one can't be played. The proof shows that it missed none.
- **While the light moves, a beat lasts from a quarter of a second to four seconds,** as long as the browser draws at least ten frames a second. The light stays inside the bar, and the lit beat is the one under it. The speed of each pace is only tested.

### Where the proofs stop

- They're about the rules, and not about the keys, buttons and taps that call on them, or what the page draws and says. The compiler does check that only `save`, in game.stet, writes to storage. That it adds to what's there, and wipes nothing, is only tested.
- They take it that the calls in a claim return, and that the search doesn't run out of stack. It goes one call deeper for each knock.
- They're about one move at a time. A flat keeps only the round of its latest move, so a move in another tab replaces that round, and its lost star with it. In the attic, that's so even if the other tab has another lodger.
- Storage is trusted about a star that's saved beside knocks that fill the bar, about whether a kept round has had a hint or an earlier dead end, and about the count of lodgers. Someone who edits it can give themselves a star or a lodger. A kept round that's damaged counts as never saved, so its star is within reach again.
- They don't say that the browser keeps what's saved. A damaged save, full storage or a killed browser can still cost a star, a rose, a round or a guest. See *What's kept*.

## What's only tested

- That each key and button makes the right move, that a button is offered when its move can be made, and that each move is saved, and reads back. On the first two floors, random play and reloads are compared with a plain model of the rules, in game.tests.
- That a refused nudge saves nothing and leaves the broom alone, and that any other is saved and takes the broom with it.
- That Earlier and Later are in view on an upright phone, at six sizes from 320 by 568 to 390 by 844.
- That a flat opens as its latest move left it, with two tabs and in the attic too. Random play is compared with what each tab showed, in returning.tests.
- That choosing the open flat keeps a half-played round, and that pressing a control doesn't scroll the page.
- That the page shows what the rules work out: the tiles, letters, preview, puffs, arcs, dancers, roses, stars and messages, and the broom's label for screen readers.
- That all that play needs is in view in every flat, at five sizes of a phone held sideways, from 640 by 360 to 932 by 430. With a touch screen, floor 10 or a guest is tried at 21 more, up to 1400 wide.
- That the bar and every button fit an upright phone, in narrow.tests. A test can't set the browser's font size, so narrower screens stand for larger text. Sizes of 18 and 20 pixels were checked by hand.
- That the party's sky and roof reach the picture's edges, and the whole rose shows.
- That the picture and the slider ignore a press until the page has settled, and take one after half a second, in presses.tests. A test's finger can't flick or leave the page zoomed in, so stopping a real glide was checked by hand, with Chromium's emulated touch. Nothing has been tried on a real phone.
- That a touch that scrolls from the slider leaves the draft alone.
- That the eight answers' colors differ. The test reads them from style.css.
- The pointer and touch, that the browser's frames drive the light, and that a knock in time falls on the lit beat. Every floor is played in time at the lively pace, with 200 ms to react.
- Saving, reloading, two tabs at once, and storage that's full.
- That the parts of a damaged save are found, that its text is set aside, and when the line about it shows. One save is cut short, and has a character lost, changed or added, at every position.
- That the studio's controls edit the draft, and that it shows the verdict, the move and the list. Random play, links and Remove in three tabs are compared with a plain model, in guest_list.tests.
- That a figure's guest keeps its name and looks. One is written out in guests.tests, so that a change to the lists of names is noticed.
- Copying a link, showing it when copying is refused, that it acts once, and that a bad one saves nothing.
- That the half-played marks show, and at 390 by 844, the broom's buttons and the size of the studio's beats.
- That each neighbor's figure is longer and gappier than the last. That it fills its bar in eight knocks or fewer is checked by the build.
- That lodgers differ. No two of the first thousand are the same, though a name or a figure can come again.

The search is also compared with trying every set of knocks, for every figure in a bar of up to 8 beats, and so are the studio's verdict and its move, up to 12. How the scenery looks was only checked by eye, and the labels for screen readers haven't been tried with one.

## The code

Everything is in site/src, with each file's tests and styles beside it.

| Part | Files |
|-|-|
| The rules | figure, search, counting, round, play, progress, drafts, guest_book, links |
| The cast | flats, neighbors, lodgers, seeds, guests, looks, voices |
| Geometry, time and wording | layout, timing, choreography, ring, words |
| State | game, saves, tempo, settling |
| The page | app, billing, commentary, controls, building, help, notices, bookmark |
| The studio | studio, guest_list, sharing |
| The stage | stage, rooms, bar, plaster, troupe, dancer, sweeper |
| The party | party, roof, rose |

The page uses Stet's look, icons, dialog, shortcuts and list_keys, and a toast to say that a link was copied. It leaves extra/undo, because a round's list of knocks is already its history, and taking one back is covered by the round's claims. It leaves tooltips too, and uses no toast for what the game says, since that has to stay in view beside the bar, and every button but the slider's − and + has its words on it. The guests are a list of buttons in a fixed order, with no columns to sort or filter, so it leaves extra/data_table.
