# Broom and Tap Shoes

This is a silent rhythm game, played in a web page. You knock on the ceiling with a broom, and the neighbor upstairs answers with a short tap figure, which repeats forever along a looping bar. Your goal is to place your knocks so that the answers fill every beat exactly once. The bar then curls into a ceiling rose, and the whole building dances on the roof.

There are ten floors, whose figures get longer and gappier as you climb. The attic has an endless supply of lodgers, and in the studio you can make up a figure and send it to a friend.

## Run it, and play a round

The game is written in Stet, and draws with HTML and SVG. Run these from the top of the project.

    stet run --watch    # serves the game at http://127.0.0.1:8080
    stet test           # runs the tests, some of them in Chromium
    stet prove          # proves the claims
    stet release        # writes the site to site/dist

Open that address. With nothing saved, you start on floor 1, where Little Pip answers each knock with two taps in a bar of six beats. Click the numbered tiles in this order. A letter stands for an answer, and a dot for an empty beat.

| Click | The bar | The page says |
|-|-|-|
| 6 | `A....A` | 2 of 6 beats filled. 2 knocks to go. |
| 4 | `A..BBA` | 4 of 6 beats filled. 1 knock to go. |
| 2 | `ACCBBA` | Every beat, once. The whole building is dancing! That earns a star. |

The first answer wrapped around the end of the bar. Now press *On to floor 2*.

## What's proved, and what's only tested

The proofs are about the functions that decide [the rules](#the-rules), for every figure, move, save and link.

- **A round.** Every answer is the same figure, shifted, and no two land together. Knocks and nudges are refused, and dead ends and full bars are called, exactly when the rules say. The search that decides this always ends. Hints, counts, and the beats reported as clashing or out of reach are right, a hint or a refusal is never left over from an earlier bar, and each answer has its own letter.
- **The figures.** Every neighbor, lodger and guest has a figure that can fill its bar, and that's the figure that is played in their flat. The build tries every figure that a lodger could have, and the proof shows that it missed none.
- **Stars and roses.** They're won just as the rules say, by that floor or guest alone, and no move takes one away. Remove forgets one guest and no other, and only after a yes. That it's the guest who was asked about is only tested.
- **Kept rounds.** One comes back with the same knocks and the same chance of a star, and only if play could have made it. Keeping it changes no other flat. A flat is marked exactly when it would open on one. Telling one floor's round from another's is only tested.
- **The way on.** It always leads somewhere else, and passes over no unfinished floor. That a guest's opens the studio is only tested.
- **A damaged save.** Of the parts that are found in it, every good one is kept and every bad one is dropped. Finding them in the text is only tested.
- **The studio.** Editing changes only the beats that it should, the verdict is right, and no figure that it refuses can be a guest. No guest is listed twice. The move that it offers is the first that passes its check. That the check passes just the moves that work is only tested, in bars of up to 12 beats.
- **Links.** A `bar` and `taps` bring a guest exactly when they spell out its figure, and those written for a guest bring that guest. Putting them in an address, and finding them there, is only tested.
- **The light.** It stays inside the bar, the lit beat is the one under it, and a beat lasts from a quarter of a second to four seconds, given ten frames a second. The speed of each pace is only tested.

The proofs take one move at a time, and assume that calls return and that the search, which goes one call deeper for each knock, has enough stack. They don't say that the browser keeps what's saved. The compiler checks that only `save`, in store.stet, writes to storage.

**Everything else is only tested:** what the keys, buttons and touches do, what the page draws and says, what's written to storage and read back, and what fits a screen.

- Random play is compared with plain models: one tab on the first two floors in game.tests, two tabs and the attic in returning.tests, and the list of guests in guest_list.tests.
- The search is compared with trying everything in bars of up to 8 beats, and the studio's verdict in bars of up to 12.
- A save is cut short, and has a character lost, changed or added, at every position.
- Every floor is played in time at the lively pace, with 200 ms to react.
- Dozens of screen sizes are tried, with a touch screen and without.
- Tests also see that each floor's figure is longer and gappier than the last, that the answers' colors differ, that a guest keeps its name and looks, and that the first thousand lodgers all differ.

A test can't enlarge the text or flick the page, so those were checked by hand, and the scenery by eye. Stet's pages are experimental. This one has been tried only in Chromium, and never on a real phone or with a screen reader.

## The rules

These add to the brief in SPEC.md. A *flat* is a floor, the attic or a guest.

### A round

- An answer is the figure, starting on the beat that was knocked and wrapping around the bar. It repeats in every lap, and a later knock leaves it as it was. Every figure fills its bar in eight knocks or fewer.
- A knock whose answer would land with another is refused, and costs nothing.
- A dead end is called as soon as no further knocks could fill the bar, and no knock is taken while it lasts. Taking back one knock always gets out of it.
- The only ways to be rid of an answer are *Take back*, which removes the latest knock, and *Start over*.
- An open round always has a hint, which moves the broom to a beat from which the bar can still be filled.
- *Earlier* and *Later* nudge the latest knock by one beat around the bar, whenever there's a knock and the bar isn't full, even at a dead end. The answer keeps its letter and color, and the broom goes with it.
- If another answer is in a nudge's way, the bar and the broom stay as they are. The page says "No room to nudge it there.", and goes on to call any dead end.
- The message of a hint, a clash or a refused nudge is true of the bar on show. An answered knock, a nudge that's made, Take back, Start over or leaving the flat clears it.

### Stars, and the way on

- Every floor is open from the start. Lodgers come in no order of difficulty, and a name or a figure can come again.
- Filling the bar of a floor or a guest gives it a rose, made of those knocks, in place of any earlier one. Filling a lodger's bar brings the count of lodgers met up to that lodger's number, as far as 4,294,967,295.
- A floor or a guest earns its star by a round with no hint and no dead end since its fresh start. No move takes away a rose or a star, or lowers the count.
- Start over is a fresh start, even after hints, and so is opening a flat that keeps no half-played round, such as a floor that was left full. Taking back every knock isn't one, and nor is nudging out of a dead end, or leaving a half-played round.
- From a floor, the way on leads to the next unfinished floor above, or else the lowest below, or else the attic. From a guest, it leads to the studio. From a lodger's full bar, it leads to another lodger, as the attic's own button does.

### Keys and pointers

- To knock on a beat, click it, or slide a finger to it and let go, or use ← → and Enter. Dashes show where the answer would land, and a cross where it would clash.
- To knock in time, press Space or *Knock now* as the light passes. The beat that counts is the one that's lit as the press begins.
- At *Still* there's no light, and Space knocks where the broom is. The pace starts there if the device asks for reduced motion.
- An upright phone has *Step left* and *Step right* to move the broom, and *Knock here* to knock where it is, at any pace.
- **E** and **L** nudge, **Z** takes back, **R** starts over, **H** gives a hint, and **N** takes the way on. **P** stops the light, or starts it again at the pace that it had. Holding a key down does no more than pressing it.
- Pressing a control doesn't scroll the page. The way on's button brings the picture into view, but N leaves the page where it is, unless it opens the studio.

The picture and the studio's slider ignore a press that begins within 0.45 seconds of the page opening a flat or the studio, closing a dialog, or scrolling by finger or wheel. Loading the page opens a flat, and so does choosing the one that's already open.

- An ignored press changes nothing, however long it's held. A mouse still moves the broom by passing over the picture.
- A press on the picture is also dropped if one of those things happens before it's let go.
- A knock starts no wait, so quick clicks from beat to beat all count. Keys and buttons never wait, though Stet drops the second half of a double press on a button that has just come under it.

### The studio, guests and links

The studio is below floor 1. Going there is leaving the flat, and the game's keys do nothing there.

- Its draft is a bar of 4 to 36 beats, with a tap on beat 1 and any others that you switch on. It starts as 12 beats with one tap.
- Shortening the bar drops the taps beyond it, and the slider does so only when it's let go. A touch that starts on the slider and scrolls the page, or is interrupted, changes nothing.
- The studio says the first of these that applies: there's only one tap, the taps can't share the beats evenly, it wouldn't take 2 to 8 knocks, no knocks can fill the bar, or the figure fills it. Only the last offers Play, and it never shows which knocks. So a lone tap is refused, even where it would fill its bar.
- If no knocks can fill the bar, it offers to move one tap other than the first to an empty beat: the earliest tap that mends the figure, to the earliest beat. If there's none, it says so.
- Play brings in a guest. The same bar and taps are always the same guest, with the same name and looks, though two guests may share a name. Editing the draft never changes one. A guest is neither a floor nor a lodger, even with a floor's figure.
- The studio lists every guest once, newest first. Playing a listed figure leaves the order alone.
- Remove asks first, and then forgets that guest, with its rose, star and round. Another tab that's playing it plays on, and its next move lists the guest again, as the newest.

With a guest, *Copy link* copies the page's address, ending like `?bar=18&taps=1,5,9`, or shows it if copying is refused. It holds the figure alone.

- Opening a link lists its guest, if new, and opens it with whatever this browser has kept for it. It leaves the draft alone. The link acts once, and is then taken out of the address.
- The bar and the taps are written in digits, and the taps rise from 1 and stay inside the bar. Other parts of an address are ignored, and so is a second `bar` or `taps`.
- If a link lacks one part, breaks that form, or has a figure that the studio would refuse, nothing saved changes. The page opens as usual, and says "That link's figure can't be played." until a new knock is answered or you go elsewhere.

### What's kept

The browser keeps the roses and stars, the count of lodgers, the list of guests, the draft, and each flat's half-played round.

- A round is *half-played* if its bar isn't full, and it has a knock or has lost its star. It comes back after a visit elsewhere or a reload, with its knocks in order, any dead end, and its star within reach or lost. The broom is at the last knock. The building and the studio's list mark each flat that keeps one.
- A *move* is an answered knock, a hint, or a nudge, Take back or Start over that changes the round. Nothing else is one, not even Play or opening a link.
- A flat keeps only the round of its latest move, whichever tab made it. So a move in another tab replaces that round, and its lost star with it.
- The attic keeps one round, whoever the lodger is, and opens on it. Otherwise it opens on the first lodger who hasn't been met.
- A reload opens the flat of the latest move, if that round is half-played. Otherwise it opens the lowest unfinished floor, or the attic if there's none.
- Choosing the floor that's already open changes nothing, and nor does choosing the attic from a half-played round there.
- Two tabs share one draft, but neither changes the bar that the other is showing.
- While storage is full or refused, the page says so, and moves are kept only until a reload.

If a save is damaged, as little is lost as can be.

- Each finish (a rose and its star), each kept round, each guest, the draft and the count of lodgers stand or fall alone, even if the save is cut short or is no longer JSON. A damaged one counts as never saved.
- A finish that doesn't fill its bar is damaged. So is a round that play couldn't have left half-played, and a guest whose figure the studio would refuse. A name that the game doesn't know is reported as damage too.
- A guest whose place in the list is damaged is listed again, as the newest, if its finish or its round is good.
- The page says "Some saved progress couldn't be read." That line stays, through reloads too, until a new knock is answered in any tab. It doesn't come back for the same damage.
- The next save copies the damaged text to the key `progress.unread`, and only then writes over it.

### Small screens

- On a phone, the bar, the message, Earlier and Later share the first screen. Where height is lacking, the rooms are cropped and the party is scaled down. The tiles keep their width, the whole rose shows, and the sky and roof reach the edges.
- A window that's wider than it's high, and at most 500 pixels high, is a phone held sideways if it has a touch screen or is at most 940 wide. There all the buttons are on the first screen too, and so are the rose and the way on. The title, *How to play* and the floors are below, and the line about the neighbor is left out.
- From 320 pixels wide, with a font size of 16 to 20 pixels, the bar and every button fit the width, with their words whole. With larger text, the page may need scrolling down.
- On a narrow phone, held either way, the buttons under the picture lose their icons. Upright, the way on and Remove may get a line of their own.

## Limits and known gaps

- A browser that's killed may lose several recent saves, and two tabs that save in the same instant may lose one.
- Storage is trusted about stars, hints and the count of lodgers, so someone who edits it can give themselves a star or a lodger.
- The page tells a stray press by time alone. One that was meant, but came too soon, has to be made again. A slow double click still knocks, and so does a finger that arrives 0.45 seconds after a glide has ended.
- When the page is zoomed in, a sideways drag on the picture knocks, and doesn't pan.
- With forced colors, the dots that spell out the figure can't be seen.
- E and L need a Latin keyboard layout, and no Shift.
- On a short screen, the notice of full storage can cover a row of buttons, and the lines about a damaged save and a bad link can together cover the bar.

## The code

The code is in site/src, with each file's styles beside it. The shared colors are in site/style.css, and each kind of screen is named in site/screens.css, by Tailwind's `@custom-variant`.

| Part | Files |
|-|-|
| The rules | figure, search, counting, round, play, progress, finishes, drafts, guest_book, links, saves |
| The cast | flats, neighbors, lodgers, seeds, guests, picking, looks, voices |
| Geometry, time and wording | layout, timing, choreography, ring, words |
| State | game, store, tempo, settling, screens |
| What the player does | going, focus, keys, pointing |
| The page | app, billing, commentary, controls, building, help, dialogs, notices, bookmark, keepsakes |
| The studio | studio, guest_list, sharing |
| The stage | stage, rooms, bar, plaster, troupe, dancer, sweeper |
| The party | party, roof, rose |

Most tests are beside the file that they test. The others are named for their subject: stars, attic, nudging, returning, damage, presses, upright and sideways. Their helpers are in playing.tests, measuring.tests and places.tests.

The page uses Stet's look, icons, dialog, shortcuts and list_keys, and a toast to say that a link was copied. It leaves extra/undo, because a round's list of knocks is already its history. It leaves tooltips, since every button but the slider's − and + has its words on it, and uses no toast for what the game says, which has to stay in view beside the bar. It leaves extra/data_table, because the guests are a list of buttons with no columns to sort or filter.
