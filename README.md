# Broom and Tap Shoes

A silent rhythm game. Each knock on the ceiling sets off the upstairs dancer's signature figure, which loops for good as puffs of plaster along a bar. Add knocks until the copies interlock and fill every beat once. The bar then curls into a ceiling rose, and the whole building dances on the roof.

There are ten floors, with longer and gappier figures as you climb, and an attic with an endless supply of made-up ones.

    stet run --watch    # serves it at http://127.0.0.1:8080
    stet test           # runs the tests, some of them in Chromium
    stet prove          # proves the claims
    stet release        # writes the site to site/dist

It's written in Stet, and draws with HTML and SVG. Stet's pages are experimental, and this one has only been tried in Chromium.

## How to play

- **Knock on a beat:** click it, or slide a finger to it and let go, or use ← → and Enter. Dashes show where the answer would land, and a cross where it would clash.
- **Or knock in time:** press Space or *Knock now* as the light passes.
- **Z** takes back the last knock, **R** starts over, **H** gives a hint, **P** stops or starts the light, and **N** goes on once the bar is full.

Where the brief is silent, the page decides as follows.

- A figure's first tap falls on the beat that was knocked.
- A knock whose answer would land with another is refused, and costs nothing.
- An answer never stops or moves while you play on. The only way to be rid of one is to rewind, by taking back the latest knock or starting over.
- A dead end is called as soon as there is one, and no more knocks are taken until you rewind.
- Every floor is open from the start. Finishing one from a fresh start with no dead end and no hint earns its star.
- The browser keeps each floor's latest rose, the stars and the number of lodgers met. It doesn't keep a half-played round.
- If the device asks for reduced motion, the pace starts at *Still*. There's no light then, and Space knocks where the broom is.

## The rules, and what's proved

These are proved for every figure and every bar, in figure.stet, search.stet and round.stet.

- **Every answer is the same figure,** shifted by a whole number of beats and wrapped around the bar.
- **An answer repeats forever.** It taps on the same beats in every lap, and a later knock leaves the earlier ones as they were.
- **No two answers land together.** While a round is open, a knock is refused exactly when they would.
- **Every figure that can be played can fill its bar exactly.** A round can't be made from one that can't.
- **A dead end is called when, and only when, no further knocks could fill the bar.** The search that decides this always ends, and taking back one knock always gets out of a dead end.
- **A round is complete exactly when every beat is tapped once.**
- **An open round always has a hint,** and the bar can still be filled after following it.
- The beats that are reported as clashing, or as out of reach, are exactly those that are.

In progress.stet it's proved that recording a finish never takes a star away, and adds one only for that floor, and only if the round is reported as flawless.

## What's only tested

- That the page shows what the rules work out: the tiles, preview, puffs, arcs, dancers, rose and messages.
- The pointer, touch and keys, the light's timing, and which beat a knock in time falls on.
- Noticing that a round was flawless, saving, two tabs at once, and damaged storage.
- That each neighbor's figure is longer and gappier than the last.
- That making up a lodger always succeeds. Each made-up figure is checked when it's made, so one that couldn't fill its bar would be an error, and would never be offered.

The search is also compared with trying every set of knocks, for every figure in a bar of up to 8 beats. How the scenery looks was only checked by eye, and the labels for screen readers haven't been tried with one.

## The code

Everything is in site/src, with each file's tests and styles beside it.

| Part | Files |
|-|-|
| The rules | figure, search, round, progress |
| The cast | neighbors, lodgers, looks |
| Geometry, time and wording | layout, timing, choreography, ring, words |
| State | game, tempo |
| The page | app, billing, commentary, controls, building, help |
| The stage | stage, rooms, bar, plaster, troupe, dancer, sweeper |
| The party | party, roof, rose |

The page uses Stet's look, icons, dialog, shortcuts and list_keys. It leaves extra/undo, because a round's list of knocks is already its history, and taking one back is covered by the round's claims. It leaves toasts and tooltips too, since what the game says has to stay in view beside the bar, and every button has its words on it.
