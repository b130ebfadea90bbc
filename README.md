# Reading the Mirage

This is a puzzle of bent light, for anyone who is curious about mirages. Something on the horizon looks like a tower standing on its own reflection, but hot air has hidden its lower half. It might be on a mesa, a ship or an elephant. You work out the layers of warm and cool air, and then say what's really there and how far off it is. There are 300 numbered mirages, and you can build your own for a friend.

## Start it and play

    stet run --watch      # serves it at http://127.0.0.1:8080
    stet prove            # proves the claims
    stet test --scripts   # runs the tests, which need Node 22.15 or later, and Chromium
    stet release          # writes the site to site/dist

To play a first round, open http://127.0.0.1:8080/?mirage=7 in a browser that has nothing saved.

1. Press "Send the pole", and a striped pole goes out to 4 km.
2. Drag the mast's handle up to 11 m, and press "Look from 11 m". The page says how far the rays in your model of the air miss their stripes: by 9.0 m from 2 m, and by 2.5 m from 11 m.
3. Set layer A's warmth to +24°, and leave it 4.0 m deep. The misses fall to 0.5 m and 0.3 m, and the second earns a tick.
4. Pick the windmill on a tortoise that's 27 m tall, and slide "How far" to 4.5 km. The second eyepiece shows it through your air, to compare with the telescope.
5. Press "Answer". You earn three stars, your air misses by 0.2 m, and layer A was +25° and 4.0 m deep.

## What's proved, and what's only tested

The rules themselves are in the next section. These parts of them are **proved** for every input.

- **What you see.** The pole and the landmark are seen along the same rays. Each eyepiece is given the right air, landmark and pole, and until the answer the prediction is given nothing from the puzzle. A kind is the first of the five that applies, each mark is the kind for what the telescope is given at its height, and a capped height has none.
- **The lineup.** Cells are counted and compared as described. The lineup's three rules are checked on every puzzle as it's set, and no puzzle gets past that check. A numbered one that fails is thrown away. That a challenge's always passes is only tested.
- **A round.** The limits on looks and on the pole always hold, a layer moves alone, and the first answer is final. A miss needs both a look and the pole, and is measured where the pole was sent. Ticks and stars are earned just as the rules say, though the look that reads "no stripes" is only tested. Trying something out changes no survey and no other round.
- **The workshop and challenges.** A change of weather follows its rule. A code reads back as exactly its maker's scene, no other text does, and no two codes differ in just one character. A challenge has that scene as its truth, and its decoys are given away from the three heights. A scene is refused for the right reason, and the right height is offered. That an accepted lineup is three footings in two sizes is only tested.
- **Saved progress.** Each saved survey is kept or counted as lost, and a round gets the first readable one with its own number or code. Reading the text, ranking two with one number, and the notices are only tested. The compiler also checks that nothing writes to storage but a look, the pole, a layer, the answer and a trial.
- **The charts.** A press takes the right handle. Measuring to the handles, and painting them at that size and in that order, are only tested.

The proofs cover the code in rules/, and don't show that it always finishes. They take as given the tracing of rays, the drawing of a landmark on the grid and the working out of a miss. Those, and the following, are **only tested**.

- **The optics** are compared with Snell's law and with a plain ray tracer that shares no code with them. So are the misses, and the pixels of the pole, the landmark, the hills, the sun and the colored rays.
- **The puzzles** are compared with records of all 300 mirages, 100 challenges and every landmark's shape. The 300 run as native code, and `stet test --js site/src/rules/numbering.tests` runs them as JavaScript. Each opens on a tower and its reflection, has six different landmarks with decoys that the three heights give away, and gives the air's star to the true air but not to an untouched model. Each is also accepted as a challenge, and no place in a lineup is a good bet. Refusals are compared with a plain search on 300 drawn scenes, and kinds with a plain count of the game's own rays on 100.
- **The page** is tested to hand the rules the right things and to show what they give back, without giving the truth away. That covers the example above, that a move changes only its own round, the total of stars, addresses, rides, reloads, second tabs, full storage and damage to each saved field.
- **The controls and the layout** are tested by mouse, keyboard and emulated touch, including building a challenge by keyboard and on a phone, the marks' places and shapes, mastheads from 320 to 600 px, and poles in windows from 280 px. Forced colors are read from screenshots at one window size, apart from focus rings, notices and the dialog that sets a challenge.

Nothing checks the shading of the sky or the look of the sand. The touch that stops a gliding page was only tried by hand. Stet's pages are experimental, and this one has only been tried in Chromium, with no real phone or contrast theme.

## The rules

### A round

A mirage at noon has one layer of air, at dusk two and at dawn three. Each has an address to share, such as `/?mirage=6`.

You start with a look from 2 m up a 16 m mast, and can spend three more at other heights. Returning to one is free, no move gives one back, and the telescope is capped at every other height. The pole goes out once, and stays where it was sent. Moving one layer of your model leaves the others alone.

Once the pole is out, each look shows how far your rays miss it, averaged over the colored stripes that show. Every miss is rounded to a tenth of a meter before it's judged. A near pole forgives more, so its limit for a tick, which the page shows, is tighter.

| The pole is at | A tick is for a miss of at most |
|-|-|
| 3 or 3.5 km | 0.2 m |
| 4 or 4.5 km | 0.3 m |
| 5 km or more | 0.5 m |

If a challenge's air hides the whole pole from a look, that look reads "no stripes" and has no tick.

You answer once, and after that no move changes your looks, pole or model. The true landmark earns a star, and so does the true distance. The air earns one if it misses a pole at 4 km by at most 0.5 m, averaged over all 16 heights, so 0.54 m earns it. Ticks aren't needed for that star and don't promise it, least of all from looks that are close together. Afterward you can ride the mast freely, and see what gave each decoy away.

### The lineup

Two landmarks are compared on a grid of 80 by 48 cells, counting the cells that either covers. They *resemble* each other if fewer than 21% of those differ in color, and *differ visibly* if at least 45% do. Two empty pictures count as alike. A lineup has six different landmarks, and keeps three rules.

1. Exactly one is the true one.
2. Every decoy, at a distance of its own, resembles the truth from 2 m and differs visibly from some other height.
3. Every other wrong answer, such as the right landmark at the wrong distance, also differs visibly from some height.

Besides those, a look from 6, 11 or 16 m gives each decoy away.

### Kinds of mirage

The telescope names the kind of mirage that it shows, and a mark beside the mast gives the kind for each height. Both come from the telescope's own air and landmark, and never from your model, your pick or the pole. A capped telescope has no name, and its height has no mark, since that would be a free look. So all 16 are marked only after the answer and in the workshop. During a ride, the name is for the whole meter that the mast shows. Each kind's mark has its own shape, which is in the guide's key, and a screen reader reads it as in "9 m: Fata Morgana".

The kind is judged on the grid's 80 rows. A pair of neighboring rows counts if both rays reach the landmark's distance, no higher than its top. It's *inverted* if the upper row's ray lands lower, and otherwise it's *upright*. An unbroken run of inverted pairs is one inverted image, and a pair that doesn't count breaks a run. The first of these that applies is the kind.

1. It's **out of sight** if the landmark covers no cell.
2. It's **no mirage** if there's no inverted image.
3. It's a **Fata Morgana** if there are two or more.
4. It's a **superior mirage** if there's an upright pair somewhere below the inverted image.
5. Otherwise it's an **inferior mirage**.

### The workshop

The masthead leads to the workshop, and an answered mirage or challenge can be opened there with its true air and landmark. You set the weather, each layer, the pole, and any tower on any footing, from 10 to 40 m tall and 3 to 6 km away. When the weather changes, the layers that remain keep their settings, and added ones start as in an untouched model. Looks are free, the mast can be ridden, and the second eyepiece shows the same scene with no layers.

The address holds every setting and the eye's height, nothing is saved, and Back leaves in one step. An address with a setting that's missing or out of range gives the opening scene and a notice.

### Challenges

"Set as a challenge" gives a link that's played as a numbered mirage is, with the workshop's air and landmark as the truth. Its forecast gives only the number of layers, and its stars don't count toward the total. Its lineup is that tower on three footings, in the true size and in one other, which has another height from 10 to 40 m and another distance. A scene is refused for the first of these reasons that applies.

1. From 2 m, the landmark covers no cell.
2. Its footing shows from 2 m, in that fewer than two others resemble it there.
3. No three footings in two sizes make a lineup that keeps the rules above.

The maker is then offered the nearest height that would be accepted, and the taller on a tie. If there's none, the page suggests changing the air or the distance.

The same air and landmark always give the same link and lineup. The link is scrambled against a glance, so similar scenes don't get similar codes, but it won't withstand code-breaking. A link that's cut short, has a character of its code changed, or holds a scene that would be refused shows a message and no puzzle.

### Controls and what shows

- A swipe up or down from a horizontal slider only scrolls, and a touch that stops a gliding page sets nothing. A tap sets the slider as the finger lifts, and a sideways drag sets it as it goes.
- Each of the chart's handles bears its layer's letter, and a later letter lies on top. A press takes the one that shows at that point, on its face or its dark rim. A press beside them takes the nearest whose middle is within 24 px, and on a tie the one on top.
- No label or landmark covers any of an eyepiece's pole, even a landmark that's nearer. Once the pole is out, the tracing stops short of it too. The kind's name covers no other label.
- With forced colors, the mast, its handle and the marks take the theme's colors, and the canvases and portraits keep their own.
- On a phone, the masthead's text shrinks so that it takes three rows at most, with any number and any total.

### Saved progress

The browser keeps a *survey* and a *trial* for each round. A survey is the looks, the pole, the model of the air and the answer. A trial is the pick, the distance and the pole site that you're trying out. Tabs on one round share both, but not the eye's height or the tracing, and each visit opens on the look from 2 m. Clearing the site's data starts every round again.

Mirages are kept by number under the storage key `journal`, and challenges by code under `challenges`. Damage to one key costs nothing in the other, and only what can't be read is lost.

- If the text isn't JSON, or has no list of surveys, every round under that key starts afresh.
- A survey can't be read if it breaks a rule, if its number or code isn't a round's, or if its layers aren't those of that round's weather. That round alone starts afresh. A saved answer isn't judged again.
- Of two surveys with one number, an answer's truth shows which to keep. Failing that, and for two with one code, it's the first.
- A damaged trial goes back to its defaults, and the survey stays. A pick that isn't in the lineup counts as damaged, but no text is kept aside for it.

Whenever a survey is lost, a notice says so until it's dismissed. It gives the mirages' numbers where they can be read, and calls a challenge "a challenge". At that key's next save, the damaged text is copied to `journal.unread` or `challenges.unread`, with `.2` and so on added if that's taken. Until that save a reload shows the notice again, and after it there's none.

## Limits

**The picture**

- The desert is flat, the layers are level and the air holds still, so the pole shows in looks that were taken before it went out. The shimmer is decoration, and only moves rows sideways.
- The pole is drawn wider than life, and so are the landmarks in the side view. That view is 38 m high and cuts the tip off a taller landmark, and the eyepieces cut off one that's both tall and near.
- An eyepiece has one ray for each row of pixels, so it can miss a stripe that's squeezed thinner than a row, though the side view has a ray for it. In the smallest eyepiece, of 208 rows, that was so in 23 of 14,400 views.
- The telescope is finer than the grid. So mirage 71 is "Out of sight" from 1 m though a hairline shows, and an inverted image can be too thin to notice. The hills count toward no kind.

**The puzzles**

- The air's star judges how light bends, so it may be earned with a layer to spare. In at least 11 dawns, such as mirage 3, one can be left at 0°.
- In mirages 66, 118, 169, 211 and 283, one wrong size or distance doesn't differ visibly from 2, 6, 11 or 16 m. In 118, 211 and 283, it does so only from 1 m.
- A look is spent even if the air hides the landmark, as it does from 1 m in mirages 71, 123, 137 and 220.
- The lineup's limits are shares of however few cells show, so a challenge with a tiny landmark can look easier or harder than they suggest.
- A challenge needn't open on a tower and its reflection. In about 1 of 65 drawn challenges, an untouched model earns the air's star. Neither is a reason for refusal.
- Two dawns that differ only in which of layers B and C is which count as different air, and get different links.

**The browser**

- Saved text has no checksum, so damage that leaves a possible journal goes unnoticed. That includes a changed look, a survey renumbered to an unplayed mirage of the same weather, and a misspelled `pole` or `verdict`, which is skipped as a later version's field would be. A killed browser may lose its last minute of saves.
- The address can lag a moment behind a long drag in the workshop. A link that's cut all the way back to `/` or `/?` is the bare address.
- The page waits while it answers a maker. The slowest of 6,000 drawn scenes took 0.6 s, or 2.5 s on a processor slowed to a quarter. Working out all 16 marks adds about 17 ms to a change in the workshop's largest scene.
- On a 360 by 640 px touch screen, the verdict's headline can open partly under the telescope's panel. At that width, "Ride the mast" turns into a "Stop here" on another row, which makes the mast jump. A much wider font than the tests' could wrap the masthead.

## The code

The code is in site/src, and each .tests file is beside what it tests.

| Where | What it holds |
|-|-|
| rules/ | It has the optics, the puzzles and the game's rules, with no vars or views. fairness.stet states what a challenge's search is proved against. |
| place.stet | It reads from the address whether this is a round, the workshop or a bad link. |
| game.stet, workshop.stet | They have a round's moves, and the workshop's settings. |
| mast.stet, telescope.stet | They have the eye's height and the ride, and what's seen from each height. |
| progress.stet | It reads and writes the browser's storage. |
| views/, paint/ | They have the panels that app.stet lays out, and the drawing on their canvases. |
| steps.tests, views/pixels.tests, rules/samples.tests | They have the helpers that tests share. The plain ray tracer is rules/textbook.tests. |

A number or a code is all that a link or a saved survey has, so a test fails if a change to the setter, the optics or a shape alters a puzzle in rules/mirages.txt or rules/challenges.txt. Never edit those records to suit a change. A horizontal slider has to be the `Slider` in views/controls.stet, since a swipe sets a bare one.

The page uses Stet's look, dialog, toasts and icons. The tower and the footing are short lists of plain words, so they're the browser's selects, and not widgets/menus or widgets/combobox. The weather is a setting and not a choice of panel, so it isn't widgets/tabs. The marks are too small to point at on a phone and take no focus, so they have a key and not widgets/tooltips. Each slider has one thumb, so none is widgets/range_slider. No other ready-made part fits.
