# Reading the Mirage

A puzzle of bent light. Something on the horizon looks like a tower standing on its own reflection, but hot air has hidden its lower half. It might be on a mesa, a ship or an elephant. Each row of the picture is a ray, traced through layers of warm and cool air.

1. **Raise your eye.** You start 2 m up a 16 m mast, and have three more looks to spend. Returning to one is free.
2. **Fit the air.** Send out the striped pole if you like. Then drag the layers, or use their sliders, until each ray in the side view lands on the stripe of its own color.
3. **Name what's there.** Try the six landmarks at different distances through your air, compare them with the telescope, and answer once.

There's a star each for the landmark, its distance and the air. The air earns one if its rays would miss a pole at 4 km by no more than 0.5 m, averaged over the colored stripes that show from every eye height. The miss is first rounded to the tenth of a meter that you read, so 0.54 m earns it. Afterward you can ride the mast freely, and see what gave each decoy away.

There are 300 mirages. Noon has one layer, dusk two and dawn three. Each has an address to share, such as `/?mirage=6`, and your browser keeps your progress, including the pick and the distance that you're trying. You can also build a mirage of your own, and set it for a friend.

    stet run --watch      # serves it at http://127.0.0.1:8080
    stet prove            # proves the claims
    stet test --scripts   # runs the tests, which need Node 22.15 or later, and Chromium
    stet release          # writes the site to site/dist

It's written in Stet, whose pages are experimental. It has only been tried in Chromium.

## Kinds of mirage

The telescope names the kind of mirage that it shows, and a mark beside each of the mast's 16 heights gives the kind that's seen from there. Both come from the telescope's own air and landmark, and never from your model or pick. Each kind's mark has its own shape, a screen reader reads it as in "9 m: Fata Morgana", and the guide has the key.

**Until you answer, only the heights that you've looked from are marked,** and a capped telescope has no name. A mark anywhere else would be a free look at the true air. After the answer, and always in the workshop, all 16 are marked. During a ride, the name is for the whole meter that the mast shows.

The kind is judged on the 80 rows on which landmarks are compared. A pair of neighboring rows counts if both rays reach the landmark's distance, no higher than its top. It's *inverted* if the upper row's ray lands lower, and otherwise it's *upright*. An unbroken run of inverted pairs is one inverted image, and a pair that doesn't count breaks a run. The kind is the first of these that applies:

1. **Out of sight:** the landmark covers no cell.
2. **No mirage:** there's no inverted image.
3. **Fata Morgana:** there are two or more.
4. **Superior mirage:** there's an upright pair somewhere below the inverted image.
5. **Inferior mirage:** otherwise.

## The workshop

The masthead leads to a workshop, where you build a mirage of your own. An answered mirage or challenge can be opened there too, with its true air and landmark.

- You set the weather, each layer, the pole, and any tower on any footing, from 10 to 40 m tall and 3 to 6 km away. When the weather changes, the layers that remain keep their settings, and added ones start as in an untouched model.
- The second eyepiece shows the same scene with no layers. Looks are free, and the mast can be ridden.
- The address holds every setting and the eye's height, and nothing is saved. Back leaves in one step. An address with a setting that's missing or out of range gives the opening scene and a notice.

## Challenges

"Set as a challenge" gives a link that's played as a numbered mirage is, with the workshop's air and landmark as the truth. Its forecast gives only the number of layers, and its stars don't count toward the total.

The lineup is that tower on three footings, in the true size and one other: another height from 10 to 40 m, at another distance. It keeps the rules of a numbered lineup, and looks from 6, 11 and 16 m give every decoy away. A scene is refused for the first of these that applies:

1. From 2 m, the landmark covers no cell.
2. Its footing shows from 2 m: fewer than two others resemble it there.
3. There's no fair lineup.

The maker is then offered the nearest height that would be accepted, and the taller on a tie. If there's none, the page suggests changing the air or the distance.

The same air and landmark always give the same link and lineup. The link is scrambled so that nobody reads the answer at a glance, but it won't withstand code-breaking: the page itself has all that's needed to read it. A link that's cut short, has a character of its code changed, or holds a scene that would be refused shows a message and no puzzle.

## Ticks

Once the pole is out, each look shows how far your rays miss it, and the page shows the limit for a tick. A near pole forgives more, so its limit is tighter. A miss is rounded to a tenth here too, before it's judged.

| The pole is at | A tick is for a miss of at most |
|-|-|
| 3 or 3.5 km | 0.2 m |
| 4 or 4.5 km | 0.3 m |
| 5 km or more | 0.5 m |

Ticks aren't a promise of the air's star, least of all from looks that are close together. Nor does the star need them. A challenge's air can hide the whole pole from a look, which then reads "no stripes" and has no tick.

## Controls and what shows

- **Scrolling changes no setting.** A swipe up or down from a horizontal slider only scrolls, and a touch that stops a gliding page sets nothing. A tap sets the slider as the finger lifts, and a sideways drag sets it as it goes.
- **A press on a chart's handle takes the one that shows at that point,** on its face or its dark rim. A later letter lies on top. A press just beside the handles takes the nearest whose middle is within 24 px, and on a tie the one on top.
- **With forced colors,** as in a Windows contrast theme, the mast, its handle and the marks take the theme's colors, so the marks differ only in shape. The canvases and the landmarks' portraits keep their own.
- **On a phone, the masthead takes three rows at most,** with any number and any total. Its text shrinks with the screen to fit.

## Saved progress

Only what can't be read is lost.

- A mirage whose survey can't be read starts afresh, and every other stays as it was. A survey is the looks, the pole, the model of the air and the answer.
- If only its pick, distance or pole site is damaged, those three go back to their defaults, and the survey stays.
- If the journal can't be read at all, everything starts afresh.

Whenever a survey is lost, a notice says so until it's dismissed, with the mirages' numbers where they can be read. At the next save, the damaged text is copied to the storage key `journal.unread`, or `journal.unread.2` and so on if that's taken. Until that save a reload shows the notice again, and after it there's none.

The journal can't be read at all if it isn't JSON, or has no list of surveys. A survey can't be read if it breaks a rule, if its number isn't a mirage's, or if its layers aren't those of that mirage's weather. Of two with the same number, an answer's truth shows which to keep, and failing that it's the first. A pick that isn't in the lineup counts as damaged, but no text is kept aside for it.

Each challenge's progress is kept by the same rules, under its link's code, and a notice calls it "a challenge". Challenges have a storage key of their own, `challenges`, so their damaged text goes to `challenges.unread` at the next save in a challenge. Damage to either key costs nothing in the other.

There's no checksum, so damage that leaves a possible journal goes unnoticed. That includes a look changed from 9 m to 8 m, a survey renumbered to an unplayed mirage of the same weather, and a misspelled `pole` or `verdict`, which is skipped as a later version's field would be.

## The rules that it keeps

Two landmarks are compared on a grid of 80 by 48 cells, counting the cells that either covers. They *resemble* each other if fewer than 21% of those differ in color, and *differ visibly* if at least 45% do. So a decoy may differ by just under 21% from the first viewpoint, as one in mirage 9 does by 20.8%. The counting of cells and both limits are proved. They're shares of however few cells show, and two empty pictures count as alike. So a challenge with a tiny landmark can keep both limits, and still look easier or harder than they suggest.

**Proved**

Three jobs that these rules lean on are only tested: tracing the rays, drawing a landmark on the grid, and working out a miss. The proofs take their results as given.

*What you see*

- The pole and the landmark are seen along the same rays, through the same air. The telescope is given the puzzle's own air and its true landmark.
- Until the answer, the prediction is given only your air, pick and pole, and nothing from the puzzle.
- A mirage's kind is the first of the five that applies.
- Each mark is the kind for the air and landmark that the telescope is given at that height. A height where it's capped has no mark.

*The lineup*

- Exactly one landmark in a puzzle's lineup is the true one.
- Every decoy, at a distance of its own, resembles the truth from 2 m, and differs visibly from some other height on the mast.
- Every other wrong answer, such as the right landmark at the wrong distance, also differs visibly from some height.

These three rules are checked on every puzzle as it's set, and a numbered one that fails is thrown away. What's proved is that no puzzle gets past that check. That a challenge's lineup always passes it is only tested.

*A round*

- You start with the look from 2 m, and have at most four, all at different heights. Until the answer, the telescope is capped at every other height.
- No move gives a look back or shifts the pole once it's out. Moving one layer of your model leaves the others alone.
- The first answer is final, and after it no move changes your looks, pole or model.
- Trying out a pick, a distance or a site for the pole changes no looks, pole, model or answer, and no other mirage or challenge.
- A look has a miss only once the pole is out, and it's measured on the pole where it was sent.
- A miss earns a tick just when it's within the table's limit for the pole's distance, and no miss over 0.5 m does.
- The landmark and the distance each earn a star just when they're the true ones. The air earns one just when its rounded miss is 0.5 m or less, on a pole at 4 km from all 16 heights. An answer's count of stars is the number that it earned.

*Saved progress*

- Each saved survey is either kept or counted as lost. A mirage or a challenge gets the first readable one that has its own number or code. Reading the text, choosing which of two with one number comes first, and the notice are only tested.

The rules about looks are checked again when a saved survey is read. Its answer isn't judged again.

*The workshop and challenges*

- The workshop's telescope is given the maker's air, landmark and pole. The second eyepiece is given the same landmark and pole, and no layers.
- A change of weather keeps the layers that remain, and adds those of an untouched model.
- A challenge's code reads back as exactly its maker's air and landmark, and no other text does. No two codes differ in just one character.
- A challenge has exactly that air and landmark. It's a puzzle like any other, so the rules above hold for it, and a look from 6, 11 or 16 m gives each decoy away.
- A scene is refused just when one of the three reasons applies, and for the first. So "no fair lineup" means that no three footings in two sizes would do. That an accepted lineup is laid out that way is only tested.
- The height that's offered would be accepted, no nearer one would be, and it's the taller on a tie. None is offered only if none would do.

*The charts*

- A press on the handles takes the top one of those that it's on. A press beside them takes the nearest within 24 px, and on a tie the one on top, and any other takes none. Measuring from the press to each handle, and that they're painted at that size and in that order, are only tested.

The proofs cover the code in rules/, and don't show that it always finishes. That the page hands it the right things, and shows what it gives back, is only tested. The compiler checks that only five functions write to the browser's storage: those for a look, the pole, a layer, the answer, and what you're trying out. That they change the right survey, and that the workshop saves nothing, is only tested.

**Only tested**

- The optics, against Snell's law and against a plain ray tracer that shares no code with them (rules/textbook.tests). The misses are compared with that tracer's too.
- That each of the 300 numbers means the puzzle that's recorded for it, and that no landmark has been redrawn. That test runs as native code, and page tests open a few of the numbers in the browser. `stet test --js site/src/rules/numbering.tests` tries all 300 as JavaScript.
- That all 300 have six different landmarks, and open on a tower and its reflection. In each, looks from 6, 11 and 16 m show every decoy differing visibly, the true air earns its star, and an untouched model doesn't.
- What the page draws. Pixels of the pole, the true landmark and the side view's colored rays are compared with the plain ray tracer's, from several heights and at several distances.
- That the hills and the sun are where the plain ray tracer puts them at 8 km, in sampled rows of mirage 2. That each of the chart's handles bears its layer's letter, and that a ride passes between whole meters.
- That damage to any field of a saved mirage costs only what holds it, that a lost survey gets its notice, and that the text is kept aside. That's tried with a second tab and with full storage too.
- That the page gives neither the truth nor the true air away before the answer.
- That a move touches only its own mirage, that saving loses nothing, that the pick and the sliders are there after a reload, and the total of stars.
- That the air and landmark of all 300 mirages are accepted as challenges, with the truth in each of the six places. That 300 drawn scenes are accepted or refused as a plain search says.
- That each of 100 recorded codes means the challenge that's recorded for it, and that similar scenes don't get similar codes.
- That the workshop's address gives back every setting, that a bad one is refused, and that Back leaves in one step. Both of its eyepieces are compared with the plain ray tracer.
- That a challenge leaves the journal and the total of stars alone, hides its truth until the answer, and loses only its own progress to damage. That a bad link shows no puzzle.
- That 100 drawn scenes get the kinds that a plain count of their images gives, from every height. That count uses the game's own rays.
- That the name and the marks ignore the model, the pick and the pole, wait for a look or the answer, and keep up with the workshop and a ride. That each mark is level with the mast's handle, and has the shape that the guide's key gives it.
- That a challenge can be built and set by keyboard, and on a phone.
- That a swipe up or down from any horizontal slider leaves the page, storage and the address as they were, and that a tap or a sideways drag sets it. The touch that stops a gliding page was only tried by hand. All touch was emulated, and no real phone was tried.
- That no footing, at its largest, covers either edge of a pole in a window from 280 to 360 px wide, and that the tracing keeps off it.
- That with forced colors, light and dark, the mast shows with its handle at the eye's height, and the guide's key has five different marks. Every mark, link, field and enabled button has some pixels with a contrast of 3 to 1, in a round, its verdict, the guide and the workshop. site/test/forced_colors.mjs reads that from screenshots of Chromium's emulation, at one window size. No real contrast theme was tried, and focus rings, notices and the dialog that sets a challenge aren't looked at.
- That the longest mastheads keep to three rows on touch screens from 320 to 600 px. That's in the test machine's font, and a much wider one could still wrap.
- Dragging by mouse and by finger, second tabs, the layout on a phone, that no label covers a pole, and that the kind's name covers no label.

Nothing checks the shading of the sky, or how the sand looks. The time to answer a maker was measured by hand: the slowest of 6,000 drawn scenes took 0.6 s in Chromium, and 2.5 s with the processor slowed to a quarter. The page waits meanwhile. Working out all 16 marks adds about 17 ms to a change of air or landmark in the workshop, with three layers and the largest landmark.

## Choices and limits

- The desert is flat, the layers are level, and the air holds still. So the pole shows in looks that were taken before it went out. The shimmer is decoration, and only moves rows sideways.
- The air's star judges how the air bends light, so it may be earned with a layer to spare. In at least 11 dawns, such as mirage 3, one can be left at 0°.
- A few wrong answers differ visibly only from an unlikely height. In mirages 66, 118, 169, 211 and 283, one wrong size or distance differs by under 45% from 2, 6, 11 and 16 m. In 118, 211 and 283, only the look from 1 m reaches 45%.
- A look is spent even if the air hides the landmark, as it does from 1 m in mirages 71, 123, 137 and 220.
- A kind goes by the landmark on the 80 rows, and the telescope's picture is finer. So from 1 m, mirage 71 is "Out of sight" though a hairline of its spire shows, and an inverted image can be too thin to notice. The hills and the pole don't count.
- A challenge needn't open on a tower and its reflection, and its air may be so mild that an untouched model earns the air's star. That was so for about 1 in 65 drawn challenges. Neither is a reason for refusal.
- The side view is 38 m high, so it cuts the tip off a taller landmark. The eyepieces cut off one that's both tall and near.
- Browsers limit how often an address may change, so it can lag a moment behind a long drag in the workshop.
- A link that's cut all the way back to `/` or `/?` is the bare address.
- Two dawns that differ only in which of layers B and C is which count as different air, and get different links.
- A killed browser may lose its last minute of saves.
- In either eyepiece, no landmark covers any of the pole, even one that's nearer than the pole, since the pole is what you measure by. Once it's out, the tracing stops short of it too.
- An eyepiece has one ray for each row of pixels, so it can miss a stripe that the air squeezes thinner than that, though the side view has a ray for it. In the smallest eyepiece, of 208 rows, that was so in 23 of 14,400 views of the numbered mirages.
- On a 360 px touch screen, the verdict can open with its headline partly under the telescope's panel, as it does at 640 px high. And after an answer, "Ride the mast" turns into a "Stop here" on another row, which makes the mast jump.
- The pole is drawn wider than life, and so are the landmarks in the side view.
- Tabs on the same mirage share everything but the eye's height and the tracing, and each visit opens on the look from 2 m.
- Each mirage or challenge is answered once. Clearing the site's data starts them all again.
- A mirage's number is its seed, and it's all that a saved survey or a link has. So site/src/rules/mirages.txt records the puzzle for each number, and a test fails if a change to the setter, the optics or the landmarks' shapes alters one. challenges.txt does the same for a sample of challenges. Never edit those records to suit a change.
- It uses Stet's look, its dialog, its toasts and its icons. The tower and the footing are short lists of plain words, so they're the browser's own selects, and not widgets/menus or widgets/combobox. The weather is a setting and not a choice of panel, so it's a row of buttons, and not widgets/tabs. The marks have a key in the guide, and not widgets/tooltips, since they're too small to point at on a phone, and take no focus. Each slider has one thumb, so it's the browser's own, and not widgets/range_slider. No other ready-made part fits.

## The code

In site/src, rules/ has the optics, the puzzles and the game's rules, with no vars or views. paint/ draws on the canvases, game.stet and workshop.stet have the state, and views/ has the panels. A horizontal slider has to be the `Slider` in views/controls.stet, since a bare one is set by a swipe.
