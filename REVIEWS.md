# Reviews

## 2027-01-08, at 2722700

One small bug, in drawing. I found no wrong verdict, unfair lineup, early look at the truth or panic.

### Bug: on a phone, a far landmark hides a nearer pole

- **Input:** at 360 by 740 px, open `/?workshop=20_5&tower=pagoda&footing=aqueduct&height=40&km=3.5&eye=14&site=3&pole=out`.
- **The right answer:** all eight colored stripes show, as they do at 1366 px. The pole is at 3 km and the aqueduct is at 3.5 km, so the pole is in front. The side view beside it draws a green ray, which is meant to be a color that the player saw.
- **What it did:** the aqueduct covers the pole in both eyepieces. The telescope has no pixel of the green stripe, and the yellow, orange and red ones are cut into.

It happens in play too. In `/?challenge=2njjdrpcigfebyo`, with the pole at 3 km and a look from 16 m, a landmark at 4 km covers part of the green stripe. It takes a large, near landmark and a narrow telescope.

### For the owner to decide

These are as README.md says, but could hurt a player.

1. **Should all 16 heights be marked before the answer?** The ticket says so, but only the heights that have been looked from are. So in a round, the marks don't help to find a Fata Morgana. Marking them all would be a free clue to the true air.
2. **Should a challenge need a least number of cells?** Both limits are shares, however little shows. `kd5ib4lfhqgqrzw` is accepted though it opens on a speck of 4 cells, and 9 of 3,328 drawn challenges open on fewer than 10. In `undbu2gb6laupy6`, the look among 6, 11 and 16 m that gives the 16 m elephant away changes 15 cells. On a grid four times as fine, a decoy in `jvqxlr3dt6vyfpr` differs by 60% from 2 m, and one in `q4etve453hseqc7` by at most 35% from those three heights.
3. **Should four well spread ticks earn the air's star?** In mirage 34, with the pole at 3 km, +17° and 5.5 m deep is ticked from 2, 6, 11 and 16 m. It then misses by 0.7 m, and gets no star.
4. **Should a star hang on the look from 1 m?** In mirage 118, the right landmark at 6 km, and not 5.5 km, differs by at most 43% from every other height. Yet in mirage 71, a look from 1 m is spent on "Out of sight".
5. **Should the workshop remember the layers that a change of weather drops?** At dawn, set C to −5°, and press Noon and then Dawn. C is at 0°, and Back leaves the workshop. Also, a reload straight after a 9 s drag turned +23° into +13°, since the address lags, by up to half a second when I timed it.
6. **Should a saved answer be checked against its puzzle?** With its saved truth changed by hand, mirage 1 gave three stars for "Windmill on a mesa", with no notice. Its lineup is all lighthouses.

### What I tried

All of it was on the released site in Chromium, or on the rules built as native code. I used no other browser, real phone or screen reader.

- **Lineups:** a separate copy of the optics and the grid, in JavaScript, agreed that every decoy resembles the truth and is given away. That was for the 300 mirages, the 100 recorded challenges, and the 3,328 that were accepted of 20,000 drawn scenes.
- **Kinds:** the name and all 16 marks matched that copy in 250 drawn workshop scenes. The name was clear of the pole and the labels at ten sizes from 320 to 2560 px.
- **Addresses:** 25 odd ones, such as cut links, changed case, extra parameters, `NaN` and huge numbers.
- **Saved progress:** 12 damaged journals, full storage, storage cleared under an open tab, and 299 answered mirages. Two tabs that raced for the last look got one between them. When a script moved sliders in two tabs at the same instant, one last move was lost, which a person couldn't do.
- **Doing things twice, or midway:** repeated Enter on a look, Back and Forward during a ride or with a dialog open, setting a challenge during a ride, and leaving the workshop after a long drag.

## 2027-01-08, a second look, at 8308038

Three small bugs, all in the controls and the layout. I found no wrong verdict, lost progress or panic. The code hasn't changed since the review above, so its bug and its questions stand.

### Bug 1: with forced colors, the mast can't be seen

- **Input:** turn on forced colors, as a Windows contrast theme does. I used Chromium's emulation of `forced-colors: active`. Open `/?mirage=2`, and answer it.
- **The right answer:** the mast and its handle show, as the other sliders do, since the mast is the game's main control. And 9 to 14 m have the mark of a Fata Morgana, as in the ticket's case 5. The ticket says that the marks can be told apart without color.
- **What it did:** in both the light and the dark theme, there's no ladder and no handle, only an empty strip under "2 m". In the light theme, the six Fata Morgana marks are white on white too, so those heights look unmarked. The eye in the side view still shows.

### Bug 2: on a 360 px touch screen, the masthead takes four rows

- **Input:** 360 by 740 px with touch emulated, so that `(pointer: coarse)` matches. With three stars saved for each of mirages 1 to 34, open `/?mirage=35`. Or with 12 stars, open `/?mirage=102`.
- **The right answer:** three rows. The ticket asks for that on a 360 px phone, and README.md lists it as tested.
- **What it did:** "★ 102" drops to a fourth row, by itself. That happened whenever the number and the total had five digits or more between them, and all three weathers had a link.

The ticket's own case 8 passes. So does a 360 px window with a mouse, and a 375 px touch screen. The font here was Liberation Sans, so a real phone's may wrap a little sooner or later.

### Bug 3: where two handles meet, the one that shows isn't the one that moves

- **Input:** open `/?mirage=2`. In the temperature chart, drag B down to 0° and 8 m, and A up to the same point. Only B shows now. Drag it to +3° and 14 m.
- **The right answer:** B goes to +3° and 14 m, and A stays. The guide says to drag the lettered layers, and README.md says that each handle bears its layer's letter.
- **What it did:** B stayed, and A went to +3° and 8 m. In mirage 3, dragging a C that lies on B moves B. The sliders aren't affected.

### For the owner to decide

1. **Should a swipe that scrolls the page also move a slider?** On a touch screen, one that began on a slider's track turned layer A from +23° to +7°, and another turned "How far" from 5.5 to 4 km. A move is saved at once, with no undo. A plain slider does the same in Chromium, but here they fill much of the part that scrolls.
2. **Is a 360 px touch screen worth more fitting?** At 640 px high, the verdict of mirage 6 opens with its headline and "Next mirage" half under the telescope's panel. At 740 px, "Ride the mast" turns into a "Stop here" on another row, 147 px to the right, and the mast jumps by 27 px.

### What I tried

All of it was on the released site in Chromium, except the finer rays. Touch and forced colors were emulated, and I used no other browser, real phone or screen reader.

- **The whole game:** a script played all 300 mirages in one sitting, by "Next mirage", and then the 100 recorded challenges. Each had its recorded lineup, and the true air got four ticks and three stars. The total ended at 900, and no step to the next mirage took over 0.8 s.
- **Kinds, with rays 25 times as fine:** the rules on inverted images give the same kind from all 16 heights of the 300 mirages. Of 196,560 views with one layer, 32 change between "No mirage" and "Inferior mirage", and none is a false Fata Morgana or superior mirage.
- **Touch, from 320 to 897 px, upright and sideways:** nothing scrolls sideways. A finger that's level with a mark puts the eye at that height, and each name is clear of the pole and the caption.
- **Storage and history:** a round with storage blocked outright, and a page that came back from the browser's back-forward cache after another tab had answered.
- **Slips of the hand:** a double click on "Answer", and on "Next mirage", which "Send the pole" replaces under the pointer. A drag that ends off the chart, and where the focus goes after each move by keyboard.
- **A two-minute ride** in the workshop, which added nothing to the history, and kept the script's memory under 6 MB.
