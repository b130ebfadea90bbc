# Reviews

## 2027-01-08, at 2722700

One small bug, in drawing. I found no wrong verdict, unfair lineup, early look at the truth or panic.

### Bug: on a phone, a far landmark hides a nearer pole

- **Input:** at 360 by 740 px, open `/?workshop=20_5&tower=pagoda&footing=aqueduct&height=40&km=3.5&eye=14&site=3&pole=out`.
- **The right answer:** all eight colored stripes show, as they do at 1366 px. The pole is at 3 km and the aqueduct is at 3.5 km, so the pole is in front. The side view beside it draws a green ray, which is meant to be a color that the player saw.
- **What it did:** the aqueduct covers the pole in both eyepieces. The telescope has no pixel of the green stripe, and the yellow, orange and red ones are cut into.

It happens in play too. In `/?challenge=2njjdrpcigfebyo`, with the pole at 3 km and a look from 16 m, a landmark at 4 km covers part of the green stripe. It takes a large, near landmark and a narrow telescope.

### For the owner to decide

These are as README.md says, but could hurt a player.

1. **Should all 16 heights be marked before the answer?** The ticket says so, but only the heights that have been looked from are. So in a round, the marks don't help to find a Fata Morgana. Marking them all would be a free clue to the true air.
2. **Should a challenge need a least number of cells?** Both limits are shares, however little shows. `kd5ib4lfhqgqrzw` is accepted though it opens on a speck of 4 cells, and 9 of 3,328 drawn challenges open on fewer than 10. In `undbu2gb6laupy6`, the look among 6, 11 and 16 m that gives the 16 m elephant away changes 15 cells. On a grid four times as fine, a decoy in `jvqxlr3dt6vyfpr` differs by 60% from 2 m, and one in `q4etve453hseqc7` by at most 35% from those three heights.
3. **Should four well spread ticks earn the air's star?** In mirage 34, with the pole at 3 km, +17° and 5.5 m deep is ticked from 2, 6, 11 and 16 m. It then misses by 0.7 m, and gets no star.
4. **Should a star hang on the look from 1 m?** In mirage 118, the right landmark at 6 km, and not 5.5 km, differs by at most 43% from every other height. Yet in mirage 71, a look from 1 m is spent on "Out of sight".
5. **Should the workshop remember the layers that a change of weather drops?** At dawn, set C to −5°, and press Noon and then Dawn. C is at 0°, and Back leaves the workshop. Also, a reload straight after a 9 s drag turned +23° into +13°, since the address lags, by up to half a second when I timed it.
6. **Should a saved answer be checked against its puzzle?** With its saved truth changed by hand, mirage 1 gave three stars for "Windmill on a mesa", with no notice. Its lineup is all lighthouses.

### What I tried

All of it was on the released site in Chromium, or on the rules built as native code. I used no other browser, real phone or screen reader.

- **Lineups:** a separate copy of the optics and the grid, in JavaScript, agreed that every decoy resembles the truth and is given away. That was for the 300 mirages, the 100 recorded challenges, and the 3,328 that were accepted of 20,000 drawn scenes.
- **Kinds:** the name and all 16 marks matched that copy in 250 drawn workshop scenes. The name was clear of the pole and the labels at ten sizes from 320 to 2560 px.
- **Addresses:** 25 odd ones, such as cut links, changed case, extra parameters, `NaN` and huge numbers.
- **Saved progress:** 12 damaged journals, full storage, storage cleared under an open tab, and 299 answered mirages. Two tabs that raced for the last look got one between them. When a script moved sliders in two tabs at the same instant, one last move was lost, which a person couldn't do.
- **Doing things twice, or midway:** repeated Enter on a look, Back and Forward during a ride or with a dialog open, setting a challenge during a ride, and leaving the workshop after a long drag.
