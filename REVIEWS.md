# Reviews

## 2027-01-09, at ff40bb1

I drove the built page in Chromium, with mouse, keys and emulated touch, from 320 to 1920 pixels wide. I had no real phone.

These all held:
- **Undo and the ticks:** 1,581 random drags, keys, presses and changes of site or lesson, with 404 Undos, against a model of the steps. Also taps around the sliders' edges, two handles dragged at once, and a second flick while the page coasts.
- **Lesson 1:** 200 pairs of extreme profiles. Every beam was counted once, and matching profiles put the soundings on the seabed.
- **Lesson 3:** the hint from each old profile at 160 to 400 m never widened the gap. A search with a separate ray tracer found no agreeing passes over 1.2 m from the seabed in their overlap.
- **Lesson 4:** 40 rounds at 320 pixels, answered from the drawn soundings alone. All 320 answers were right, every correction agreed, and no sounding reached the labels. Odd round numbers were refused.

### Bugs

In both, a finger scrolls the page and changes a slider too. It should change nothing and make no step: README.md says that "a finger that scrolls past a slider leaves it as it was", and the Undo ticket says that it isn't a step. Lesson 1 has no Undo to get the value back. Both were seen on a fresh page, on a touch screen of 390 by 700.

1. **A scroll that sets out at 45° moves the slider that it began on.** In lesson 3, put a finger on the 40 m handle's row, a fifth of the way along. Move it 12 pixels right and 12 up, then straight up, and lift it. The page scrolls by 166 pixels, the speed goes from 1510 to 1472, and Undo has a step. The same swipe takes lesson 1's real speed from 1478 to 1472, and a diagonal one took the distance from 600 m to 420 m. The first move has to go exactly as far across as up or down: a little steeper, and all is well. This gives `("1475", false)` in `stet eval site/src/app.stet`, where `("1510", true)` is right:

       tab = open_blank_tab(); tab.add_touch_screen(); tab.resize(390, 700); tab.visit("/"); tab.click(role(:tab, "Match two passes")); h = "Assumed speed at 40 m"; tab.finger_down(h, 70.0, 16.0); tab.finger_move(h, 82.0, 4.0); tab.finger_move(h, 82.0, -30.0); tab.finger_move(h, 82.0, -60.0); tab.finger_up(); (tab.value(h), tab.is_disabled("Undo"))

2. **A second finger that joins a scroll moves the handle that it lands on.** In lesson 3, start scrolling with one finger beside the chart. Put a second on the 40 m row, a fifth of the way along, move both 100 pixels straight up, and lift them. The page scrolls, the speed goes from 1510 to 1468, and Undo has a step. Likewise, with two fingers on the 20 m row and the touch then canceled by the browser, that speed stayed at 1461 and didn't go back to 1522.

### For the owner to decide

- **Undo can't mend a stray press of "Give up and look".** At Cable route, set 240 m, press −5 three times, give up, undo and sign off. It's practice, with no tick. The button is beside "Sign off the survey" and doesn't ask first, and the only way to earn that tick is a reload, which loses everything else. README.md lists this among the owner's rules, but the programmer chose it, since the ticket's "as it was just before" clashes with the rule for ticks. Should it stand, and should giving up ask first?
- **A double tap on "Next site" can change the next site.** At 390 by 844, after signing off Cable route, the second tap moved Sand banks' surface speed from 1494 to 1453, before she had seen it. On a desktop scrolled down 250 pixels, a double click on "Next: match two passes" moved the distance to 440 m. Undo takes such a step back, if she notices. Lessons 2 and 4 ignore a second click on their answers. Should lesson 3's sliders too?
- **A pinch with a finger on a handle's row moves the handle, and doesn't zoom.** Two fingers that start a scroll together on a row do the same, and don't scroll. That follows from "a press anywhere on a handle's row moves it", but on a phone those rows cover most of the chart.
- **The hint can lead out of the overlap,** a gap that README.md names only for other profiles. From Cable route's old profile at 340 m, 12 presses of −1 leave 195 m, which is too little to judge. The page does then say to bring the passes closer.

Already ruled on, and seen again: Old valley at 360 m, with 1451, 1485, 1476, 1460, 1543, 1550, earns a tick with a sounding 4.28 m out.

### What's called proved

In a scratch copy, I planted four slips. `stet prove` passed with all of them, and the tests caught each, so README.md now calls these only tested:
- No change is ever kept as a step, so there's never anything to undo.
- Undo's steps forget signing off, giving up and starting over.
- Every answer in lesson 4 is marked "with help".
- Made-up valleys and ridges are so wide that the seabed looks flat.

## 2027-01-09, second review, at f83917d

**I found no new bug.** The code hasn't changed since the review above, so its two bugs are still open. I looked where it didn't, in the released site in Chromium, with mouse, keys and emulated touch. I had no real phone or screen reader.

These all held:
- **Lesson 1's figures:** 3,750 followed beams from 250 pairs of random and extreme profiles, against exact arcs. The same beams were lost, and the rest were within 0.07 m and 0.07 ms, as printed. A click on each dot followed its own beam at three pixel densities.
- **The beam log:** all 61 rows could be scrolled to, in six orders at six widths. A sorted log kept up with changes of water.
- **Lesson 2:** 606 waters, 600 of them made up, against a separate ray tracer. Every mark, score, curl and count of lost beams was right, and no sounding showed before a prediction.
- **Lesson 3's hint:** every shift of each old profile at 160 to 460 m, and of 450 altered ones. It never gave up on shifting where some shift would have agreed.
- **Lesson 4's records:** 2,000 random actions in 42 rounds, against a model of the answers, help, switch, summary and looking again. Round 4217 has the same faults in the browser as in the tests.
- **The page as a whole:** a held Enter, double presses on the buttons that lead on, moving through lessons 1 and 3 by Tab, leaving and coming back by Back, and serving it from a subfolder. At eight sizes of screen, a second click on "Next site" or "Next: match two passes" never landed on "Give up and look".

### For the owner to decide

- **On a phone, lesson 2 shows its soundings off the screen.** At 390 by 844, scroll down to "Smile" and tap it. The soundings are drawn about 280 pixels above the top of the screen, and "Next water" takes them away for good. It was so for all six waters, at three sizes of phone. She gets the face and the words, but sees the seabed curl only if she thinks to scroll back up. Lesson 4 does go back to its picture. Should lesson 2?
- **In a light high-contrast theme, the real profile all but vanishes.** With forced colors, the chart turns white and the line stays nearly white. In lesson 2 it has no handles or figures, and she has to predict from it. The left and right passes' dots in lesson 4 are faint too, and the keys to the passes all turn black. Does the page have to work in such a theme?
- **The released site doesn't open from a disk.** site/dist/index.html says "This page doesn't run from a file. Put it on a web server." A plain file server is enough. If SPEC.md's "with no server" means that trainees can be handed a folder, as on a ship, that isn't met.
- **In a window about 1000 to 1070 pixels wide, the beam log cuts off its "Outcome" column.** At 1024 by 768, choose Meltwater and open the log. Beam 1's reason takes six lines, and has to be scrolled to sideways. The tally beside the picture gives it in full.
