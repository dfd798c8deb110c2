# Reviews

## 2027-01-09, at ff40bb1

I drove the built page in Chromium, with mouse, keys and emulated touch, from 320 to 1920 pixels wide. I had no real phone.

These all held:
- **Undo and the ticks:** 1,581 random drags, keys, presses and changes of site or lesson, with 404 Undos, against a model of the steps. Also taps around the sliders' edges, two handles dragged at once, and a second flick while the page coasts.
- **Lesson 1:** 200 pairs of extreme profiles. Every beam was counted once, and matching profiles put the soundings on the seabed.
- **Lesson 3:** the hint from each old profile at 160 to 400 m never widened the gap. A search with a separate ray tracer found no agreeing passes over 1.2 m from the seabed in their overlap.
- **Lesson 4:** 40 rounds at 320 pixels, answered from the drawn soundings alone. All 320 answers were right, every correction agreed, and no sounding reached the labels. Odd round numbers were refused.

### Bugs

In both, a finger scrolls the page and changes a slider too. It should change nothing and make no step: README.md says that "a finger that scrolls past a slider leaves it as it was", and the Undo ticket says that it isn't a step. Lesson 1 has no Undo to get the value back. Both were seen on a fresh page, on a touch screen of 390 by 700.

1. **A scroll that sets out at 45° moves the slider that it began on.** In lesson 3, put a finger on the 40 m handle's row, a fifth of the way along. Move it 12 pixels right and 12 up, then straight up, and lift it. The page scrolls by 166 pixels, the speed goes from 1510 to 1472, and Undo has a step. The same swipe takes lesson 1's real speed from 1478 to 1472, and a diagonal one took the distance from 600 m to 420 m. The first move has to go exactly as far across as up or down: a little steeper, and all is well. This gives `("1475", false)` in `stet eval site/src/app.stet`, where `("1510", true)` is right:

       tab = open_blank_tab(); tab.add_touch_screen(); tab.resize(390, 700); tab.visit("/"); tab.click(role(:tab, "Match two passes")); h = "Assumed speed at 40 m"; tab.finger_down(h, 70.0, 16.0); tab.finger_move(h, 82.0, 4.0); tab.finger_move(h, 82.0, -30.0); tab.finger_move(h, 82.0, -60.0); tab.finger_up(); (tab.value(h), tab.is_disabled("Undo"))

2. **A second finger that joins a scroll moves the handle that it lands on.** In lesson 3, start scrolling with one finger beside the chart. Put a second on the 40 m row, a fifth of the way along, move both 100 pixels straight up, and lift them. The page scrolls, the speed goes from 1510 to 1468, and Undo has a step. Likewise, with two fingers on the 20 m row and the touch then canceled by the browser, that speed stayed at 1461 and didn't go back to 1522.

### For the owner to decide

- **Undo can't mend a stray press of "Give up and look".** At Cable route, set 240 m, press −5 three times, give up, undo and sign off. It's practice, with no tick. The button is beside "Sign off the survey" and doesn't ask first, and the only way to earn that tick is a reload, which loses everything else. README.md lists this among the owner's rules, but the programmer chose it, since the ticket's "as it was just before" clashes with the rule for ticks. Should it stand, and should giving up ask first?
- **A double tap on "Next site" can change the next site.** At 390 by 844, after signing off Cable route, the second tap moved Sand banks' surface speed from 1494 to 1453, before she had seen it. On a desktop scrolled down 250 pixels, a double click on "Next: match two passes" moved the distance to 440 m. Undo takes such a step back, if she notices. Lessons 2 and 4 ignore a second click on their answers. Should lesson 3's sliders too?
- **A pinch with a finger on a handle's row moves the handle, and doesn't zoom.** Two fingers that start a scroll together on a row do the same, and don't scroll. That follows from "a press anywhere on a handle's row moves it", but on a phone those rows cover most of the chart.
- **The hint can lead out of the overlap,** a gap that README.md names only for other profiles. From Cable route's old profile at 340 m, 12 presses of −1 leave 195 m, which is too little to judge. The page does then say to bring the passes closer.

Already ruled on, and seen again: Old valley at 360 m, with 1451, 1485, 1476, 1460, 1543, 1550, earns a tick with a sounding 4.28 m out.

### What's called proved

In a scratch copy, I planted four slips. `stet prove` passed with all of them, and the tests caught each, so README.md now calls these only tested:
- No change is ever kept as a step, so there's never anything to undo.
- Undo's steps forget signing off, giving up and starting over.
- Every answer in lesson 4 is marked "with help".
- Made-up valleys and ridges are so wide that the seabed looks flat.
