# The Seabed That Smiles

This web page teaches survey trainees to recognize a false shape in their surveys. It shows how an outdated sound speed profile curls a flat seabed into a smile or a frown, and how to catch that.

A ship's sonar sends out a fan of 61 beams, which bend in the water, and times their echoes.

- A **profile** gives the speed of sound at each depth. The sea has a real one, and the ship assumes one, which may be out of date.
- A **sounding** is the place where the ship thinks that a beam struck the seabed. It's worked out from the echo's time and the assumed profile.
- A **pass** is one run of the ship, seen in cross-section as one fan of beams and their soundings. Where two passes overlap, they should give the same depths.

There are four lessons.

1. In **Bend the beams**, you drag either profile, and watch the beams and soundings move. You can follow one beam, or open the log of them all.
2. In **Predict the curl**, you say how the edges will curl before you see the soundings.
3. In **Match two passes**, the real sea is hidden at three sites. You adjust the assumed profile until two passes agree, and sign off the survey.
4. In **Spot the fault**, you're handed the soundings of three passes, and say what's wrong with them, if anything.

## Try it

You need Stet, and Node 22.15 or later. Run this from the project's top, and open http://127.0.0.1:8080.

    stet run --watch

Then sign off your first survey.

1. Choose "Match two passes". You're at Cable route, with the passes 600 m apart, and the page says "The passes don't overlap".
2. Drag "Distance between passes" to 240 m. The page says "They disagree by up to 8.45 m".
3. Both passes smile, so the assumed profile is too fast. Press "−5" three times. The widest gap falls to 5.45 m, and then to 2.63 m. After the third press, the page says "The passes agree" and "They share 295 m of seabed, and are never more than 0.20 m apart."
4. Press "Sign off the survey". The real seabed appears, Cable route gets a tick, and the page says "Signed off. Every sounding is within 0.12 m of the real seabed. The ridges along each pass's edges were never there, so the cable can run straight."

The tests also need Chromium, Bash, and Python 3.10 or later. Put `chromium` on the PATH, or name it in CHROME_PATH.

    stet test site/src/hint.tests  # runs one file's tests
    stet test --scripts            # runs them all, in about ten minutes
    stet prove                     # proves the claims
    slow/every_round.sh            # checks all 9999 rounds of lesson 4, in some minutes
    stet release                   # writes the site to site/dist

## The rules

These are the owner's rules, with a few choices that the brief left open: the model of the sea and its lost beams, the limits for flat edges and for passes, and lesson 4's headings, made-up sizes and rounding. Each group ends by saying how it's checked, and where.

- **Proved** means true for every input, if the calculation finishes. No proof says what the page draws, or which calculation a control asks for.
- **The compiler checks** means that code which breaks the rule won't build, because of the limits in package.stet and app.stet. test/spies.sh plants such code, and expects it to be refused.
- **Only tested** means tried on examples. That's the most that can be said of anything that isn't called proved or checked.

### The page

1. Nothing is saved, so a reload starts everything over, including the ticks.
2. "No server" means that any plain file host will do. The page needn't open from a disk.
3. In a high-contrast theme, the pictures and their keys keep their own dark colors, and the rest of the page takes the theme's.

Rule 3 is **only tested**, by pixels and contrast in a light and a dark theme (test/forced_colors.py).

### Beams and soundings

1. The sea is a cross-section whose speed changes only with depth. A profile has six speeds, 20 m apart, from 1450 to 1550 m/s.
2. A probe on the hull knows the real speed at the surface. So the assumed profile changes a beam's path, but not its Snell constant.
3. A beam echoes from the first place where its path reaches the seabed, unless the ship is aground.
4. Each beam yields exactly one sounding, or is listed once as lost.
5. A beam is lost if it turns back up, if its echo takes over half a second, or if the assumed profile turns it back before its time is used up. It's listed with that reason.
6. A beam that's aimed steeply down is never lost, whatever is assumed, if the seabed is under water and no more than 200 m down.
7. When the profiles match, every echo gives a sounding on the real seabed, to within a centimeter both across and down.

Rules 3 to 7 are **proved** for the paths that the page traces (sonar.stet, swath.stet). A path is checked about every 1.5 m, so a thinner ridge could be missed. It's **only tested** that those are the paths that sound would take (ray.tests, sonar.tests). The same goes for the seabed's shape, for every beam within 45° of the vertical counting as steep, and for what the page draws, counts and lists (explore.tests, beam_log.tests).

### Lessons 1 and 2

1. Edges within 1 m of the middle's depth count as flat.
2. The legend has "Lost beam" whenever a beam is drawn in pink dashes, which is when it has no echo.
3. In lesson 1, a click on a yellow dot follows that dot's own beam, at whatever size it's drawn. Where dots overlap, the nearest on the screen wins. Any other click follows the nearest real beam, even a click on the pale ring around the followed dot.
4. Lesson 2's first six waters have stories, and later rounds are made up. In each, a profile that's too fast makes a smile and one that's too slow a frown, and the chart's shading gives the answer.
5. A prediction can't be changed, and the next water comes only after one.
6. No sounding shows before a prediction. After it, every sounding and the words that name the curl are on the screen, on any upright screen from 320 by 568 up. The page doesn't move if they're in view already. On a phone, lesson 2 has its chart above the sea, so that the sea is next to the words.

Rule 5 is **proved** (quiz.stet). The others are **only tested** (explore.tests, follow.tests, predict.tests).

### When passes agree

1. Agreement is judged from the two passes alone, without consulting the seabed.
2. Passes are compared only where both cover the ground. A pass covers the ground between the soundings of neighboring beams, and its depth there is on the straight line between them.
3. They're compared at every sounding, and at fixed places 5 m apart, called stations. They agree exactly when they share at least 40 stations, and no gap at a station or a sounding is over 0.5 m.
4. Each station counts as a 5 m strip, so 40 make 200 m, though the first and last may be just 195 m apart. The width that's shown can be up to 5 m out, and a survey with 198.9 m can be signed off.
5. Agreement vouches only for the overlap, and the page says so with "The passes agree". At Old valley, an odd profile can be signed off with soundings 4.3 m out beyond it.
6. Lesson 3 rounds its widest gap up, since it can be at the tolerance. Lesson 4 gives the nearest centimeter.

**The compiler checks** rule 1: the judge can't read a site's sea, sound a sea for itself or look up a seabed's depth. Rules 2 and 3 are **proved** (overlap.stet). The printed figures are **only tested** (verdict.tests). It's also only tested that no gap between soundings is wider than those at them (overlap.tests), and that agreeing passes at the three sites are within 1.5 m of the real seabed where they overlap (job.tests).

### Signing off in lesson 3

1. The two passes are made of the real sea's echoes, placed with your profile. They're at least 160 m apart.
2. You can sign off just when they agree and you haven't given up. A survey can't be adjusted while it's signed off.
3. A site shows its sea just while it's signed off or given up. Until then, its passes depend on the sea only through how the beams set out and how they echo.
4. A site has a tick exactly when you signed it off before its sea was first shown. Nothing takes a tick away or wins back the chance of one, not even Undo or starting over.
5. "Start this site over" hides the sea again, and lets you sign off. Once you've seen the sea, the page says before and after a sign-off that it's practice.
6. Giving up doesn't ask first, and a site's moral waits for a sign-off.

Rules 1 to 4 are **proved** (pair.stet, job.stet). **The compiler checks** that the page has no other way to get a site's sea, and starts a site's record afresh only as it loads. It also checks that only the view with the two buttons can end a site, though Undo can go back to an ending. What the page draws and says is **only tested**, as is that each site keeps its own record (agree.tests, hidden.tests, tick.tests). No site loses a beam, so page tests can tell the passes' tallies apart only by name.

### Shifts and the hint

1. A shift moves all six speeds by the same amount, and is refused just when one would leave its range.
2. A refused shift's button is disabled, and a note beside the buttons says why.
3. "Use the old profile" restores the site's stale profile, and changes nothing else. It's disabled when that profile is in use, or the survey is signed off.
4. The hint picks a shift of 1 m/s that's allowed and narrows the widest gap, if there is one. So while the passes stay the same distance apart, following it never comes back to a profile.
5. The hint says "faster" or "slower" for that shift. It adds that the passes smile or frown, unless their edges lean against its advice, which is rare. If no shift would do, it says to change the profile's shape or go back to the old profile. It never says which handle to move.

Rules 1 and 4 are **proved** (profile.stet, hint.stet). **The compiler checks** that the hint, which is given only the passes and the assumed profile, can no more reach the sea than the judge can. The buttons and the words are **only tested** (shift.tests, agree.tests, hint.tests). Tests also find that the hint leads to agreement from each stale profile at 160, 200 and 240 m. From another profile or distance it may stop short, or narrow the overlap until that's too little to judge.

### Undo

1. Undo takes back your last step at lesson 3's chosen site, and then the one before, to the first. Each site keeps all of its own steps, and Undo never changes another site. There's no redo.
2. A step is one drag of a slider from press to release, one move of it by a key, or one press of a button that changes the site. That includes signing off, giving up and starting over. All that one touch does is one step, however many fingers it has. Whatever ends up changing nothing isn't a step.
3. After Undo, your profile, distance and soundings are what they were before the step, and the earlier steps are still there.
4. Taking back a sign-off or giving up hides the sea again, but what follows is practice. Taking back "Start this site over" brings back the site as it had ended.

Rule 3 is **proved** for any step that was kept. It's also proved that Undo is possible whenever there is one, and never shows a sea for the first time or signs off passes that disagree (job.stet). **The compiler checks** that only the Undo button takes a step back. The rest is **only tested**, including that every change is kept, where each step ends and when the button is disabled (job.tests, undo.tests).

### Fingers and double presses

1. The handles work by mouse, by touch and by the arrow keys. A press anywhere on a handle's row moves it there. Fingers that don't scroll are presses, so a pinch on a row moves its handle.
2. A touch lasts from the first finger down to the last finger up. If it scrolls the page in any direction, or the browser cancels it, its fingers leave every slider as it was, and make no step.
3. There's one exception to that. A button that's pressed by a key or the mouse in the middle of a touch keeps what the fingers had done by then, since it acts on that.
4. The second half of a double tap or click changes nothing, on any button that leads to another site, water, survey or lesson. The same goes for "Start this site over", a prediction and an answer, which can move the page too. A second half is any press that begins within half a second and 50 pixels of a tap or click on such a button. Keys aren't affected, and quick presses on a shift or on Undo all count.

These are **only tested** (slider.tests, touch.tests, double_press.tests).

### Lesson 4's surveys

1. A survey is three passes, at −240, 0 and 240 m. The outer ships head toward you and the middle one away, and beams are counted from the picture's left for all three. Neighbors are compared as in lesson 3.
2. A survey has one fault at most: a profile that's too fast or too slow, a wrong tide under the middle pass, or a tilted sonar. Each of the five answers has a tell, which is the sign of it in the overlaps.
3. Every survey is fair. Each overlap is at least 200 m wide, and a fault's tell shows by at least 1 m at the first and last stations of both. No other fault's tell shows there by even 0.501 m, and both overlaps agree just when nothing is wrong.
4. A round begins with eight unanswered surveys, and has every answer at least once. One with nothing wrong has a real valley or ridge of 5 m or more, whose middle is between the outer ships.
5. Rounds are numbered 1 to 9999, and a number always gives the same round. Anything else is refused. Round 1 begins with five set surveys, and all others are made up.
6. A made-up seabed is flat, or has one valley or ridge of 6 to 15 m. A made-up profile is out by 4 to 11 m/s at every depth, a tide by 1.2 to 3 m, and a tilt by 0.3° to 0.9°. No seabed is one of lesson 3's.

Rule 3 is checked on every deal, and a made-up survey that's unfair is thrown away for another. It's **proved** that this check passes just the fair surveys, and that no other can be put to you (tell.stet, puzzle.stet). Rule 4 is proved of any round that's dealt (deal.stet). It's also proved that a tide or a tilt neither loses a beam nor brings one back (swath.stet).

The rest is **only tested**, including what each fault does to the soundings (fault.tests), and that the valley or ridge is narrow enough to show. deal.tests records round 4217, so that a change to the rounds is noticed. For a sample of rounds, it also finds that dealing finishes, that corrected passes agree, and that no seabed is lesson 3's. slow/every_round.sh does that for them all.

### Answering in lesson 4

1. Before you answer, nothing hidden reaches you but through the soundings and lost beams.
2. You see the ships, their headings, their soundings and their tallies, and can always read the five tells. The picture spans 35 m of depth at most, which makes 1 m at least 10 pixels. The depth labels are clear of the soundings.
3. An answer is marked "with help" just when you used "Show the gaps" on that survey first. Gaps that have been shown stay shown.
4. Your first answer and its mark are final, and only then can you go on. Every round stays as you left it.
5. An answer brings out the fault, its size, its tell, the real seabed and the gaps.
6. Only then can you use "Correct the fault", which places the same echoes without it, with the true profile.
7. The eighth answer gets its feedback like the others, with a button for the summary. That gives the score and how many right answers had help, and leads to any of the surveys or to the next round. After 9999 comes 1.

Rules 1, 4 and 6 are **proved** (puzzle.stet, course.stet, fault.stet). It's also proved that a survey gives out its truth once it's answered, and marks the answer "with help" just when it was told to show its gaps first. The summary is proved to wait for all eight answers, and its score to count the right ones.

**The compiler checks** that the page has no other way to read a survey's truth, that only the view with the five buttons can answer, and that the rounds start afresh only as the page loads.

What each button does is **only tested**, including that nothing but your press shows the gaps early, and that an answer goes only to the survey that you're on (spot.tests, course.tests). So are the picture, the words, the count of answers with help and the summary's table. Tests find that unanswered surveys look alike but for their soundings and tallies, and that the zoom follows from the soundings alone. slow/every_round.sh checks every round's 35 m.

## Known limits

- In a window about 1000 to 1070 pixels wide, the beam log cuts off its "Outcome" column.
- Stet's pages are experimental. This one has only been tried in Chromium, with emulated touch and no real phone.
- The hidden seas are in the page's script, so this is a lesson and not an exam. And since a round has every answer, its last ones can sometimes be worked out from those before.

## The code

The code is in site/src. There, a `Swath` is the soundings and lost beams of one pass. Lesson 3 has a `Pair`, in which each `Pass` has its echoes as well as its swath. Lesson 4 has a `Survey` of three swaths.

| Files | What they do |
|-|-|
| profile, ray, seabed, sonar | They model the real world, from water to echo times. |
| swath, curl, overlap | They turn echo times into soundings, and judge their shape and agreement. |
| waters, questions, quiz | They hold the material and rules of lessons 1 and 2. |
| sites, pair, job, hint | They hold lesson 3's seas, its two passes, the work at each site, and the hint. |
| survey, fault, tell | They hold lesson 4's three passes, what can be wrong with them, and how to tell. |
| puzzle, first_surveys, deal, course | They keep its hidden answers, its rounds, and the trainee's place in them. |
| app, explore, predict, agree, spot | They hold the page, and the state and views of lessons 1 to 4. |
| gesture, slider | They follow the sliders' touches and drags. gesture.stet has the states of a touch. |
| title, double_press, viewport | They move the focus, ignore a double press's second half, and scroll. |
| fan, drawing, zoom, wording, finding, pass_name | They work out lines, colors and words. |
| chart, scene, gaps, result, progress | They draw what several lessons share. |
| follow, beam_log, verdict, close_up, round_picker, summary, primer | They draw the rest. |

Tests are beside the code, in a file that's named for its module or for its rule. Page tests share four files of helpers: opening.tests opens a lesson, controls.tests sets the sliders, hands.tests moves the mouse and fingers, and reading.tests reads the page back. The scripts are in test/ and slow/. The styles are in site/styles, and site/style.css says which are shared.

Keep these in mind when you change it.

- Every change to a site but Undo's goes through `change_job` in agree.stet, which decides where a step ends.
- A new button that leads on has to call `lead_to_title` or `ignore_second_half`, and be added to double_press.tests.
- The compiler wouldn't stop a new function in sites.stet, pair.stet, job.stet, puzzle.stet or deal.stet from giving a secret away or forgetting that a sea was seen. So read changes to those files with care.
- Tracing a beam and placing an echo are proved never to stop with an error. Elsewhere, a limit that the compiler can't prove is checked as the page runs, as are the sliders' values.

The page uses Stet's look, tabs and data table, and leaves out three parts that might seem to fit.

- It leaves out extra/zoomable, because the sea has to stay lined up with the chart beside it, and the gap chart already magnifies the overlap. Lesson 4 has to magnify depth alone, with no work from the trainee.
- It leaves out extra/gestures, because the handles are the browser's own sliders. That part also tells of a double tap only as the finger lifts, when a slider has already moved.
- It leaves out extra/undo, because the proofs have to see every step that's kept, and that part keeps them private. It would also restore a whole value, where a job has to remember its tick and that its sea was seen.
