# The Seabed That Smiles

A web page for survey trainees. It shows how an outdated sound speed profile curls a flat seabed into a smile or a frown, and how to catch that. It has four lessons:

1. **Bend the beams.** Drag the real or the assumed profile, and watch 61 beams bend and their soundings move. Click a beam or its sounding to follow it, or open the log of them all.
2. **Predict the curl.** Say how the edges will curl before the soundings are shown. Six waters have stories, and later rounds are made up.
3. **Match two passes.** The seabed and the real water are hidden. Bring two passes together, adjust the assumed profile until they agree, and sign off to see how near you were. Any step can be undone.
4. **Spot the fault.** You're handed the soundings of three passes. Say whether the profile, the tide or the sonar's tilt is wrong, or nothing is.

The handles also work by touch and by the arrow keys, and a touch that scrolls leaves every slider as it was.

It's written in Stet, whose pages are experimental. It has only been tried in Chromium.

    stet run --watch    # serves it at http://127.0.0.1:8080 (needs Node 22.15 or later)
    stet test --scripts # runs the tests, some of them in Chromium
    stet prove          # proves the claims
    slow/every_round.sh # checks all 9999 rounds of lesson 4, in some minutes
    stet release        # writes the site to site/dist

## The owner's rules

- **A sign-off after the sea has been seen is practice.** Only one that's made before that site's sea was first shown earns its tick. "Start this site over" hides the sea again and lets you sign off, and the page says, before and after, that this is practice. A tick that was earned stays.
- **Giving up doesn't ask first,** and Undo doesn't win back the chance of a tick.
- **Agreement vouches only for the overlap,** and the page says so with "The passes agree". At Old valley, an odd profile can be signed off with soundings 4.3 m out beyond it.
- **The overlap is counted in 5 m strips.** So the width that's shown can be up to 5 m out, and a survey with 198.9 m can be signed off.
- **A press anywhere on a handle's row moves it there.**
- **A reload starts everything over,** including the ticks. Nothing is saved.
- **"No server" means that any plain file host will do.** The page needn't open from a disk.
- **A click on a yellow dot follows that dot's own beam,** at whatever size it's drawn. Where dots overlap, the nearest on the screen wins. Any other click follows the nearest real beam, even one on the pale ring around the followed dot. This is only tested, at four widths of screen.
- **The legends of lessons 1 and 2 have "Lost beam"** whenever a beam is drawn in pink dashes, which is when it has no echo.

### Fingers and screens

- **A touch lasts from the first finger down to the last finger up.** If it scrolls the page, or the browser cancels it, its fingers leave every slider as it was, and make no step. A button that's pressed by a key or the mouse in the middle of a touch keeps what the fingers had done by then, since it acts on that.
- **Fingers on a handle's row that don't scroll are presses,** so a pinch there moves the handle.
- **The second half of a double tap or click changes nothing,** on any button that leads to another site, water, survey or lesson. A second half is any press that begins within half a second of a tap or click on such a button, and within 50 pixels of it. The same goes for "Start this site over", a prediction and an answer, which can move the page too. Keys aren't affected, and quick presses on a shift or on Undo all count.
- **A prediction in lesson 2 brings its whole curl onto the screen,** which is every sounding and the words that name it, on any upright screen from 320 by 568 up. The page doesn't move if they're in view already. On a phone, that lesson has its chart above the sea, so that the sea is next to the words.
- **In a high-contrast theme, the pictures and their keys keep their own dark colors,** and the rest of the page takes the theme's.

### Undo

- **Undo takes back your last step at the chosen site in lesson 3,** and then the one before, to the first. Each site keeps all of its steps until a reload. There's no redo.
- **A step** is one drag of a slider from press to release, one move of it by a key, or one press of a button that changes the site. That includes signing off, giving up and starting over. Whatever ends up changing nothing isn't a step. All that one touch does is one step, however many fingers it has.
- **Undo can't make you unsee a sea.** Taking back a sign-off or giving up hides the sea again, but what follows is practice, and a tick that was earned stays. Here the rules above outrank putting the site back exactly. Taking back "Start this site over" brings back the site as it had ended.

### Spot the fault

- **A survey is three passes,** at −240, 0 and 240 m, with the middle one run the other way. Each is compared with its neighbor by lesson 3's rules. It has one fault at most: a profile that's too fast or too slow, a wrong tide under the middle pass, or a tilted sonar.
- **Every survey is fair.** Each overlap is at least 200 m wide, and a fault's tell shows by at least 1 m at the first and last stations of both. With nothing wrong, both agree.
- **Before you answer,** you see the ships, their headings, their soundings and their tallies, zoomed so that a 1 m step is plain. The depth labels are clear of the soundings. The five tells can always be read. "Show the gaps" marks that survey's answer "with help".
- **Your first answer is final,** and only then can you go on. It brings out the fault, its size, its tell, the real seabed and the gaps. "Correct the fault" places the same echoes without it.
- **A round has eight surveys,** with every answer at least once, and a real valley or ridge of 5 m or more under one that has nothing wrong. No seabed is one of lesson 3's. Round 1 begins with five set surveys, and all others are made up.
- **Rounds are numbered 1 to 9999,** and a number always gives the same round. Anything else is refused. Until a reload, every round stays as you left it.
- **The summary** follows the eighth answer. It gives the score and how many right answers had help, and leads to any of the surveys or to the next round. After 9999 comes 1.

## The rules that it keeps

"Proved" means true for every input. The proofs are about the calculations, and none says what the page draws or which calculation a control asks for. "Checked by the compiler" means that code which breaks the rule won't build. Those checks wouldn't stop a new function in sites.stet, job.stet, puzzle.stet or deal.stet from giving a secret away or forgetting that a sea was seen, so read changes to those files with care.

**Each beam yields exactly one sounding, or is listed as lost.**
- Proved: every beam is in a pass's list of soundings or its list of lost beams, once, and never in both. A lost beam's reason fits what happened to its traced path (swath.stet, sonar.stet).
- Proved: a beam that's aimed steeply down is never lost, whatever is assumed, if the seabed is under water and no more than 200 m down (swath.stet).
- Only tested: that every beam within 45° of the vertical is steep enough for that, and that the page draws, counts and lists what's in those lists. No site in lesson 3 loses a beam, so there the two passes' counts are always equal, and only their names are told apart by a test.

**When the profiles match, the soundings lie on the real seabed.**
- Proved, for any profile and seabed: each echo then gives a sounding that's on the seabed, to within a centimeter both across and down (swath.stet).
- Proved: a beam whose traced path reaches the seabed has an echo from the first place where it does, unless the ship is aground (sonar.stet). The path is checked about every 1.5 m, so a thinner ridge could be missed.
- Only tested: that the traced paths are the ones that sound would take, and the seabed's shape. They're compared with the textbook arcs and with sums done by hand. Where the page draws the soundings is only tested too.

**Agreement is judged only where the passes overlap, without consulting the seabed.**
- Proved: the passes are compared only where both cover the ground. They're compared there at fixed places 5 m apart, called stations, and at every sounding. A pass covers the ground between the soundings of neighboring beams, and its depth there is on the straight line between them (overlap.stet).
- Proved: they agree exactly when there are at least 40 such stations, and no gap at one of those stations or soundings is over 0.5 m. Each station stands for a 5 m strip, so that counts as 200 m, though the first and last may be just 195 m apart (overlap.stet).
- Proved: a survey that's signed off is one whose passes agree. Those passes are at least 160 m apart, and are made of the real sea's echoes, placed with your profile. A survey that agrees can be signed off unless you have given up, and can't be adjusted while it's signed off (job.stet).
- Checked by the compiler: the code that judges agreement is given only the two passes. It can't read or ask for a site's sea, sound a sea for itself or look up a seabed's depth (sites.stet, package.stet). test/spies.sh tries each of those, and expects to be refused.
- Only tested: that no gap between the soundings is wider than those at them, and the figures that the page prints. Tests also find that at the three sites, passes that agree are within 1.5 m of the real seabed where they overlap. Outside the overlap they can be several meters out, and the page warns of that.

**Lesson 3 hides the real sea until you sign off or give up.**
- Proved: a site gives out its sea exactly when you have ended it in one of those ways. Until then, its survey depends on the sea only through how the beams set out and how they echo (job.stet).
- Checked by the compiler: the page has no other way to get a site's sea. Only the part of the page with the buttons to sign off and give up can end a site, though Undo can go back to an ending (package.stet, app.stet). test/spies.sh tries other ways.
- Only tested, at all three sites: what the page draws and says, including that a site's moral waits for a sign-off (hidden.tests).
- Starting a site over, or undoing its ending, hides its sea again, for practice. The seas are also in the page's script, so this is a lesson and not an exam.

**A site has a tick exactly when you signed it off before you first saw its sea.**
- Proved, whatever you do at a site, including Undo: it remembers whether its sea has been shown, gains a tick exactly when you sign it off before that, and never loses one (job.stet).
- Checked by the compiler: the page starts a site's record afresh only as it loads, so it can't forget that way (app.stet). test/spies.sh tries that.
- Only tested: that each site keeps its own record, and that the page draws the ticks and says when it's practice.

**After Undo, your profile, distance and soundings are what they were before the step.**
- Proved: taking back a step that was kept restores those three, and leaves the earlier steps as they were. Undo is possible whenever a step has been kept (job.stet).
- Proved: Undo never shows a sea for the first time, gives or takes a tick, or signs off passes that disagree (job.stet).
- Only tested: that every change is kept as a step, and what comes back when you undo signing off, giving up or starting over (job.tests, undo.tests).
- Only tested, with mouse, fingers and keys: where the page ends each step, and that the button is disabled when it should be (undo.tests).

**Undo at one site never changes another.**
- Checked by the compiler: only the Undo button takes a step back (app.stet). Each site holds its own steps, and Undo is given just one site.
- Only tested: that it's the chosen site's.

**A finger that scrolls never changes a slider, whatever its direction and however many others are down.**
- Only tested, with Chromium's emulated touch and no real phone: the owner's cases, and about a hundred random touches of up to three fingers (fingers.tests).

**A double press on a button that leads on does just what a single press does.**
- Only tested, by finger and mouse, on each such button (double_press.tests). A new one has to call double_press.stet, and be added to that test.

**In forced colors, the profiles, handles, soundings, gap bars and keys are as plain as usual.**
- Only tested, in a light and a dark theme: the pictures' pixels match their usual ones, and lesson 2's lines and lesson 4's dots and keys have a contrast of 3 to 1 or more (test/forced_colors.py, which needs Python 3.10 or later).

**Following the hint 1 m/s at a time always narrows the widest gap.** It says "faster" or "slower" when a shift of 1 m/s that way is allowed and narrows the widest gap. It adds that the passes smile or frown, unless their edges lean against that advice, which is rare. If neither shift would do, it says to change the profile's shape or go back to the old profile. It doesn't say which handle to move. "Use the old profile" restores the site's stale profile and changes nothing else. It's disabled when that profile is in use, or the survey is signed off.
- Proved: the shift that the hint picks is allowed and narrows the widest gap, and it picks none only if there's no such shift. So while the passes stay the same distance apart, following it never comes back to a profile (job.stet).
- Checked by the compiler: the hint is given only the passes and the assumed profile, and can't reach the sea any more than the code that judges agreement can (package.stet).
- Only tested: "Use the old profile", the hint's words, and that it leads to agreement from each stale profile at 160, 200 and 240 m. From another profile or distance it may stop short, or narrow the overlap until that's too little to judge.

**A shift never changes the profile's shape.** A shift button is disabled if it would take a handle below 1450 or above 1550, and a note beside the buttons then says why.
- Proved: a shift moves all six speeds by the same amount, and is refused just when one would leave that range (profile.stet).
- Only tested: that the buttons make those shifts, which are disabled, and the note.

**Every survey in lesson 4 is fair, and shows its own answer's tell and no other's.**
- Checked on every deal: each survey's soundings are judged before it's used, and a made-up one that's unfair is thrown away for another.
- Proved: that check passes just the surveys that are fair by the owner's figures, and no other can be put to you (tell.stet, puzzle.stet). In a fair survey, no other fault's tell shows at the overlaps' ends by even 0.501 m, and both overlaps agree only if nothing is wrong.
- Proved: a round that's dealt has eight unanswered surveys, with every answer, and one with nothing wrong has a valley or ridge of 5 m or more, whose middle is somewhere between the outer ships (deal.stet). That it's narrow enough to show under the passes is only tested.
- Proved: correcting a fault places the same sea's echoes with the true profile (fault.stet). Moving soundings for a tide or a tilt neither loses a beam nor brings one back (swath.stet).
- Only tested, by the owner's cases: what each fault does to the soundings, and the words and figures on the page.
- Only tested, for all 9999 rounds by slow/every_round.sh and for a sample by the gate: that dealing finishes, that corrected passes agree, that no seabed is lesson 3's, and that the picture spans 35 m of depth at most. That makes 1 m at least 10 pixels. A test records round 4217, so that a change to the rounds is noticed.
- Only tested, at four widths of screen: that the depth labels are in a margin beside the picture, where no sounding is drawn.

**Nothing hidden reaches you before you answer, except through the soundings and lost beams.**
- Proved: a survey gives out its sea, its fault and its answer just when it has been answered, and can't be corrected before. Until then, it gives out only soundings and lost beams (puzzle.stet).
- Checked by the compiler: the page has no other way to read a survey's truth, and only the part with the five buttons can answer (package.stet, app.stet). test/spies.sh tries that.
- Only tested: that unanswered surveys look alike but for their soundings and tallies, and that the zoom follows from the soundings alone (spot.tests).
- Since a round has every answer, its last ones can sometimes be worked out from those before.

**Until a reload, nothing changes an answer that you've given, or its mark of help.**
- Proved, whatever you do in lesson 4: an answer and its mark stay, and so does everything about the rounds that you aren't in. No survey is skipped, and the summary waits for all eight (puzzle.stet, course.stet).
- Proved: a survey marks an answer "with help" exactly when it was told to show its gaps first (puzzle.stet). That nothing but your press of "Show the gaps" tells it to is only tested.
- Proved: the score counts the answers that match their surveys' faults (course.stet).
- Checked by the compiler: the page starts the rounds afresh only as it loads (app.stet).
- Only tested: what each button does, that an answer goes to no survey but the one that you're on, the count of answers with help, the summary's table, and which round numbers are refused.

In lesson 2, it's proved that predicting again doesn't change a prediction, and that the next water comes only after one (quiz.stet). The rule that the page teaches, that too fast is a smile and too slow a frown, is only tested, as is that the chart's shading gives each question's answer. It's also only tested that no sounding shows before a prediction, and, at twelve sizes of screen, that the whole curl is in view after one (predict.tests).

The proofs say what a calculation gives if it finishes. Tracing a beam and placing an echo are also proved never to stop with an error. Elsewhere, a limit that the compiler can't prove is checked as the page runs, as are the sliders' values.

## What the brief left open

- The sea is a cross-section whose speed changes only with depth. A profile has six speeds, 20 m apart, from 1450 to 1550 m/s.
- A probe on the hull knows the real speed at the surface, as on most survey ships. So the assumed profile changes a beam's path, but not its Snell constant.
- A beam is lost if it turns back up, if its echo takes over half a second, or if the assumed profile turns it back before its time is used up.
- Edges within 1 m of the middle's depth count as flat.
- Passes have to be at least 160 m apart and to share 200 m. Two passes on one line agree with any profile, and so do two that barely cross.
- In lesson 4, the outer ships head toward you and the middle one away. Beams are counted from the picture's left for all three.
- A made-up seabed is flat, or has one valley or ridge of 6 to 15 m. A made-up profile is out by 4 to 11 m/s at every depth, a tide by 1.2 to 3 m, and a tilt by 0.3° to 0.9°.
- The eighth answer gets its feedback like the others, with a button for the summary. Gaps that have been shown stay shown.
- Lesson 4 gives its widest gaps to the nearest centimeter, as the owner's cases do. Lesson 3 rounds up, since its gaps can be at the tolerance.

## Known limits

- In a window about 1000 to 1070 pixels wide, the beam log cuts off its "Outcome" column.

## The code

It's all in site/src, with each file's tests beside it. The scripts are in test/ and slow/.

| Files | Job |
|-|-|
| profile, ray, seabed, sonar | The real world, from water to echo times |
| swath, curl, overlap | From echo times to soundings, their shape and their agreement |
| quiz, questions, job, hint, sites, waters | The rules and material of lessons 1 to 3 |
| survey, fault, tell | Lesson 4's three passes, what can be wrong with them, and how to tell |
| puzzle, first_surveys, deal, course | Its hidden answers, its rounds, and the trainee's place in them |
| explore, predict, agree, spot | The four lessons' state and views |
| fan, drawing, zoom, wording, finding | Lines, colors and words, as plain functions |
| app, chart, slider, double_press, scene, gaps, follow, result, verdict, beam_log, close_up, round_picker, summary, primer | The other views |

It uses Stet's look, tabs and data table. It leaves out extra/zoomable, because the sea has to stay lined up with the chart beside it, and the gap chart already magnifies the overlap. Lesson 4 has to magnify depth alone, and with no work from the trainee. The handles are the browser's own sliders, so extra/gestures isn't needed, and it tells of a double tap only as the finger lifts, when a slider has already moved. It leaves out extra/undo, because the proofs have to see every step that's kept, and that keeps them private. It would also restore a whole value, where a job has to remember its tick and that its sea was seen.
