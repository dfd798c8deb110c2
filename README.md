# The Seabed That Smiles

A web page for survey trainees. It shows how an outdated sound speed profile curls a flat seabed into a smile or a frown, and how to catch that. It has three lessons:

1. **Bend the beams.** Drag the real or the assumed profile, and watch 61 beams bend and their soundings move. Click a beam to follow it, or open the log of them all.
2. **Predict the curl.** Say how the edges will curl before the soundings are shown. Six waters have stories, and later rounds are made up.
3. **Match two passes.** The seabed and the real water are hidden. Bring two passes together, adjust the assumed profile until they agree, and sign off to see how near you were.

The handles also work by touch and by the arrow keys. Nothing is saved, so a reload starts over.

It's written in Stet, whose pages are experimental. It has only been tried in Chromium.

    stet run --watch    # serves it at http://127.0.0.1:8080 (needs Node 22.15 or later)
    stet test           # runs the tests, some of them in Chromium
    stet prove          # proves the claims
    stet release        # writes the site to site/dist

## The rules that it keeps

**Each beam yields exactly one sounding, or is listed as lost.**
- Proved: every beam is in a pass's list of soundings or its list of lost beams, once, and never in both (swath.stet).
- Only tested: that the page draws and lists those, with the right reason for each loss.

**When the profiles match, the soundings lie on the real seabed.**
- Proved, for any profile and seabed: each echo then gives a sounding that isn't above the seabed, and has open water within a centimeter of it both across and down (swath.stet). A beam whose traced path reaches the seabed always has an echo (sonar.stet).
- Only tested: that the traced paths are the ones that sound would take, and so reach the seabed when they should. They're compared with the textbook arcs and with sums done by hand. Where the page draws the soundings is only tested too.

**Agreement is judged only where the passes overlap, without consulting the seabed.**
- Proved: of the stations that are set every 5 m, the passes are compared at just those that both cover. A pass covers the ground between the soundings of neighboring beams. They agree exactly when there's 200 m worth of such stations, and no gap is over 0.5 m (overlap.stet). A survey that's signed off is one whose passes agree (job.stet).
- Checked by the compiler: the judge is given only the two passes, and package.stet forbids it to call the seabed's code.
- Only tested: the depth that's read between two soundings, and that the page hides the real sea until you sign off or give up. Tests also find that at the three sites, passes that agree are within 1.5 m of the real seabed where they overlap. Outside the overlap they can be several meters out, and the page warns of that.

It's also proved that predicting again doesn't change a prediction (quiz.stet). The rule that the page teaches, that too fast is a smile and too slow a frown, is only tested.

## What the brief left open

- The sea is a cross-section whose speed changes only with depth. A profile has six speeds, 20 m apart, from 1450 to 1550 m/s.
- A probe on the hull knows the real speed at the surface, as on most survey ships. So the assumed profile changes a beam's path, but not its Snell constant.
- A beam is lost if it turns back up, if its echo takes over half a second, or if the assumed profile turns it back before its time is used up.
- Edges within 1 m of the middle's depth count as flat.
- Passes have to be at least 160 m apart and to share 200 m. Two passes on one line agree with any profile, and so do two that barely cross.

## The code

It's all in site/src, with each file's tests beside it.

| Files | Job |
|-|-|
| profile, ray, seabed, sonar | The real world, from water to echo times |
| swath, curl, overlap | From echo times to soundings, their shape and their agreement |
| quiz, questions, job, sites, waters | The lessons' rules and material |
| explore, predict, agree | The three lessons' state and views |
| fan, drawing, wording | Lines, colors and words, as plain functions |
| app, chart, scene, gaps, follow, result, verdict, beam_log, primer | The other views |

It uses Stet's look, tabs and data table. It leaves out extra/zoomable, because the sea has to stay lined up with the chart beside it, and the gap chart already magnifies the overlap. The handles are the browser's own sliders, so extra/gestures isn't needed.
