# Reviews

## 2027-01-08, of 923741d

One bug, in the buttons on a touch screen. None was found in the race, the calendar or the saved bests.

### Bug: a tap on a button is lost while another finger is on the screen

**Input.** In Chromium with an emulated touch screen, at 390 by 844, start a race and play with two thumbs.

1. Put one thumb on "Left ear". Put the other on "Tail" before the first has lifted, and then lift both.
2. Rest one thumb on the river, and tap "Tail" with the other.
3. At "Leap now!", tap "Leap" while the other thumb is still on "Horns".

**The right answer.** Each press counts, as it does when the taps don't overlap. README.md says "Press a
key or a button, or touch that part of the ox, and the rat runs there to do his trick", and two thumbs
often overlap in a quick game on a phone. The Leap button is a phone's only way to leap.

**What it did.** Nothing, and it gave no sign.

1. Both presses were lost, and both gauges stayed at 100. Without the overlap, both went to 75.
2. The tail's gauge stayed at 100. With the same thumb resting, a touch on the ox's own tail did work.
3. The rat stayed on the horns. With no further press, he came 10th, behind the ox and the dog.

A page test shows the first: after `start_race(has_touch_screen: true)`, call `finger_down` on "Left ear"
with `finger: 1` and on "Tail" with `finger: 2`, and then `finger_up` for each. No real phone was tried.

### For the owner to decide

- **Should the buttons fit a phone with larger text?** README.md says that the layout is tested only at
  the usual text size, which is 16 px. With the browser's set to 24 px, Leap and Right ear run off the
  right of an upright phone. At 320 by 568, only a quarter of Leap's width shows, and at 360 by 700 about
  half. The labels of what the ox wants run into each other too. At 20 px, 320 by 568 loses over a
  quarter of Leap.
- **Is it all right that he sometimes savours with his eyes open?** The ticket says that he shuts them,
  and README.md lets a coming turn keep them open. In 300 races by the tests' skilled player, he savoured
  1,010 times. His eyes were shut for a whole second in 529, for under half a second in 209, and for under
  a tenth in 111 of those. The cheeks and the juice still show.

### What was tried

- **The rules:** 1,500 whole races on all three crossings, from no keys to 60 a second, with early, late
  and no leaps. Gaze, the glance before a turn, wear, savouring, the tally and the calendar all held. Every
  race ended within 84 s, and every wave that swept him gave over a second's warning.
- **Input, in Chromium:** held keys, double clicks, Caps Lock, keys after the focused button is disabled,
  a pause in mid-leap, a blur event, starting over, racing again, and odd years in "Born in".
- **Saving:** a reload, a record that's cut short or out of range, and storage that's blocked, or full and
  then freed. A failed save was reported, and the next save kept that result too.
- **Layout:** 1,081 windows from 320 to 1,920 each way, with a mouse and with touch, with the ten longer
  hints and every mix of worn tricks put in. Nothing lay over the ox's and the ring's lane, and no button moved.
- **Not tried:** listening to the sound, a screen reader, and any other browser.

## 2027-01-08, a second review, of cb21f16

This looked where the first didn't, and found one small bug, in the drawing. The first review's bug and
questions are still open, since the code hasn't changed.

### Bug: rivals stand on top of each other on the beach

**Input.** Choose Dusk, start the race, press nothing, and look at the beach as the ox lands. It depends on
the river, and showed in two of five races in Chromium at 1280 by 720. To repeat it exactly, call
`play(Race(:dusk, 1), :skilled)` from rules/players.tests, and read each rival's `at`.

**The right answer.** Each rival who's ashore can be seen, with the medal that gives its place. The code
means that too: rivals.stet says that "two who give way don't end up in one place".

**What it did.** One rival hides another and its medal, until the calendar's page comes up. In one race the
dog stood in front of the dragon, and seemed to have antlers. In the other, the dog hid the tiger, and the
monkey wore the goat's horns. In the seeded race, the tiger and the dog both end at x = -332.2.

Of the Dusk rivers with seeds 0 to 199, two rivals end less than 5 apart in 60 with no presses, and in 95
with the skilled player. A rival is over 60 wide. The places and the calendar are still right.

### For the owner to decide

- **Should the letter keys work on a keyboard that isn't set to Latin letters?** With a Russian layout, the
  E key types "у" and dangles nothing, and A, W and P do nothing either. Nor does D with a Greek one. The
  arrows and Esc stand in for those, but E is the peach's only key.
- **Should it be playable in a high-contrast theme?** With forced colors, light or dark, all nine gauges
  vanish: the five for the tricks and the four for what the ox wants. In the light theme the river is white,
  so swift water and the leap's ring, while it's over the water, can hardly be seen.
- **Should Mute work during a pause?** It's in sight behind the dialog. A click or a tap on it counts as one
  outside the dialog, so the race goes on at once, with the sound still on.

### What was tried

All but the seeded races were on the built site in Chromium. Touch, layouts and themes were emulated.

- **Whole races, read from the page:** 72, as 24 in a row on each crossing, with random or careful keys and
  early, timely or no leaps. The wheel, the list, the medals and the rat's place and time agreed with the order
  seen at the shoreline. The tally came to 16, the rat stayed on a phone's screen after his leap, and a reload
  showed the right best. Elements and listeners didn't pile up, and the heap grew by about 1 MB in 24 races.
- **The gap that README.md names,** of eyes that keep moving: in 400 seeded Night races by four kinds of
  player, he followed an urge that he wasn't looking at for 1.3 s at most.
- **Sound, by recording the notes:** none starts while muted or paused, unmuting in mid-race works, and a race
  with a key mashed peaks at 0.3 of full volume.
- **Input:** long presses, quick taps, drumming on Leap as it opens, a double click on Pause, a held Enter, the
  number pad, a real second tab, the Back button, and dismissing a failed save's notice during a pause. A thumb
  that slides 18 px on a button loses its press, so try that too when mending the first review's bug.
- **Looks:** dark mode, savouring on a small phone at Night with reduced motion, and the welcome page and the
  pause in seven small windows, down to 640 by 280.
- **A slow device:** the race's clock kept time with the processor slowed 4 times, and lost 6% at 6 times.
- **Not tried:** a real phone, listening to the sound, and any other browser. Nor a screen reader, though every
  button in the race has a name in the accessibility tree.
