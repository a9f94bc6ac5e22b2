# Reviews

## 2027-01-08, of 923741d

One bug, in the buttons on a touch screen. None was found in the race, the calendar or the saved bests.

### Bug: a tap on a button is lost while another finger is on the screen

**Input.** In Chromium with an emulated touch screen, at 390 by 844, start a race and play with two thumbs.

1. Put one thumb on "Left ear". Put the other on "Tail" before the first has lifted, and then lift both.
2. Rest one thumb on the river, and tap "Tail" with the other.
3. At "Leap now!", tap "Leap" while the other thumb is still on "Horns".

**The right answer.** Each press counts, as it does when the taps don't overlap. README.md says "Press a
key or a button, or touch that part of the ox, and the rat runs there to do his trick", and two thumbs
often overlap in a quick game on a phone. The Leap button is a phone's only way to leap.

**What it did.** Nothing, and it gave no sign.

1. Both presses were lost, and both gauges stayed at 100. Without the overlap, both went to 75.
2. The tail's gauge stayed at 100. With the same thumb resting, a touch on the ox's own tail did work.
3. The rat stayed on the horns. With no further press, he came 10th, behind the ox and the dog.

A page test shows the first: after `start_race(has_touch_screen: true)`, call `finger_down` on "Left ear"
with `finger: 1` and on "Tail" with `finger: 2`, and then `finger_up` for each. No real phone was tried.

### For the owner to decide

- **Should the buttons fit a phone with larger text?** README.md says that the layout is tested only at
  the usual text size, which is 16 px. With the browser's set to 24 px, Leap and Right ear run off the
  right of an upright phone. At 320 by 568, only a quarter of Leap's width shows, and at 360 by 700 about
  half. The labels of what the ox wants run into each other too. At 20 px, 320 by 568 loses over a
  quarter of Leap.
- **Is it all right that he sometimes savours with his eyes open?** The ticket says that he shuts them,
  and README.md lets a coming turn keep them open. In 300 races by the tests' skilled player, he savoured
  1,010 times. His eyes were shut for a whole second in 529, for under half a second in 209, and for under
  a tenth in 111 of those. The cheeks and the juice still show.

### What was tried

- **The rules:** 1,500 whole races on all three crossings, from no keys to 60 a second, with early, late
  and no leaps. Gaze, the glance before a turn, wear, savouring, the tally and the calendar all held. Every
  race ended within 84 s, and every wave that swept him gave over a second's warning.
- **Input, in Chromium:** held keys, double clicks, Caps Lock, keys after the focused button is disabled,
  a pause in mid-leap, a blur event, starting over, racing again, and odd years in "Born in".
- **Saving:** a reload, a record that's cut short or out of range, and storage that's blocked, or full and
  then freed. A failed save was reported, and the next save kept that result too.
- **Layout:** 1,081 windows from 320 to 1,920 each way, with a mouse and with touch, with the ten longer
  hints and every mix of worn tricks put in. Nothing lay over the ox's and the ring's lane, and no button moved.
- **Not tried:** listening to the sound, a screen reader, and any other browser.
