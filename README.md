# Rat on the Ox

A game in a web page, drawn in HTML and SVG. You're the rat in the zodiac race, riding an ox who has
opinions. Get him across the river, leap off at the right moment, and see the twelve animals drawn in
their new order. A race takes about a minute, and Dawn, Dusk and Night are each harder than the last.

It's written in Stet, whose pages are experimental. It has been tried only in Chromium.

    stet run --watch    # serves it, and needs Node 22.15 or later
    stet test --scripts # the scripts in test/ need Node and Chromium
    stet prove

## How to play

Press a key or a button, or touch that part of the ox, and the rat runs there to do his trick.

| Key | Place | What it does |
|-|-|-|
| ← or A, → or D | An ear | He veers to that side of the screen. |
| ↑ or W | The tail | He dashes, even into an eddy. |
| ↓ or S | The horns | He goes straight. Waves don't reach here. |
| E | The horns | He dangles a peach, if he has one, and the ox chases it. |
| Space | | The one leap, once the shore is near. A ring shows where it would land. |
| Esc or P | | Pauses, as leaving the tab does. |

A key that types one of A to Z goes by that letter. Any other counts as the letter in its place on a US
keyboard, unless the layout makes it an arrow, Space or Esc. Shortcuts with Ctrl, Alt or ⌘ stay the browser's.

A click outside the pause's dialog resumes the race, even if it's on Mute, and does nothing else.

A trick is only one more urge, beside getting across, eating reeds and avoiding eddies. Reeds tempt
him more the longer he goes without. Golden arrows mark swift water. A wave that catches the rat on
an ear or the tail leaves him clinging for two and a half seconds. A short leap ends in a slow paddle,
and a rat who never leaps hops down after the ox. Your best result on each crossing is kept in the browser.

Each river has 16 peaches, in eight pairs. The two of a pair are 520 apart, one on each side of the
middle. A rat who's standing on an ear picks any within 100 of him, and carries two at most. A wave that
sweeps him washes away all that he carries. Dangling one is a fifth trick, which wears and rests like
the others, but whose pull doesn't fade. The ox chases it straight ahead, as fast as a dash in swift
water, and is fed it after 3 s, or as soon as the rat leaves the horns or the ox lands. That ends his
hunger. While one dangles, Peach and Horns do nothing. The rivals at Dusk and Night are fast enough to
call for peaches, and the calendar's page says what became of all 16.

The ox savours each peach that he's fed, for a second by the race's clock, and starts afresh if he's fed
again. He shuts his eyes, his cheeks turn pink, and he chews, with juice at his mouth. It's only a look,
which changes nothing in the race and isn't in his portraits, and it's over before the calendar's page is up.

The progress line shows only the rat and the leading rival, one on each side of it.

## The rules that it keeps

A race moves in ticks of 5 ms. The proofs cover all that the page can do to one: let a tick pass, send
the rat somewhere, and leap. They don't rule out a panic. What's drawn, how a press reaches the race, the
frame loop and saving in the browser are only tested, for every rule below.

**The ox follows his strongest urge, and his eyes show it before he turns.** His gaze never lags behind
that urge. While his eyes keep moving, he holds his heading and stays with the last urge that he took up,
for however long that is. This rule outranks savouring: he keeps his eyes open from the first glance
toward a turn until that turn is done, while his cheeks, the juice and the chewing go on.
- Proved: in every tick until he lands, his gaze goes to an urge that no other beats, and his own
  opinions win a tie with the rat. He takes it up once he has looked at it for 0.35 s, and then turns
  its way. His heading changes at no other time. The player's orders move only the rat.
- Proved: his eyes are never shut during a turn, or during the 0.35 s glance before it.
- Only tested: how hard reeds and eddies pull, his hunger, which way each urge points, and how his
  heading and the urge that he follows move him. A page test reads his pupils, frame by frame, before
  turns both ways for reeds, eddies and ears, and another does so while he savours.

**A repeated trick weakens until it has been rested.**
- Proved: each trick starts a race with 100 points. A use takes 25, or all that's left, and leaves the
  other tricks alone. He ignores a trick that has 30 or less. Otherwise its pull starts at the points
  that it had, and is never harder. Until he lands, a trick rests whenever it isn't being done. Nothing
  comes back for 1.5 s, then a point comes each tenth of a second, and it's full by 11.5 s. A trick is
  done only on the player's order, and at most once for each order.
- Only tested: that the rat gets there to do it, and how fast its pull fades.

**Each of the 16 peaches is always in just one place:** afloat, carried, dangling, fed or washed away.
None is picked or fed twice. If a wave and a peach reach the rat in the same tick, the wave comes first.
- Proved: a race starts with 16 afloat. A peach only ever moves one step on: from afloat to carried,
  from there to dangling or washed away, and from dangling to fed. The rat carries two at most, and
  dangles one at most. Once the ox has landed none dangles, and the tally adds up to 16.
- Proved: a rat who stands on an ear picks every peach within 100 that he has room for, and none is
  picked in any other way. A peach leaves his paws only when he dangles it and the ox heeds it, or when
  a wave sweeps him off, which takes them all. The Peach button does nothing with empty paws, and nor do
  Peach and Horns during a dangle.
- Proved: the ox has the urge for a peach just while one dangles, and it doesn't fade. He's fed, and
  his hunger is cleared, in the first tick in which 3 s are up, the rat is off the horns or the ox has
  landed, and no sooner. No hint about peaches shows while a wave is near or the leap is open.
- Only tested: where they float, what counts as standing on an ear and how far off a peach is, when a
  wave reaches him, the speed of the chase, and which number of the tally is which.

**He savours only a peach that he has really been fed, and savouring is only a look.**
- Proved: he savours for one second of the race's clock after he's fed a dangled peach, or until the
  race is over if that's sooner, and at no other time. His eyes are never shut unless he's savouring.
- Only tested: that he does shut them when he has no turn to make, and when a race counts as over. Also
  that a pause holds his savouring, and that it's gone on the calendar's page and in a new race. That it
  changes nothing in a race is tested on six whole races.

**The calendar lists all twelve animals exactly once, in the order they reached shore.** A leaping
rat has reached shore as soon as he's over the shoreline.
- Proved: every race has all ten rivals. An animal is written down in the first tick that finds it at
  or over the shoreline, after all who came before, and is never moved. Those who land in the same 5 ms
  tick keep the order of the old tale. There's a calendar once all twelve are written down, and no sooner.
- Only tested: how far each has come, and that they all get there, on generated rivers with random
  keys. A page test reads back the wheel and the list.

**No rival who's ashore hides the face or medal of another.** They spread out as they near the beach, and
shuffle along it to make room for the ox or a newcomer. They may stand beyond the window's edge, and those
who are still swimming may overlap.
- Proved: spreading them out moves them only sideways.
- Only tested: that they stand a face's width apart, never jump, and are clear of the ox once he has landed.
  That's checked after every tick on 100 rivers of each crossing, with no presses and with skilled play,
  and on more with random keys.

**The year typed in "Born in" is the zodiac year.** The page doesn't ask for the day, so someone born
before that year's lunar New Year gets the wrong sign unless they type the year before. It says so by
the field, and a screen reader gives that as the field's description.
- Proved: each year takes the next of the twelve places, and then they start again.
- Only tested: that first place falls on 2020, reading what's typed, the sign that's given, and the
  words by the field.

**There's one leap.**
- Proved: only a rat who's riding, and not clinging, can leap. He doesn't leap by himself before the
  ox lands. Nothing puts him back on the ox, or changes his aim in the air.
- Only tested: when the leap opens, how far it goes, that he comes down in the ring, and when it beats
  the ox.

**Whenever you can leap, you can see the whole ring and the whole Leap button.** In every window from 320
by 568 or 568 by 320 up, with the browser's text at 16 to 24 pixels, every button of the race is whole, and
no label is cut off or runs into another. No panel, button or hint lies over the ring or the ox, and no
button moves during a race. The river is drawn smaller where that takes more room, and the race's text stops
growing where there's none left, so on the smallest phones it doesn't grow at all. Only the pause's dialog
covers them, and a notice, such as that of a failed save, waits until you pause or are ashore.
- Proved: the ox never passes the top speed that the tests leave room for.
- Only tested: how far the ring reaches at that speed, for every heading and every step of the rat's
  runs. That all of that reach is clear, and that the buttons and labels fit, is tested in about 140 windows,
  with a mouse and with a touch screen, at five sizes of text. At the usual size, three dashing finishes are
  also watched until he lands, and a chase is looked at as the ring reaches the sand. The first screen, the
  pause and the calendar keep the larger text, and are tested at 24 pixels for anything that's too wide.

**The race can be read in a high-contrast theme.** With forced colours it keeps its own, on darker water, and
its gauges get an outline. The first screen, the pause and the calendar follow the theme.
- Only tested, from the pixels of an emulated light and dark theme, on each crossing: that all nine gauges,
  the progress line, an arrow of swift water, a wave's crest and the ring on open water stand out by 3 to 1.

**Each press of a button counts once, however many fingers are on the screen.** A finger presses a trick,
Leap, Pause or Mute as it lands, and does nothing if that button is disabled then. It presses any other
button as it lifts, so that the paper under it can still be scrolled. A finger can't scroll or zoom the
river, or anything else while the race runs, since the browser would then hide the other fingers.
- Only tested, on an emulated touch screen: three fingers that land, slide and lift at random, every
  button with another finger down, the mouse, Enter, and a bare click like a screen reader's.

**Each crossing keeps your best result.**
- Proved: a first result becomes its crossing's best. A later one replaces it if it has a better place,
  or the same place in less time, and never otherwise. The other crossings' bests stay as they were.
- Only tested: that the page enters it as soon as the rat is ashore, under the right crossing, and
  still has it after a reload.

**Each crossing is harder than the last.**
- Proved: each crossing's settings give a smaller gap between waves, and less time for its rivals.
- Only tested: that a race on it does meet more waves and faster rivals, and that a scripted player
  wins each on at least one of ten rivers. Of 40 Night rivers, one who only tickles and leaps wins 8 at
  most, and one who also picks, dangles and shelters wins at least 20. The first wins 30 or more at Dawn.

The rest is only tested: the waves and their warning, the rivals, the standings, the gauges, his
thought bubble, each trick's keys, button and touch, other keyboard layouts, and the calendar's layout
from 320 pixels wide.
No test listens to the sound, or takes the focus from a window that stays in sight. That a disabled
button is solid, that peaches stand out at Night, and that his savouring can be made out on a small phone
and at Night, was only seen in pictures.

None of the rules for fingers, the beach, larger text, forced colours and keyboard layouts rests on pictures
alone, but these parts of them do: that a face's width is enough to show a rival's face and medal, and, with
forced colours, the ring on the sand, a worn trick's red button, the focus ring and the pages
of text. No real phone, theme, foreign keyboard or screen reader was tried.

## Where the brief was silent

- In a tie between urges, his own opinions beat the rat's. A new trick replaces the last one, unless
  he ignores it.
- The two peaches of a pair are level with each other, between two rows of reeds and eddies. The first
  pair is about 1,900 out, and the last about 6,700.
- A peach that he still carries at the finish is "kept", and one that's still afloat is "missed".
- The hints about picking and dangling each stop once he has done it in that race, and every other hint
  comes before them. If a wave is still near when the leap opens, its warning comes before the hint to aim.
- If he's at the reeds while he savours a peach, the peach shows, and his green mouthful is back after it.
- The race's clock stops for good once all twelve are ashore and the rat is down, and savouring ends with
  it. That can cut the second to 0.7 s.
- The ox isn't a rival, so he has no marker on the progress line.
- First place gets 2020, which was a Year of the Rat.
- Rivals keep their own pace, and reeds, eddies and waves don't affect them.

## The code

In site/src, rules/ has the race, with no vars or views. game.stet has the state and the frame loop,
art/ has the SVG, and panels/ has the HTML that lies over it. The scripts in test/ drive the built site in
Chromium, for the settings that Stet's page tests can't change.

Of Stet's parts it uses the look, icons, dialog and shortcuts. It leaves out extra/data_table, since the
calendar is a ranked list whose order mustn't be sorted or filtered. It leaves out toasts, since a
hint has to last just as long as its cause, and tooltips, since each trick's button says what it does.
