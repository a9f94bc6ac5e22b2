# Rat on the Ox

This is a game in a web page, drawn in HTML and SVG. You're the rat in the zodiac race, riding an ox who
has opinions. Get him across the river, leap off at the right moment, and see the twelve animals drawn in
their new order. A race takes about a minute.

## Your first race

You need Stet, whose pages are experimental, and Node 22.15 or later. Run this in the project's folder:

    stet run

1. Open http://127.0.0.1:8080 and press "Start the race". The ox sets off by himself.
2. Press ↑. The rat runs back to tickle the tail, "Dash" lights up among the ox's wants, and the gauge on
   the Tail button drops by a quarter. Let it refill, since he ignores a trick that's worn out.
3. Press ← or → to steer onto the golden arrows, which mark swift water, and away from reeds and eddies.
4. When a wave is announced, press ↓ to shelter on the horns.
5. Near the shore, a ring shows where a leap would land. Press ↓, wait for "Leap now!", and press Space.

The new calendar then shows where everyone came. You can also press the buttons, or touch the ox himself.

| Key | Where the rat goes | What happens |
|-|-|-|
| ← or A, → or D | An ear | The ox veers to that side of the screen. A rat on an ear picks passing peaches. |
| ↑ or W | The tail | The ox dashes, even into an eddy. |
| ↓ or S | The horns | The ox goes straight. Waves don't reach here. |
| E | The horns | The rat dangles a peach, if he has one, and the ox chases it. |
| Space | The shore | The rat makes his one leap. |
| Esc or P | | The race pauses, as it does when you leave the tab. |

## The three main rules

"Proved" means that `stet prove` shows it for all that the page can do to a race: let a tick of 5 ms pass,
send the rat somewhere, and leap. The proofs don't rule out a panic. Whatever isn't called proved is only
tested. For every rule, that includes the drawing, the controls, the frame loop and saving in the browser.

**The ox follows his strongest urge, and his eyes show it before he turns.** A trick is only one more urge,
beside getting across, eating reeds and avoiding eddies. Reeds tempt him more the longer he goes without. A
new trick replaces the last one, unless he ignores it. While his eyes keep moving, he holds his heading and
stays with the last urge that he took up, however long that takes.
- It's proved that in every tick until he lands, he looks at an urge that no other beats, and that his own
  opinions win a tie with the rat. He takes it up after looking at it for 0.35 s, and then turns its way.
  His heading changes at no other time, and his eyes are never shut during a turn or the glance before it.
  The player's orders move only the rat.
- Only tests cover how hard reeds and eddies pull, his hunger, which way each urge points, and how he moves.

**A repeated trick weakens until it has been rested.**
- It's proved that each of the five tricks starts with 100 points. A use takes 25, or all that's left, and
  leaves the others alone. He ignores a trick that has 30 or less. Otherwise its pull starts at the points
  that it had, and is never harder. Until he lands, a trick rests whenever it isn't being done. Nothing comes
  back for 1.5 s, then a point comes each tenth of a second, and it's full by 11.5 s. A trick is done only
  on the player's order, and at most once for each order.
- Only tests cover that the rat gets there to do it, and how fast its pull fades.

**The calendar lists all twelve animals exactly once, in the order they reached shore.** A leaping rat has
reached shore as soon as he's over the shoreline.
- It's proved that every race has all ten rivals. An animal is written down in the first tick that finds it
  at or over the shoreline, after all who came before, and is never moved. Those who land in the same tick
  keep the order of the old tale. There's a calendar once all twelve are written down, and no sooner.
- Only tests cover how far each has come, and that they all get there.

## The other rules of a race

Distances are in the drawing's units. The river is 8,200 units across, and a rival's face is about 110 wide.

**Waves sweep the rat off an ear or the tail.** He then clings on for 2.5 s, and loses every peach that he
carries. If a wave and a peach reach him in the same tick, the wave comes first. A wave's warning comes before
the hint to aim the leap. The waves and their warning are only tested.

**There's one leap.** A short one ends in a slow paddle, and a rat who never leaps hops down after the ox.
- It's proved that only a rat who's riding, and not clinging, can leap, and that he doesn't leap by himself
  before the ox lands. Nothing puts him back on the ox, or changes his aim in the air.
- Only tests cover when the leap opens, how far it goes, that it ends in the ring, and when it beats the ox.

**Each of a river's 16 peaches is always in one state:** afloat, carried, dangling, fed or washed away. They
float in eight level pairs, between the rows of reeds and eddies, from about 1,900 to 6,700 units out. The two
of a pair are 520 units apart, one on each side of the middle. The ox chases a dangled peach straight ahead,
as fast as a dash in swift water. The calendar's page counts a carried peach as "kept" and a floating one as
"missed". The hints to pick and to dangle each stop once he has done it in that race, and yield to all others.
- It's proved that all 16 start afloat, and only move one step on: to carried, then to dangling or washed
  away, and from dangling to fed. So none is picked or fed twice. The rat carries two at most, and dangles one
  at most. Once the ox has landed none dangles, and the tally adds up to 16.
- It's proved that a rat who stands on an ear picks every peach within 100 units that he has room for, and
  that none is picked in any other way. A peach leaves his paws only when he dangles it and the ox heeds it, or
  when a wave sweeps him off, which takes them all. Peach does nothing with empty paws, and Peach and Horns do
  nothing during a dangle.
- It's proved that the ox has the urge for a peach just while one dangles, and that it doesn't fade. He's fed,
  which ends his hunger, in the first tick in which 3 s are up, the rat is off the horns or the ox has landed.
  No hint about peaches shows while a wave is near or the leap is open.
- Only tests cover where they float, what counts as standing on an ear, how far off a peach is, the speed of
  the chase, and which number of the tally is which.

**The ox savours each peach that he's fed, which is only a look.** His cheeks turn pink, and he chews with juice
at his mouth, in place of any mouthful of reeds. He shuts his eyes too, unless he has a turn to show. A pause
holds the look, another peach starts it afresh, and it's never in his portraits or on the calendar's page.
- It's proved that he savours for one second of the race's clock after he's fed a dangled peach, or until the
  race is over if that's sooner, and at no other time. His eyes are never shut unless he's savouring.
- Only tests cover that he does shut them, that the race is unaffected, and when a race is over. That's once
  all twelve are ashore and the rat is down, which stops the clock and can cut the second to 0.7 s.

**Rivals keep their own pace,** whatever the reeds, eddies and waves. The progress line shows only the rat and
the leading rival, who's never the ox, one on each side. Rivals may overlap while they swim, but on the beach
none hides another's face or medal. They shuffle along it to make room, even beyond the window's edge.
- It's proved that spreading them out moves them only sideways.
- Only tests cover that they stand a face's width apart, never jump, and are clear of the ox once he has landed.

**Dawn, Dusk and Night are each harder than the last.** The rivals at Dusk and Night are fast enough to call for
peaches.
- It's proved that each crossing's settings give a smaller gap between waves, and less time for its rivals.
- Only tests cover that its races are harder, and that a scripted player wins each on one of ten rivers. Of 40
  Night rivers, one who only tickles and leaps wins 8 at most, and one who also uses peaches and shelters wins
  at least 20. The first wins 30 or more at Dawn.

**The browser keeps your best result on each crossing.**
- It's proved that a first result becomes its crossing's best. A later one replaces it just if it has a better
  place, or the same place in less time. The other crossings' bests are left alone.
- Only tests cover that it's entered as soon as the rat is ashore, under the right crossing, and survives a reload.

**The year typed in "Born in" is the zodiac year.** Someone born before that year's lunar New Year has to type the
year before, as the field's description says. First place gets 2020, which was a Year of the Rat.
- It's proved that each year takes the next of the twelve places, and that they then start again.
- Only tests cover that first place falls on 2020, reading what's typed, and the sign that's given.

## Screens, fingers and keyboards

These rules are only tested, apart from a proof that the ox never passes the speed that the layout allows for.

**Whenever you can leap, you can see the whole ring and the whole Leap button.** In every window from 320 by 568
or 568 by 320 pixels up, with the browser's text at 16 to 24 pixels, every button of the race is whole and keeps
still, no label is cut off or runs into another, and nothing lies over the ring or the ox. The river is drawn
smaller where that takes more room, and the race's text stops growing where there's none left, so on the smallest
phones it doesn't grow at all. Only the pause's dialog covers the race. A notice, such as that of a failed save,
waits until you pause or are ashore. The other screens take the larger text in full, and fit the window's width.

**The race can be read in a high-contrast theme.** It keeps its own colours, on darker water, and outlines its
gauges. The gauges, the progress line, swift water, a wave's crest and the ring on open water stand out by 3 to 1.
The first screen, the pause and the calendar follow the theme.

**Each press of a button counts once, however many fingers are on the screen.** A finger presses a trick, Leap,
Pause or Mute as it lands, unless that button is disabled then. It presses any other button as it lifts, so that
the paper under it can still be scrolled. A click outside the pause's dialog only resumes the race, even on Mute.
Fingers can't scroll or zoom the river, or anything else while the race runs, since the browser would then hide
the other fingers. So someone who has zoomed in stays zoomed in until they pause.

**A key that types one of A to Z goes by that letter.** Any other counts as the letter in its place on a US
keyboard, unless the layout makes it an arrow, Space or Esc, when it keeps that job. Shortcuts with Ctrl, Alt or ⌘
are left to the browser.

## What isn't tested

The game has been tried only in Chromium, and never with a real phone, theme, foreign keyboard or screen reader.
No test listens to the sound, or takes the focus from a window that stays in sight. A few things were only seen in
pictures: that a disabled button is solid, that peaches stand out at Night, that savouring shows at Night and on a
small phone, and that a face's width is room enough for a rival and its medal. In a high-contrast theme, so were
the ring on the sand, a worn trick's red button, the focus ring and the pages of text.

## Working on it

    stet run --watch       # serves the page, and rebuilds it as you edit
    stet prove             # proves the claims
    stet test --scripts    # runs every test and script, which needs Chromium and about eight minutes

The scripts in test/ drive the built site, to change the settings that Stet's page tests can't. To run just one,
build the site and say where it is. A script prints nothing if it passes.

    stet build
    SITE=site/tmp/site test/keyboards.mjs

The rules need no browser. This has the tests' skilled player cross at Dusk, and prints `[rat, ox, tiger]`:

    stet eval site/src/rules/players.tests 'play(Race(:dusk, 1), :skilled).standings()[..3]'

| Path | What's there |
|-|-|
| site/src/rules/ | The race, with no vars or views. Start at `Race.tick` in race.stet. |
| site/src/rules/claims/ | What's proved of a tick, with a file for each rule that points to its other claims. |
| site/src/game.stet | The state and the frame loop. |
| site/src/art/, site/src/panels/ | The SVG, and the HTML that lies over it. |
| site/style.css | The colours, and how the window is shared out. |
| site/src/rules/race.fakes, ox.fakes, players.tests | The helpers that set up and play a race for the rules' tests. |
| site/src/helpers/ | The helpers for page tests. |
| test/support/layouts.json | The windows that every check of the layout draws on. |

Of Stet's parts, the page uses the look, icons, dialog and shortcuts. It leaves out extra/data_table, since the
calendar's order mustn't be sorted or filtered. It leaves out toasts, since a hint has to last just as long as its
cause, and tooltips, since each trick's button says what it does.
