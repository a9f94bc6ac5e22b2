# Rat on the Ox

A game in a web page, drawn in HTML and SVG. You're the rat in the zodiac race, riding an ox who has
opinions. Get him across the river, leap off at the right moment, and see the twelve animals drawn in
their new order. A race takes about a minute, and Dawn, Dusk and Night are each harder than the last.

It's written in Stet, whose pages are experimental. It has been tried only in Chromium.

    stet run --watch    # serves it, and needs Node 22.15 or later
    stet test
    stet prove

## How to play

Press a key or a button, or touch that part of the ox, and the rat runs there to do his trick.

| Key | Place | What it does |
|-|-|-|
| ← or A, → or D | An ear | He veers to that side of the screen. |
| ↑ or W | The tail | He dashes, even into an eddy. |
| ↓ or S | The horns | He goes straight. Waves don't reach here. |
| Space | | The one leap, once the shore is near. A ring shows where it would land. |
| Esc or P | | Pauses, as leaving the tab does. |

A trick is only one more urge, beside getting across, eating reeds and avoiding eddies. Reeds tempt
him more the longer he goes without. Golden arrows mark swift water. A wave that catches the rat on
an ear or the tail leaves him clinging for two and a half seconds. A short leap ends in a slow paddle,
and a rat who never leaps hops down after the ox. Your best result on each crossing is kept in the browser.

## The rules that it keeps

These are proved of the code in site/src/rules. No proof covers what's drawn.

- **The ox follows his strongest urge, and his eyes show it before he turns.** Each time he weighs
  his urges, his gaze goes to one that no other beats. He takes it up once he has looked at it for
  0.35 s, and then turns its way. His heading changes at no other time, and no trick steers him
  directly. How strong each urge is, which way it points, and how his heading moves him are only tested.
- **A repeated trick weakens until it has been rested.** Each use takes 25 of its 100 points, and
  leaves the other tricks alone. He ignores it at 30 or less. Nothing comes back in the first 1.5 s of
  rest, and all of it has by 11.5 s. That the race lets this time pass is only tested.
- **The calendar lists all twelve animals exactly once, in the order they reached shore.** An animal is
  written down in the first tick that finds it ashore, after all who came before, and there's a calendar
  just when all twelve are written down. Deciding that one is ashore, and that they all get there, are
  only tested.
- **There's one leap.** Only a riding rat can leap, and he never gets back on.
- A new result never makes a crossing's best place worse.

The rest is only tested: the waves and their warning, the timing of the leap, the rivals, and that a
scripted player wins each crossing on at least one of ten rivers. Page tests play with keys, buttons
and touch, and read back the eyes, the gauges, the standings, the wheel and the list. No test listens
to the sound.

## Where the brief was silent

- In a tie between urges, his own opinions beat the rat's. A new trick replaces the last one.
- Animals who land in the same 5 ms tick keep the order of the old tale.
- First place gets 2020, which was a Year of the Rat. "Born in" goes by the year alone, so it's a year
  out for someone who was born before that year's lunar New Year.
- Rivals keep their own pace, and reeds, eddies and waves don't affect them.

## The code

In site/src, rules/ has the race, with no vars or views. game.stet has the state and the frame loop,
art/ has the SVG, and panels/ has the HTML that lies over it.

Of Stet's parts it uses the look, icons, dialog and shortcuts. It leaves out extra/data_table, since the
calendar is a ranked list whose order mustn't be sorted or filtered. It leaves out toasts, since a
hint has to last just as long as its cause, and tooltips, since each trick's button says what it does.
