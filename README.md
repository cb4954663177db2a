# Nothing Lost in the Fridge

A puzzle about keeping one refrigerator shelf for a week. Pack it so that every label can be seen from the door and tonight's dinner can slide straight out. Each night some food is eaten, each morning more arrives, and whatever was hidden grows fur. After two nights it has eyes, and on the third it walks out.

Drag food from the bags to the shelf, and turn it by its yellow knob, the wheel or the buttons. By keyboard, Tab chooses an item, the arrows slide it, and Q and E turn it. The sight lines and the view from the door follow as you go. When the note has no complaints, close the door. There are three sizes of household, and the game is saved in your browser.

It's written in Stet, whose pages are experimental. It has been tried only in Chromium.

    stet run --watch    # serves the page, and needs Node 22.15 or later
    stet test           # runs the tests, some of which need Chromium
    stet prove          # proves the claims
    stet release        # writes the site to site/dist

## The rules

SPEC.md leaves a good deal open. These are the readings that the page keeps.

- **A label is seen** if at least three of five lines reach its front from the viewing spot. A line can pass over something low, and doesn't count if it meets the label almost edge on. Fur blocks nothing.
- **Food that's due is eaten** if it can slide straight toward the door without touching anything, even another dinner. Its label has to be seen too, since food that can't be seen gets forgotten. The door can be closed on a blocked dinner, which is missed and is due again the next night.
- **Hidden food ages one step a night,** and food in sight doesn't age. Fur never goes away.
- **Food that's left in a bag** is thrown out overnight, after a warning.
- **A week starts at 100 points.** A step of fur costs 2, a missed dinner 5, and food that's lost 10. It takes 50, 80 and 100 points to earn one, two and three stars.

Weeks after the first are dealt at random, and a crowded one may have no perfect packing. Hint looks only one move ahead.

## What's proved

The rules use whole numbers and exact fractions. They treat a round item as having 24 sides.

- A label counts as seen just when three of its five spots face the eye and have a line from it on which no point is in another item (sight.stet). Where the spots are on a label, and the angle that's too shallow to read, are only tested.
- Food is eaten just when it's on the shelf, due, seen, and touches nothing at any moment of its slide out (lane.stet, night.stet). Which nights it counts as due on is only tested.
- Closing the door ages each hidden item by exactly one step, and it leaves on the third. An item in sight is either eaten or left exactly as it was (night.stet, week.stet).
- Moving an item changes no other item, and doesn't change its age or its due day (week.stet).
- No two items overlap, and each stands wholly on the shelf or in a bag (fridge.stet).

All of these share the table of directions and the shape that `reach` gives each item. That those match real angles, boxes and circles is only tested.

## What's only tested

Everything else is only tested: the shopping, the score and the night's report, where a dropped item lands, hints, saving, the controls and all that's drawn. One test checks on generated shelves that the view from the door covers a spot just when the rules call its line blocked, to within a unit of the picture. The page tests include interrupted drags, a second finger, a door that's closed twice, and two tabs that play at once.

## The code

It's all in site/src.

| Part | Files |
|-|-|
| Exact geometry | compass, crossing, footprint |
| The rules | food, item, label, fridge, sight, lane, night, shopping, week, score |
| Help for the player | placing, survey, hint |
| State and input | game, hand, keys |
| The picture from above | shapes, overhead, scenery, piece, fur |
| The picture from the door | perspective, doorway, packet |
| The rest of the page | app, toolbar, calendar, checklist, evening, summary, new_week, help |

It uses Stet's look, icons, dialog, toasts, shortcuts and extra/undo. It leaves out extra/sortable and extra/gestures, which reorder a list and pan a picture, where this page places things freely. It leaves out extra/data_table too, since its short lists have no columns, and tooltips, since the toolbar describes the chosen item on a touch screen as well.
