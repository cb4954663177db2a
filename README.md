# Nothing Lost in the Fridge

This is a puzzle about keeping one refrigerator shelf for a week. Food that can't be seen gets forgotten, so you pack the shelf until every label shows from the door and tonight's dinner can slide straight out. Each night some food is eaten, and each morning more arrives. Whatever was hidden grows fur. After two nights it has eyes, and on the third it walks out.

It's a web page written in Stet, whose pages are experimental. It has been tried only in Chromium.

## Your first Monday

You need Stet, and Node 22.15 or later. Run this from the project's top, and open the address that it prints.

    $ stet run
    Open http://127.0.0.1:8080

Everyone's first game is the same. Yours is saved in your browser, so use a private window if you've played before.

1. The note on the fridge says "4 of 8 labels in sight" and "Closing now costs 29 points." It lists the trouble: the lasagna is "hidden behind the mayo, and blocked by the mayo and lemonade", the bacon is "turned away", and the dumplings and pickles are "still in the bag".
2. Press Hint four times. Each press moves one item.

   | Press | The toolbar says | The note says |
   |-|-|-|
   | 1 | Lasagna: slides straight out | Closing now costs 22 points. |
   | 2 | Dumplings: in sight | Closing now costs 12 points. |
   | 3 | Pickles: in sight | Closing now costs 2 points. |
   | 4 | Bacon: in sight | All set for the night. |

3. Press "Close the door". The report says "Nothing lost", and that the lasagna and the pudding each "slid out for dinner."
4. Press "Open the door on Tuesday". You still have all 100 points.

## How to play

Each day, take the shopping from the bags to the shelf, and move and turn the food until the note has no complaints. Then close the door. The sight lines and the view from the door follow as you go.

| To do this | By mouse or finger | By keyboard |
|-|-|-|
| Choose an item | Click or tap it. | Press Tab. |
| Move it | Drag it. | The arrows slide it, a millimeter at a time with Shift. |
| Lift it over other food | A drag does that too. | Enter or Space lifts it, and sets it down again. |
| Turn it | Pull its yellow knob, roll the wheel over it, or use the turn buttons. | Press Q or E. |
| Turn the hidden labels | Press "Face the door". | Press F. |
| Take back a move | Press Undo. | Press Ctrl+Z. Escape puts back what you're holding. |

If you're stuck, Hint makes one move, and "Show me how" plans the whole shelf. "New week" starts again with one of three sizes of household. Weeks after the first are dealt at random.

## The rules

SPEC.md leaves a good deal open. These are the readings that the page keeps.

### Rules that must always hold

- **A label is seen only if unblocked lines reach its front** from the viewing spot. It takes at least three of five. A line can pass over something low, and doesn't count if it meets the label almost edge on.
- **Fur blocks nothing.** In the view from the door, no item's fur or eyes cover any part of another's label that would show without them. Fur is trimmed where it would.
- **Food that's due is eaten only if it has a clear, straight way out.** It has to slide toward the door without touching anything, even another dinner, and its label has to be seen.
- **Hidden food ages exactly one step a night,** and food in sight doesn't age. Fur never goes away.
- **Food never overlaps or overhangs.** Each item stands wholly on the shelf or in a bag.
- **Rearranging changes only places and angles.** No move, hint, plan or Undo adds or removes food, or changes fur, due days or past nights.
- **One Undo takes back one move at most.**
- **No press changes a game that the tab wasn't showing** when the press began, even if the key or the button is held down.
- **"Face the door" never moves an item's center,** apart from setting down held food. It never turns food whose label was in sight.
- **A plan that's carried out costs just what it said,** which is less than the shelf that it was asked for.
- **A helped week never sets a best score,** whatever is undone, reloaded or done in another tab.

### Nights and points

- **A week starts at 100 points.** A step of fur costs 2, a missed dinner 5, and food that's lost 10. It takes 50, 80 and 100 points to earn one, two and three stars.
- **The door can be closed on a blocked dinner,** which is missed and is due again the next night.
- **Food that's left in a bag** is thrown out overnight, after a warning.

### Moving food

- **Nothing can be moved** while the door is closing, or once the week is over.
- **An arrow key hops food that can't slide** to the next free place that way, even a bag. It does so with Shift or without.
- **Held food counts as being where it's shown.** It's set down there, as a step of its own, before the door closes, "Face the door" acts, a hint or a plan is looked for, or a plan is carried out. If it has been moved or turned, it's the latest move, so Undo puts it back and does nothing else. That includes food that snapped to its outline as it was lifted, or is held where it has no room and would land where it started. Food that's only been lifted, or is back just as it was, is no move, and Undo takes back the one before.
- **The page keeps still.** It scrolls only as far as the game goes, and a plan doesn't move the shelf. During a drag the page keeps its length, so the shelf stays put until you let go.

### Face the door

- **A press turns the shelved food whose label is out of sight** to face straight at the door. That's judged once, before anything turns, and whether or not a turn helps. Food in a bag keeps its angle.
- **A box with no room to turn on its center keeps its angle too.** Room is judged on the shelf as it ends up, so boxes that make room for each other turn together. If two need the same space, the one that's earlier in the shop's list (food.stet) gets it.
- **A notice counts the items whose angle changed,** and they're one step to undo. If there are none, it says "Nothing turned." and adds no step. It doesn't name a box that was left.
- **It's free,** and marks no day as helped. It needs no item to be chosen, and holding F down is one press.

### Hints and plans

- **Hint is free,** and looks only one move ahead.
- **A plan** gives every item a place and an angle at which tonight costs nothing. Failing that, it's the cheapest that was found, and it may leave food in a bag. It never moves an item that could stay put, with the rest unchanged, at no extra cost.
- **The same shelf on the same day gets the same plan,** unless the device is too slow to finish in time, and then it gets the best plan so far. Asking again after "Do it for me" can better a plan that isn't free, since the search then starts from another shelf.
- **The search takes five seconds at most.** Any change to the game cancels it, as does pressing "Close the door". The page says "I found nothing better." only if some of the search has run. If the time is up before any has, it says that the search couldn't be loaded. No plan comes later, and the day isn't helped.
- **Each item that's away from its planned place or angle** has a dashed outline there. Food that's dragged, or carried by the keys, to within 15 mm of its outline's center snaps to it if there's room. So does food that's lifted by the keys from that near. Turning, sliding and "Face the door" don't snap. "Do it for me" moves everything at once, as one step to undo.
- **A plan lasts** through moves, hints, "Face the door" and Undo. A second plan takes its place. It ends when it's hidden, the door closes, a week is started or replayed, the page is reloaded, or another tab changes the game.
- **A day on which a plan was shown is helped,** and so is its week. Points and stars are the same. Until a week is helped, the player is asked before each search. Its first plan isn't shown if the game can't be saved, since a reload would then lose the mark. A new or replayed week starts unhelped, and so does a game that was saved before there were plans.

### Saving

- **Tabs share one game.** A tab that slept through another's moves catches up at its next change, and drops that change. Setting food down is such a change.
- **A save that can't be read** gives the first Monday, without a notice. That includes one whose food overlaps or overhangs, or that has more than seven nights. Its past nights are taken on trust.

## What's proved

These hold for every shelf and every week. They're about the game's rules, and not about the page that shows them, apart from the two that are marked *app*. Those two rest on Stet's claims about pages, which are experimental. The proofs treat a round item as having 24 sides, and take as given the game's own table of angles and its places for the eye, the shelf and the bags. They say that an answer is right if there is one, and don't rule out a crash.

The names in italics are the files that have the claims.

**Seeing a label**

- A label is seen just when at least three of its five spots face the eye, with no other food in the line to them. A spot faces the eye up to about 75 degrees from straight on. A blocked line stops at the nearest thing in its way. *sight*
- Each spot is on the item's labeled side, halfway up, and faces outward. *label*
- All the food on the shelf is checked for being in the way, and none in the bags. *fridge, night*

**Closing the door**

- Food is eaten just when it's on the shelf, due, seen, and can slide out without touching anything. Nothing that's wholly behind it or to one side can block its slide. A missed dinner stays due. *lane, night, item*
- Each hidden item ages exactly one step, and walks out on its third. An item in sight is either eaten or left as it was. Food in a bag is thrown out. Within a week, nothing but a night changes fur. *night, week*
- A night never passes with food in a bag unless you've answered yes to a question. *app*
- The night's record says what really became of each item, and charges what the rules above say. The score is 100 less those charges, down to 0, and earns stars at 50, 80 and 100. *night, week, score*
- Each morning, all of that day's shopping arrives fresh in the bags, and nothing else appears. No food is bought twice, or is due before it comes. (If a save was edited to have some of it already, that food doesn't come again.) *shopping, week*

**What the note and the calendar are given to say**

- An item is called hidden just when it would grow fur that night, and "slides straight out" just when it would be eaten. The food that's said to block a dinner is just what that dinner would touch. *survey*
- The forecast is what closing the door on that shelf would cost. *score*
- For tonight and for past nights, the calendar lists just the food that is or was due. *week*

**Moving food**

- No two items overlap, and each stands wholly on the shelf or in a bag. *fridge*
- A move is made just when there's room and the week isn't over. It changes no other item, and no fur or due day. *week*
- "Face the door" turns only shelved food whose label was out of sight, and turns it straight to the door. Once held food has been set down, it changes nothing else. It does nothing when the week is over. It skips such food only if there's no room to turn it, alone or together with others. Its count is of the angles that changed. *facing, week*

**Hints and plans**

- When there's a hint, its move lowers the night's cost. *hint*
- When there's a plan, it has the same food, fur and due days as the shelf that it was made for. It costs less than that shelf, and states its cost truly. *plan, search*
- No one item that a plan moves could be put back, with the rest as planned, at no extra cost. A plan may still move more items than it needs to. *plan*
- "Do it for me" changes only places and angles. On the plan's own day, it leaves a shelf that costs what the plan said. *plan, week*
- The food that's "left to move" is just what's away from its planned place or angle. Food snaps to its outline just when it's within 15 mm and there's room. *plan*
- A day is marked as helped only once, and no move or night takes the mark away. *week*
- The step that records a best score is never given a helped week. *app*

## What's only tested

Anything that isn't listed above is only tested. For a player, that means the following.

- **That the page shows what the rules decided.** This covers all that's drawn, worded or added up on screen, and whether the rules are given the shelf and day that you see. Tests read the note, the lanes and the marks on 20 jumbled shelves, six of them in the middle of a drag or a turn. Then they close the door, and check that the signs came true. *forecast, evening, app*
- **That the shapes behave like real jars and boxes,** and how the five spots are spread across a label. Sight lines and lanes are compared with true circles and boxes on generated shelves. The game may call a miss of 1.2 mm a touch, and a graze of 0.15 mm a miss. *model, label*
- **That a label which counts as seen shows from the door.** On generated shelves, that view covers a spot just when its line is blocked, to within a unit of the picture. On ten jumbled shelves, its pixels are compared with and without each item's fur, and trimmed fur and eyes still show. *perspective, test/fur.mjs*
- **That the controls do what you meant.** This covers which move a drag, a key or the wheel asks for, and where a dropped item lands. Tests include interrupted drags, a second finger, and food that's carried by keyboard to an exact place and angle. *hand, keys, overhead, placing*
- **That Undo takes back one move, and never a night.** It's pressed by key and by button, with food held in each of seven ways. That one press of "Close the door" passes one night, and that nothing moves meanwhile, are only tested too. *moves, evening*
- **Which of two boxes gets a space** that both need in order to face the door. *facing, toolbar*
- **What a week deals you.** This covers how much is stocked on Monday, how much is due each night, and the calendar's nights to come. A save holds only the seed of the shopping that's to come, so one seed's deal is kept for each household. *week, shopping*
- **That a hint or a plan is found when there is one.** Either can miss. How cheap a plan is, and that it's the same each time, are tested by playing the first week and six of each household by plans alone. The quick arithmetic of both is compared with the rules on generated shelves. *hint, search, sketch*
- **That a plan comes and goes when it should,** and that one which is followed by hand costs what it said. Tests try each way to cancel a search or end a plan, and check the five-second limit while the search's script is late, hung or missing. That a slow device gets the best plan so far was only tried by hand. *coach, ghost, test/stalled_search.mjs*
- **That your best score is fair.** This covers which score is kept, and that only the one step sets it. It also covers that every plan marks its day, after the question, and that the mark outlasts Undo, reloads and other tabs. *app, coach*
- **That your game is saved, and that no tab spoils another's.** Each of the day's buttons is pressed by mouse, finger, Enter and Space, with food in hand, in a tab that missed another's saves. Another tab's game also arrives in the middle of each press. Other tests have full storage, a damaged save, and two tabs that play at once. *pressing, game, evening*
- **That the page keeps still.** Tests scroll to the end of eleven sizes of window, and watch the shelf through a drag on a scrolled page. *app*
- **That the page doesn't crash.** Some arithmetic and indexes are checked as it runs. It also panics if the shop runs out of food, or if the view from the door finds no order to paint in. No test has reached either.

The names in italics are the tests' files.

### How good the plans are

These were measured in weeks that were played by plans alone. The first week is free on all seven nights.

| Household | Free nights, in 400 weeks | Median time | 95 in 100 within | Longest | Nights timed |
|-|-|-|-|-|-|
| Just me | 2,800 of 2,800 | 0.05 s | 0.07 s | 0.13 s | 56 |
| Roommates | 2,800 of 2,800 | 0.08 s | 0.17 s | 0.22 s | 56 |
| Full house | 2,784 of 2,800 (99.4%) | 0.12 s | 0.63 s | 2.2 s | 140 |

The rates are for seeds 1000 to 1399, which the search wasn't tuned on. The times are from the press to the plan, on the built page in Chromium, on a four-core cloud machine. There, shelves that were crammed with 18 to 27 items took up to 1.7 s, and the page never paused for more than 25 ms. No real phone has been timed.

## The code

    stet run --watch    # serves the page, and takes each edit while it's open
    stet test --scripts # runs the tests, some of which need Chromium
    stet prove          # proves the claims
    stet release        # writes the site to site/dist

It's all in site/src, apart from the scripts in test/, which drive the built site in Chromium. The lemmas of shopping and facing are in site/src/proofs, and proofs/found has the proofs that took a long search.

| Part | Files |
|-|-|
| Exact geometry | compass, crossing, footprint |
| The rules | food, item, label, fridge, sight, lane, night, shopping, week, score |
| Help for the player | placing, facing, survey, hint |
| Finding a plan | sketch, annealing, search, plan |
| The page's state | game, hand, preview |
| Presses, and what they do | pressing, keys, moves, coach |
| The picture from above | shapes, overhead, scenery, piece, fur, ghost |
| The picture from the door | perspective, doorway, packet |
| The rest of the page | app, toolbar, calendar, checklist, evening, summary, new_week, help |
| What the tests share | samples, player, planner |

Before you add a button or a key, read pressing.stet, which says when a press may go on.

It uses Stet's look, icons, dialog, toasts, shortcuts, worker and extra/undo. It leaves out extra/sortable and extra/gestures, which reorder a list and pan a picture, where this page places things freely. It leaves out extra/data_table too, since its short lists have no columns, and tooltips, since the toolbar describes the chosen item on a touch screen as well.

The search runs as JavaScript in a worker. Wasm would be about twice as fast, but Stet refuses a Wasm export beside the page-wide claims in app.stet, and those matter more.
