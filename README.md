# Nothing Lost in the Fridge

A puzzle about keeping one refrigerator shelf for a week. Pack it so that every label can be seen from the door and tonight's dinner can slide straight out. Each night some food is eaten, each morning more arrives, and whatever was hidden grows fur. After two nights it has eyes, and on the third it walks out.

Drag food from the bags to the shelf, and turn it by its yellow knob, the wheel or the buttons. "Face the door", or F, turns the labels that are out of sight in one press. By keyboard, Tab chooses an item, the arrows slide it (a millimeter at a time with Shift), and Q and E turn it. Enter or Space lifts it over the other food, and sets it down. The sight lines and the view from the door follow as you go. When the note has no complaints, close the door. If you're stuck, Hint makes one move, and "Show me how" plans the whole shelf. There are three sizes of household, and the game is saved in your browser.

It's written in Stet, whose pages are experimental. It has been tried only in Chromium.

    stet run --watch    # serves the page, and needs Node 22.15 or later
    stet test --scripts # runs the tests, some of which need Chromium
    stet prove          # proves the claims
    stet release        # writes the site to site/dist

## The rules

SPEC.md leaves a good deal open. These are the readings that the page keeps.

- **A label is seen** if at least three of five lines reach its front from the viewing spot. A line can pass over something low, and doesn't count if it meets the label almost edge on.
- **Fur blocks nothing.** In the view from the door, no item's fur or eyes cover any part of another's label that would show without them. Fur is trimmed where it would.
- **Food that's due is eaten** if it can slide straight toward the door without touching anything, even another dinner. Its label has to be seen too, since food that can't be seen gets forgotten. The door can be closed on a blocked dinner, which is missed and is due again the next night.
- **Hidden food ages one step a night,** and food in sight doesn't age. Fur never goes away.
- **Food that's left in a bag** is thrown out overnight, after a warning.
- **A week starts at 100 points.** A step of fur costs 2, a missed dinner 5, and food that's lost 10. It takes 50, 80 and 100 points to earn one, two and three stars.
- **An arrow key hops food that can't slide** to the next free place that way, even a bag. It does so with Shift or without.
- **Food that's still held** is set down where it's shown when the door closes, "Face the door" is pressed, a hint or a plan is asked for, or a plan is carried out.
- **One Undo takes back one move at most.** Held food that has been moved or turned is the latest move, so Undo puts it back and does nothing else. That includes food that snapped to its outline as it was lifted, or is held where it has no room and would land where it started. Food that's only been lifted, or is back just as it was, is no move, and Undo takes back the one before.
- **A save that can't be read** gives the first Monday, without a notice.
- **The page keeps still.** It scrolls only as far as the game goes, and a plan doesn't move the shelf. During a drag the page keeps its length, so the shelf stays put until you let go.
- **Tabs share one game.** A tab that slept through another's moves catches up at its next change, and drops that change. Setting food down is such a change. No press changes a game that the tab wasn't showing when the press began, even if the key or the button is held down.

Weeks after the first are dealt at random. Hint is free, and looks only one move ahead.

### Face the door

- **A press turns the shelved food whose label is out of sight** to face straight at the door, each item on its own center. That's judged once, before anything turns, and whether or not a turn helps. Food that's in sight or in a bag keeps its angle.
- **A box with no room to turn keeps its angle too,** since food never overlaps or overhangs, and a press never moves a center. Room is judged on the shelf as it ends up, so boxes that make room for each other turn together. If two need the same space, the one that's earlier in the shop's list (food.stet) gets it. The notice doesn't name a box that was left.
- **A notice counts the items whose angle changed,** and they're one step to undo. If there are none, it says "Nothing turned." and adds no step. Food that was set down first is a step of its own.
- **It's free,** marks no day as helped, and snaps nothing to an outline. It needs no item to be chosen, and does nothing while the door is closing or once the week is over. Holding F down is one press.

### Show me how

- **A plan** gives every item a place and an angle at which tonight costs nothing. Failing that, it's the cheapest that was found, if that beats the shelf as it stands, and it may leave food in a bag. It never moves an item that could stay put, with the rest unchanged, at no extra cost.
- **Asking again** after "Do it for me" can better a plan that isn't free, since the search then starts from another shelf.
- **The search** takes five seconds at most, and any change to the game cancels it, as does pressing "Close the door". The same shelf on the same day gets the same plan. The one exception is a device too slow to finish in time, which gets the best plan so far.
- **"I found nothing better."** is said only if some of the search has run. If the time is up before any has, the page says that the search couldn't be loaded. No plan comes later, and the day isn't helped.
- **Each item that's away from its place or angle** has a dashed outline there. Food that's dragged, or carried by the keys, to within 15 mm of its outline's center snaps to it if there's room. So does food that's lifted by the keys from that near. Turning and sliding don't snap. "Do it for me" moves everything at once, as one step to undo.
- **A plan lasts** through moves, hints, "Face the door" and Undo. A second plan takes its place. It ends when it's hidden, the door closes, a week is started or replayed, the page is reloaded, or another tab changes the game.
- **A day on which a plan was shown is helped,** and a week with such a day sets no best score. Points and stars are the same. Until a week is helped, the player is asked before each search. A new or replayed week starts unhelped, and so does a game that was saved before there were plans.
- **A week's first plan isn't shown if the game can't be saved,** since a reload would then lose the mark.

These were measured in weeks that were played by plans alone. The first week is free on all seven nights.

| Household | Free nights, in 400 weeks | Median time | 95 in 100 within | Longest | Nights timed |
|-|-|-|-|-|-|
| Just me | 2,800 of 2,800 | 0.05 s | 0.07 s | 0.13 s | 56 |
| Roommates | 2,800 of 2,800 | 0.08 s | 0.17 s | 0.22 s | 56 |
| Full house | 2,784 of 2,800 (99.4%) | 0.12 s | 0.63 s | 2.2 s | 140 |

The rates are for seeds 1000 to 1399, which the search wasn't tuned on. The times are from the press to the plan, on the built page in Chromium, on a four-core cloud machine. There, shelves that were crammed with 18 to 27 items took up to 1.7 s, and the page never paused for more than 25 ms. No real phone has been timed.

## What's proved

The proofs are about the game's rules. Three gaps apply to all of them:

- **The page is only tested,** apart from the two rules marked *app* below. That covers which move a drag or a key asks for, whether the rules are given the shelf and day that you see, and all that's drawn, worded or added up on screen.
- **The shapes are taken as given.** The proofs treat a round item as having 24 sides, and use the game's own table of angles and its places for the eye, the shelf and the bags. That these match real circles and turned boxes is only tested.
- **A crash isn't ruled out.** The proofs say only that an answer is right if there is one.

The names in italics are the files that have the claims.

**Seeing a label**

- A label is seen just when at least three of its five spots face the eye, with no other food in the line to them. A spot faces the eye up to about 75 degrees from straight on. A blocked line stops at the nearest thing in its way. *sight*
- Each spot is on the item's labeled side, halfway up, and faces outward. How the five are spread across the label is only tested. *label*
- All the food on the shelf is checked for being in the way, and none in the bags. *fridge, night*

**Closing the door**

- Food is eaten just when it's on the shelf, due, seen, and can slide out without touching anything. Nothing that's wholly behind it or to one side can block its slide. A missed dinner stays due. *lane, night, item*
- Each hidden item ages exactly one step, and walks out on its third. An item in sight is either eaten or left as it was. Food in a bag is thrown out. Nothing but a night changes fur. That one press passes one night, and that Undo can't go back across it, are only tested. *night, week*
- A night never passes with food in a bag unless you've answered yes to a question. *app*
- The night's record says what really became of each item, and charges what the rules above say. The score is 100 less those charges, down to 0, and earns stars at 50, 80 and 100. *night, week, score*
- Each morning, all of that day's shopping arrives fresh in the bags, and nothing else appears. No food is bought twice, or is due before it comes. (If a save was edited to have some of it already, that food doesn't come again.) How much is stocked on Monday, and how much is due each night, are only tested. *shopping, week*

**What the note and the calendar say**

- An item is called hidden just when it would grow fur that night, and "slides straight out" just when it would be eaten. The food that's said to block a dinner is just what that dinner would touch. *survey*
- The forecast is what closing the door on that shelf would cost. *score*
- The calendar lists just the food that's due tonight, and what was due on past nights. Nights to come are only tested. *week*

**Moving food**

- No two items overlap, and each stands wholly on the shelf or in a bag. *fridge*
- A move is made just when there's room and the week isn't over. It changes no other item, and no fur or due day. *week*
- "Face the door" turns only shelved food whose label was out of sight, and turns it straight to the door. Once held food has been set down, it changes nothing else. It does nothing when the week is over. It skips such food only if there's no room to turn it, alone or together with others. Its count is of the angles that changed. Which of two boxes gets a space that both need is only tested. *facing, week*

**Hints and plans**

- A hint's move always lowers the night's cost. *hint*
- A plan has the same food, fur and due days as the shelf that it was made for. It costs less than that shelf, and states its cost truly. *plan, search*
- No one item that a plan moves could be put back, with the rest as planned, at no extra cost. A plan may still move more items than it needs to. *plan*
- "Do it for me" changes only places and angles. On the plan's own day, it leaves a shelf that costs what the plan said. That the page drops a plan when the day or the week changes, and that one followed by hand costs the same, are only tested. *plan, week*
- The food that's "left to move" is just what's away from its planned place or angle. Food snaps to its outline just when it's within 15 mm and there's room. *plan*
- A day is marked as helped only once, and no move or night takes the mark away. That every plan marks its day, after the question, and that the mark outlasts Undo, reloads and other tabs, are only tested. *week*
- The step that records a best score is never given a helped week. That nothing else sets a best score is only tested. *app*

It isn't proved that a hint or a plan is found when there is one, and either can miss. How cheap a plan is, and that it's the same each time, are only tested. The two rules marked *app* rest on Stet's claims about pages, which are experimental.

## What's checked as it runs

- A saved game is refused, as one that can't be read, if its food overlaps or overhangs, or it has more than seven nights. Its past nights are taken on trust.
- Some arithmetic and indexes keep their guards. The page also panics if the shop runs out of food, or if the front view finds no order to paint in. No test has reached either.

## What's only tested

Everything else is only tested: which score is kept as the best, where a dropped item lands, saving, the controls and all that's drawn.

- model.tests compares sight lines and lanes on generated shelves with true circles and boxes. The game may call a miss of 1.2 mm a touch, and a graze of 0.15 mm a miss.
- perspective.tests checks on generated shelves that the view from the door covers a spot just when the rules call its line blocked, to within a unit of the picture.
- forecast.tests reads the note, the lanes and the marks on 14 jumbled shelves, two for each day, and on six more in the middle of a drag or a turn. Then it closes the door, and checks that they came true.
- app.tests scrolls to the end of eleven sizes of window, and watches the shelf through a drag on a scrolled page.
- moves.tests presses Undo, by key and button, with food held in each of seven ways.
- keys.tests carries food by keyboard to an exact place and angle on six jumbled shelves.
- shopping.tests keeps one seed's deal for each household, since a save holds only the seed of the shopping that's to come.
- sketch.tests compares the search's quick arithmetic with the rules, on generated shelves. search.tests plays the first week and six of each household by plans alone.
- toolbar.tests has the cases of "Face the door". facing.tests has boxes that are in each other's way, and on 60 crowded shelves tries every choice of the food that a press left unturned.
- coach.tests and ghost.tests have the cases of "Show me how", each way to cancel a search or end a plan, and a second tab that plays meanwhile.
- pressing.tests presses each of the day's buttons by mouse, finger, Enter and Space, with food in hand, in a tab that missed another's saves. It also has another tab's game arrive in the middle of each press.
- The other page tests include interrupted drags, a second finger, a door that's closed twice, full storage, and two tabs that play at once.
- test/fur.mjs compares the pixels of the view from the door with and without each item's fur, on ten jumbled shelves, and checks that trimmed fur and eyes still show.
- test/stalled_search.mjs asks for a plan while the search's script is late, hung or missing, and checks the five-second limit there. That a slow device gets the best plan so far was only tried by hand.

## The code

It's all in site/src, apart from the scripts in test/, which drive the built site in Chromium. The lemmas of shopping and facing are in site/src/proofs, and proofs/found has the proofs that took a long search.

| Part | Files |
|-|-|
| Exact geometry | compass, crossing, footprint |
| The rules | food, item, label, fridge, sight, lane, night, shopping, week, score |
| Help for the player | placing, facing, survey, hint |
| Finding a plan | sketch, annealing, search, plan |
| State and input | game, pressing, hand, preview, moves, keys, coach |
| The picture from above | shapes, overhead, scenery, piece, fur, ghost |
| The picture from the door | perspective, doorway, packet |
| The rest of the page | app, toolbar, calendar, checklist, evening, summary, new_week, help |

It uses Stet's look, icons, dialog, toasts, shortcuts, worker and extra/undo. It leaves out extra/sortable and extra/gestures, which reorder a list and pan a picture, where this page places things freely. It leaves out extra/data_table too, since its short lists have no columns, and tooltips, since the toolbar describes the chosen item on a touch screen as well.

The search runs as JavaScript in a worker. Wasm would be about twice as fast, but Stet refuses a Wasm export beside the page-wide claims in app.stet, and those matter more.
