# Reviews

## 2027-01-08, of commit 1a1b1bf

Places are centers, in millimeters from the shelf's back left corner.

### Bugs, worst first

**1. A tab that slept, and is holding food, closes the door on a day that the player hasn't seen.**

- **Input.** The tab shows Monday, with milk at (300, 100) facing the back wall, and soup that's due at (100, 270). Lift the milk with Enter. The note says "Closing now costs 2 points." The tab has missed another's save, in which it's Wednesday, the score is 100 and the bags are empty. There, butter with two coats of fur is at (300, 60), milk is at (300, 280), and soup that's due faces the back wall at (100, 270). Click "Close the door".
- **Right answer.** The tab shows Wednesday as it stands, with 100 points, and no night passes. README.md says that such a tab "catches up at its next change, and drops that change", and that's what it does when nothing is held.
- **What it did.** It said "The game has moved on in another tab, so here it is as it stands", and then passed Wednesday night. The butter walked out, the soup was missed, and Thursday was saved with 81 points. Undo can't take back a night.
- **Three other buttons also act on the newer game,** from the same start. Hint moved Wednesday's soup to (60, 280). A click on "Face the door" turned that soup. With Monday helped in both games, "Show me how" showed a plan for Wednesday and marked it as helped. The door, Hint and "Show me how" also did this when pressed by keyboard during a drag.
- **It's likely to be rare.** I made the missed save by writing to storage unheard, as game.tests does with `is_heard: false`. When I really froze a tab in Chromium, or left it and came back with Back, it caught up by itself.

**2. On a desktop, the page scrolls into blank space, and jumps when a plan is asked for.** This one is only cosmetic.

- **Input.** Open a first game in a 1920 × 950 window. Scroll down 300 px, press "Show me how", and confirm.
- **Right answer.** The game fits that window, so there's nothing to scroll, and the page keeps still when a plan comes, as a test in ghost.tests says it should.
- **What it did.** The page had 406 px of nothing below the game, enough to scroll most of the shelf out of view. On asking for the plan, it jumped back to the top. Even unscrolled, the shelf moves 7 px sideways as the scrollbar goes. The blank is 105 px at 1280 × 800, and 315 px at 1366 × 650.

### For the owner to decide

- **"Face the door" can say "Nothing turned." beside a box that's "turned away".** On the first Monday, press F, drag the dumplings to the right wall at (552, 85), and press F again. They have no room to turn on their center, so they stay sideways, though the turn keys shuffle them aside and turn them. README.md gives this rule, but the ticket has no such exception, and the notice doesn't say why.
- **The warning about the bags leaves out a missed dinner.** With tonight's soup in a bag, it says that food left there "costs 10 points each", and the night charges 15.
- **A save that can't be read gives the first Monday, with no word of why.** I tried one that was cut short. README.md says that a fresh week starts.
- **On a phone that's scrolled to the end, the shelf can shift under a finger.** At 390 × 844 on the first Monday, dragging the pickles into sight scrolled the page by 26 px, and they jumped about 45 mm.

### What I tried

I read the code, and drove the built page in Chromium with mouse, key and touch events.

- **Random play:** 29 weeks, with 203 nights and about 2,700 drags, carries, turns, hints, plans, presses of F and Undos, and some reloads. Each night's forecast agreed with a separate model that uses true circles and boxes, allowing 1.3 mm either way. No food overlapped, only hidden food aged, the score fell by the forecast, each plan cost what it said, Undo took back one step, and F turned only hidden food. Nothing panicked.
- **Crowded shelves,** of 18 to 20 items: a hint took up to 0.4 s, and a plan up to 1.9 s.
- **These also went as they should:** full storage, a reload while the door is closing, double clicks on buttons that open or close a dialog, a drop outside the picture, best scores in helped and unhelped weeks, replaying a week, and F with Caps Lock or Ctrl.

I tried no other browser, and no real phone.
