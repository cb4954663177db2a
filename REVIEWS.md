# Reviews

## 2027-01-08, of commit 1a1b1bf

Places are centers, in millimeters from the shelf's back left corner.

### Bugs, worst first

**1. A tab that slept, and is holding food, closes the door on a day that the player hasn't seen.**

- **Input.** The tab shows Monday, with milk at (300, 100) facing the back wall, and soup that's due at (100, 270). Lift the milk with Enter. The note says "Closing now costs 2 points." The tab has missed another's save, in which it's Wednesday, the score is 100 and the bags are empty. There, butter with two coats of fur is at (300, 60), milk is at (300, 280), and soup that's due faces the back wall at (100, 270). Click "Close the door".
- **Right answer.** The tab shows Wednesday as it stands, with 100 points, and no night passes. README.md says that such a tab "catches up at its next change, and drops that change", and that's what it does when nothing is held.
- **What it did.** It said "The game has moved on in another tab, so here it is as it stands", and then passed Wednesday night. The butter walked out, the soup was missed, and Thursday was saved with 81 points. Undo can't take back a night.
- **Three other buttons also act on the newer game,** from the same start. Hint moved Wednesday's soup to (60, 280). A click on "Face the door" turned that soup. With Monday helped in both games, "Show me how" showed a plan for Wednesday and marked it as helped. The door, Hint and "Show me how" also did this when pressed by keyboard during a drag.
- **It's likely to be rare.** I made the missed save by writing to storage unheard, as game.tests does with `is_heard: false`. When I really froze a tab in Chromium, or left it and came back with Back, it caught up by itself.

**2. On a desktop, the page scrolls into blank space, and jumps when a plan is asked for.** This one is only cosmetic.

- **Input.** Open a first game in a 1920 × 950 window. Scroll down 300 px, press "Show me how", and confirm.
- **Right answer.** The game fits that window, so there's nothing to scroll, and the page keeps still when a plan comes, as a test in ghost.tests says it should.
- **What it did.** The page had 406 px of nothing below the game, enough to scroll most of the shelf out of view. On asking for the plan, it jumped back to the top. Even unscrolled, the shelf moves 7 px sideways as the scrollbar goes. The blank is 105 px at 1280 × 800, and 315 px at 1366 × 650.

### For the owner to decide

- **"Face the door" can say "Nothing turned." beside a box that's "turned away".** On the first Monday, press F, drag the dumplings to the right wall at (552, 85), and press F again. They have no room to turn on their center, so they stay sideways, though the turn keys shuffle them aside and turn them. README.md gives this rule, but the ticket has no such exception, and the notice doesn't say why.
- **The warning about the bags leaves out a missed dinner.** With tonight's soup in a bag, it says that food left there "costs 10 points each", and the night charges 15.
- **A save that can't be read gives the first Monday, with no word of why.** I tried one that was cut short. README.md says that a fresh week starts.
- **On a phone that's scrolled to the end, the shelf can shift under a finger.** At 390 × 844 on the first Monday, dragging the pickles into sight scrolled the page by 26 px, and they jumped about 45 mm.

### What I tried

I read the code, and drove the built page in Chromium with mouse, key and touch events.

- **Random play:** 29 weeks, with 203 nights and about 2,700 drags, carries, turns, hints, plans, presses of F and Undos, and some reloads. Each night's forecast agreed with a separate model that uses true circles and boxes, allowing 1.3 mm either way. No food overlapped, only hidden food aged, the score fell by the forecast, each plan cost what it said, Undo took back one step, and F turned only hidden food. Nothing panicked.
- **Crowded shelves,** of 18 to 20 items: a hint took up to 0.4 s, and a plan up to 1.9 s.
- **These also went as they should:** full storage, a reload while the door is closing, double clicks on buttons that open or close a dialog, a drop outside the picture, best scores in helped and unhelped weeks, replaying a week, and F with Caps Lock or Ctrl.

I tried no other browser, and no real phone.

## 2027-01-08, a second review, of commit be168b0

The code hasn't changed since the review above, so its findings stand. I looked where it didn't.

### Bug

**On a connection that stalls, "Show me how" says "I found nothing better." though no search has run.**

- **Input.** It's Monday, with milk at (300, 100) facing the back wall, and soup that's due at (100, 270). Closing costs 2. Serve the built site so that the request for `assets/worker-jobs-….js` is answered after 6 s. The page fetches that script at its first search. Press "Show me how", and confirm.
- **Right answer.** A plan that costs 0, or else the page's own notice, "The search couldn't be loaded. Check your connection, and try again." Turning the milk makes the night free, and README.md says that the same shelf gets the same plan, except on a device that's too slow.
- **What it did.** After five seconds it said "I found nothing better.", just as it does for a shelf that can't be bettered. With the request held for 60 s, three presses in a row each said so. It said the same on the first Monday, which costs 29 and has a free plan. A player who believes it closes the door and loses those points.
- **It takes a stall of about five seconds, before the script is cached.** With a delay of 3 s the plan came, and with a 404 the right notice did. Once the script had arrived, the next press gave the plan. The day isn't marked as helped.

### For the owner to decide

- **Shift and an arrow can send dinner 320 mm, into a bag.** Choose soup that's due at (100, 280), on the shelf's front edge, and press Shift+Down. It lands at (100, 600), and a free night now costs 15. Holding Down to bring a dinner forward does the same. The hop looks deliberate, and Undo takes it back, but README.md says that the arrows slide food, "a millimeter at a time with Shift".
- **Ctrl+Z with food in hand takes back two moves, and there's no Redo.** On the bug's shelf, drag the soup to (500, 270), lift the milk with Enter, carry it 40 mm, and press Ctrl+Z. Both go back. A click on Undo takes back only the milk.
- **A plan that isn't free can often be beaten by asking again, and the page doesn't say so.** In 60 "Full house" weeks, 20 nights still cost something after a search. A second search from the planned shelf bettered 8 of them, and made 6 free. With seed 5043 played by plans, Saturday's plan costs 2, and after "Do it for me" the next costs 0. README.md allows this.

### What I tried

I read the code, and drove the built page in Chromium. The 60 weeks above were played by a test that I didn't commit, and half of them were packed carelessly until Thursday.

- **The sums that are only tested:** 12 dealt weeks, of all three households, by touch at three phone sizes. The calendar's nights to come, each report against its forecast, the week's totals and the best score all agreed, and each replay had the same dinners. Nothing panicked.
- **These also went as they should:** storage that the browser blocks, a tab that's frozen just after asking for a plan, 15 searches that were interrupted in a row, keys behind three of the dialogs, keys after the focused button is disabled, a dialog that's opened while the door is closing, Enter held on "Close the door", and a double tap on Sunday's report. The page was usable at 320 × 568, on a phone that's held sideways, and in forced colors.
- **With the processor slowed six times,** on 18 items, a step of a drag took up to 0.15 s, a turn 0.45 s and a hint 1.3 s.
- **A tap just after a fast flick was sometimes lost.** A plain page loses it too, so that's Chromium's doing.

I too tried no other browser, no real phone and no screen reader.
