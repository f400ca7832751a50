# Reviews

## 2027-01-08, of 5a21f27

I found three bugs, and no wrong order or total. Each was seen in the site that `stet build` makes, in Chromium, with a fresh browser profile.

### Bugs, worst first

**1. After typing in a field, a click on "Copy the orders" can do nothing, so the clipboard keeps the old orders.**

- Input: in a window whose page is 1920 by 1080, click "Copy the orders" on a first visit. Type 30 in Wreaths' "On hand", and don't press Enter. Scroll to the bottom, click "Copy the orders" once with the mouse, and paste.
- Right: "Wreaths: 120", as the sheet now shows and as case 1 of TICKET.md gives. That's what she gets if she presses Enter first.
- Did: the sheet changed to 120, the button moved down 50 pixels, and nothing was copied. The paste is still "Wreaths: 150", so she could send her supplier 30 too many. The only sign is that no toast comes.
- It's the same at 1920 by 950 and 1280 by 1400. It worked at 1536 by 730, and by touch on a phone's screen.
- Other clicks are lost too, at 1280 by 900. Rename Wreaths to "Hand-made door wreaths", without Enter, and click the Sleds tab: the wreaths stay open. Click "New product", type "Hand-dipped beeswax candles", and click "New product" again: none is added. README.md admits a lost press only for an added point's Remove button.

**2. After typing in a field, the first drag with the mouse is ignored.**

- Input: at 1280 by 900, click "New product", type "Candles" in the name, which has the focus, and drag the Middle dot 60 pixels to the right.
- Right: the name is saved, and Middle follows the pointer from 50 to 61. SPEC.md has her drag her guesses, and this is the usual way to begin a product.
- Did: the name was saved, but the dot didn't move, and nothing said why. The same drag worked the second time.
- It's the same after typing in "Most", "Each leftover" or "On hand", and a press on the curve then adds no point either. It works after Enter, and by touch.

**3. A pick can leave its bet at about 50 to 50.**

- Input: give Wreaths the guesses 0, 0, 150, 300 and 500. In "Over or under", pick "151 or more".
- Right: about 60 to 40, since README.md says "Picking a ticket makes its bet about 60 to 40". There's plenty of room, and picking the other ticket gives exactly that.
- Did: Middle moved from 150 to 210, but the reply was "The chance of “151 or more” is now 50.4%, against 49.6%". By the page's own measure of 55 to 45, her curve still calls even the bet that she has just turned down.
- Low needn't equal Fewest: 137, 139, 488, 649 and 1,537 give 50.9%. Of 2,460 first picks in this bet, on sketches made from twelve round numbers from 0 to 500, 210 ended under 55%. The other bets do it too, apart from "A busy season". With 0, 0, 2, 300 and 500, "far" ends at 50.5%.

### For the owner to decide

README.md gives the first three as limits, and you may have settled them already.

- **A killed browser loses recent work without a word.** I changed "On hand" from 30 to 40, and killed Chromium two seconds later. It came back with 30.
- **A search that's cut short is flagged on the sheet, but not in the copied orders.** I saw that with twenty products a cent apart in price, and a budget of $150,000.
- **With 100,000 wreaths on hand, the whole sketch is two pixels wide.** A slip of three pixels on Middle turned 120, 200 and 300 into 583, 584 and 585.
- **Ctrl+Z in a field undoes only its text.** Type 250 in Wreaths' Middle, and press Enter, Ctrl+Z and Tab. Middle is back at 120, but High stays at the 251 that it was pushed to, and the order is 162 where it was 150. Two presses of the Undo button do put it all back.

### What I tried, and found right

- The orders, outlay and total cost of 300 random shops on the page, against a separate model that tries every order. They had up to six products, with cases, minimums, stock on hand, ties, free costs and most with a budget.
- The largest costs, prices, cases and stocks, and shops of 20, 200 and 1,000 products, and of 100 whose mosts are near 100,000. No edit took more than two seconds.
- Thirty odd spellings of a number, decimal commas in German, and names that are blank, repeated, or have markup, emoji or Hebrew.
- Two browser tabs, a product removed in one while it's edited in the other, a saved shop cut short, full storage, removing and undoing, held keys, and a phone's screen by touch.

## 2027-01-08, a second look, of 3a79821

I found two more bugs, each seen in the site that `stet build` makes, in Chromium, with nothing saved. The code hasn't changed since the review above, so its three are still open.

### Bugs, worst first

**4. When High is next to Most, or Low to Fewest, the curve takes a shape that she never gave it, and the order is far off.**

- Input: on a first visit, type 300 in Wreaths' High, and press Enter. The guesses are now 20, 70, 120, 300 and 301. Dragging High up against Most does the same.
- Right: an order well between Middle and High. Her costs call for 70%, which is halfway from Middle's 50% to High's 90%, so a straight line gives 210. With Most at 400, the page gives 165.
- Did: "Order 296", with no warning. The curve gives 121 to 200, just above her middle guess, a chance of 1.1% in all, and 291 to 300 a chance of 28%. So lowering Most from 400 to 301, which says that people will want fewer, adds 131 wreaths and $1,572 to the order.
- The bets hardly mend it. Three picks of the lower ticket in "A busy season" bring the order to 283.
- At the other end, give Wreaths 0, 0, 150, 300 and 500, with a leftover at $10 and a missed sale at $5. The order is 7, where a straight line gives 88, and a Low of 20 gives 89. The curve has 34.8% for 7 or fewer, where she gave only 10% for none. This is the sketch of bug 3.
- The order is the best one for the curve that's drawn, so no claim is broken, and README.md promises only a smooth spline. I count it as a bug because SPEC.md wants the order that her guesses imply, and one ordinary edit gets there.

**5. A number that's typed for an added point is thrown away if she next presses the curve below that point.**

- Input: on a first visit, at 1280 by 900, click Wreaths' curve at 70%, which adds "70% chance of 149 or fewer". Type 180 over the 149, and don't press Enter. Click the curve at 30%, to add another point.
- Right: the first point is at 180, and the order is 180. That's what she gets if she presses Enter first. Leaving a field saves it everywhere else.
- Did: the new point was added, the first went back to 149, and the order is 149. Nothing says so, and Undo doesn't bring the 180 back. Bug 2 loses the press and keeps the typing, and this is the other way round.
- A typed percent is lost too, and so is either by touch. On a phone's screen, even scrolling does it, if her finger starts on that part of the curve. Type 40 over the 28 of Sleds' first added point, and swipe up from the curve at 22%. No point is added, the field is 28 again, and the order is 39 where it should be 43.

### For the owner to decide

- **Ctrl+Z in one field can take back another.** Enter 30 in Wreaths' "On hand", and then 12 in "Each leftover", each with Enter. Ctrl+Z does nothing. A second one keeps the 12, moves to "On hand" and makes it 0, which is saved at her next click. The order goes from 109 to 139. It's the browser's own undo, and the Undo button does put the 30 back.

### What I tried, and found right

- Picks on 792 sketches of round numbers. "Over or under" never moved the curve's 33%, 67% or 70% the wrong way. Turning back overshot by more than 52 to 48 only in "A surprise", nine times. Adding a point on those curves moved their 33% and 67% by under 7%, or by two items at most.
- The budget's search on 1,500 shops made of the smallest and largest values, with no crash and none cut short. These and the picks were run by `stet eval`. On the page, one of 260 shops of two to eight products was cut short, of a kind that README.md names, and it said so.
- Typing the five guesses quickly with Tab, on a slowed processor and during a long search. Undo and Remove with a field unfinished, Enter held on a ticket or a Remove button, and a right click during a drag.
- Going Back to the page after another tab's change, storage that's blocked, sorting by a column that then goes away, and the sheet's last page when its only product is removed.
