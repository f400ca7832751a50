# Sketch Your Uncertainty

A page for a shopkeeper who has to order seasonal stock with no sales history. You draw what feels likely, check it against some bets, and get the order that it implies. It's written in Stet, whose pages are experimental, and has only been tried in Chromium.

1. **Sketch.** Drag the low, middle and high guesses along the cumulative curve, or type them, and watch the hump follow. Press the curve to add a point. The arrow keys move a point, Delete removes an added one, and Escape takes back a drag.
2. **Bet.** The page offers pairs of tickets that your curve calls even. If you'd rather hold one, pick it, and the curve leans that way. If you can't choose, accept the bet.
3. **Order.** Enter what a leftover and a missed sale cost you, and any that you have on hand. Point at any chart to see what another order would cost, or Tab to it and use the arrow keys. Shift, Page Up and Page Down take larger steps.
4. **Fit it to your supplier and your purse,** if you need to. "Supplier's terms" has each product's price, case and minimum order, and the order sheet has a budget for the whole shop.

Each product has a tab and a line on the order sheet, and the first visit has three examples. There's no server, so your work is saved in the browser, which asks before you leave if a field is unfinished or a save has failed. Undo goes back up to 100,000 steps, as far as the last reload or the last change in another browser tab.

    stet run --watch    # serves it at http://127.0.0.1:8080
    stet prove          # proves the claims
    stet test           # runs the tests, many of them in Chromium
    stet release        # writes the site to site/dist

## The rules that it keeps

These are **proved**, for every sketch, pair of costs, set of terms, number on hand and budget. The proofs cover the calculations. That the page hands them what you meant, and shows their answers rightly, is only tested. REVIEWS.md has past reviews, whose bugs are mended.

The sketch:

- However the points are moved, they stay in order and the five guesses are all there.
- A point slides to where you put it, unless the others wouldn't fit between 0 and 100,000. It moves another only if that's in the way, and no further than it must.
- When you add a point, or move an added one up or down, it goes as near to where you asked as its neighbors allow, and moves no other.
- A new point is refused only if its percent is taken, or there's no free quantity between its neighbors.
- A percent that you type is taken exactly, and moves no other point. It's refused just when another point has it, or its new neighbors have no free quantity between them.
- When you type a point's percent, it keeps its quantity unless it passes another point. If it does, it goes between its new neighbors, to the free quantity where the curve was nearest to that percent.

The curve, and the ideal, which is the best number to have for the season if no terms or budget are in the way:

- The cumulative curve never falls, and goes exactly through each of your points.
- From your low guess to your high, the curve is never above or below the straight line between two neighboring points by more than a quarter of their difference in percent. That's 10 points between two guesses.
- The chances of all quantities add up to exactly one, and nothing below your fewest or above your most has any.
- The ideal comes from your own sketch and costs. No whole number has a lower expected cost, and every smaller one has a higher cost. So ties go to the smaller order.
- The ideal is never more than your most, and never less than your fewest unless a missed sale is free. It's where the curve first reaches the chance that your costs call for.
- Any stock's leftovers, missed sales and cost are the exact averages over all seasons, and that cost is the one by which the order is chosen.

The orders:

- You can place every order. It's nothing, or whole cases that come to at least the minimum and at most 100,000 items. It's never less than nothing.
- An order's expected cost is that of what's on hand plus the order. With nothing on hand, it's that of the order alone.
- If you have the ideal or more on hand, the order is nothing.
- What you pay for all the orders is never more than your budget. What's on hand takes nothing from it, and neither does a product with no price.
- No other orders that you could place and pay for have a lower total expected cost, unless the search for them was cut short (see Limits). It's only tested that the search finishes for an ordinary shop, and that the sheet warns you when it doesn't.
- With no budget, or one that covers them, each order has the lowest expected cost of any that you can place, and ties go to the smaller. So it's the ideal less what's on hand, if you can place that.
- With no budget, having more on hand never makes an order larger.
- A budget never makes an order larger than it would be without one.

The bets:

- A bet that's offered is within 55 to 45 of even, and no season wins both sides. Each ticket's chance is the sum over the seasons that win it.
- A bet is left out only if no whole numbers make it that even. For "Near or far", only ranges between your low and high guesses count. "Over or under" and "A surprise" are always offered, and exactly even.
- A pick only counts for a bet that your curve offers. It keeps your fewest and your most. It may move your other points, but removes none.
- A pick is never refused if there's room, between your fewest and your most, for your points and the ones that would make the bet 60 to 40.
- Until you turn back, a pick with that room leaves your ticket ahead by more than 55 to 45. Knowing whether you've turned back is only tested.
- No pick, on any curve, takes its bet past 70 to 30.

The rest:

- Adding or removing a product changes nothing that you entered for the others. Under a budget, their orders may change.
- These calculations never crash: changing your points, finding the ideal, finding the best order with no budget, working out the figures for a stock of up to 200,000, and offering a bet or leaning the curve for a pick.

This is **checked each time** that the curve leans, and it's proved that a lean which fails the check isn't used: the ticket that you picked ends up ahead, by more than it was, and the new curve doesn't offer the same bet. After you turn back, or with no room for 60 to 40, the lead may be tiny.

These are **only tested**:

- That the curve is smooth, that its tails taper, and that points in a straight line are joined by one.
- Which gap "Add a point" chooses, and which bet is offered when several are even.
- That a pick on an ordinary curve makes its bet about 60 to 40.
- Where a pick leaves your other points, and when the page halves its step.
- That "Over or under" and "A surprise" lean whenever there's even one free quantity to move toward, unless that lean would pass 70 to 30.
- That a refused percent leaves the sketch alone and gets its reason, and that Tab stays with a point whose row has changed places.
- That going straight from typing to a click or a drag loses neither.
- That an answer goes to the bet that you saw, and that a new product isn't taken for a removed one.
- How ties are broken when the budget cuts, which is compared with a slow model.
- That a search that's cut short still gives good orders, and leaves a product with no price uncut.
- Which of the cases, the minimum and the budget the reason names. It's proved to name at least one.
- That the sheet's orders, outlays and copied lines leave out what's on hand, and that the figures, seasons and charts take it in.
- That with nothing on hand, the page's words and the way it breaks a budget's ties are as they were before.
- The sheet's totals, which orders the cost chart marks, and how typed numbers are read.
- That nothing else crashes, including the search for the best orders within a budget, and that this search ends.
- All of the drawing, saving, undoing and dragging, which also stops at the chart's edge.

## What the brief left open

- A point says "this chance that people want this many or fewer". Low, middle and high stay at 10%, 50% and 90%, and fewest and most are hard limits. An added point can also move up and down. A drag or an arrow key stops at its neighbors, but a typed percent may pass them.
- Added points are listed by percent.
- If you go straight from typing to a click or a drag, by mouse or by touch, what you typed is saved or refused first, as if you'd pressed Enter. The click or drag then acts on what you pressed, even if that has moved, and each is its own step to undo. So Undo is offered while you type, and takes back what you typed.
- If the saving moves a point that you've pressed, the drag goes on from its new place. If it moves the curve, the new point goes on that curve, at the percent that you pressed.
- A point that's dragged sideways past others, or whose quantity is typed past theirs, pushes them along. No two share a quantity, except that the fewest may equal the next.
- A smooth spline joins the points. From Low to High its slope at a point is eased if need be, to keep it near the straight lines, but the tails bend freely. Its heights are rounded to millionths. The rules above are about that rounded curve, so sums and ties are exact. From your fewest to your most, a quantity whose chance rounds to nothing reads "under 1 in 1,000,000". Only those outside read 0%.
- "Near or far" is about the range between the curve's quarters. If that isn't even, it's about another range between your low and high guesses.
- Picking a ticket makes its bet about 60 to 40, and may add points. Turning back halves the step, up to twice. If the curve is too cramped to lean, would lean past 70 to 30, or wouldn't reach 56 to 44 before you've turned back, points are put where they make the bet exactly 60 to 40. If those don't fit, a small lean is kept if there is one. If not, the page says that there's no room, and the sketch stays as it was. If the bet can't be made even again, the page says so and leaves it out.
- Whenever the curve leans, the reply gives both tickets' new chances, yours first.
- An accepted bet is asked again if its numbers change. An answer isn't counted if they changed as you gave it, even if it was your own typing that changed them.
- Quantities go up to 100,000, and costs up to $100,000.00. The sign is always $, though any currency works. Either cost may be zero, and if both are, every order ties and the answer is 0.

## Terms and the budget

- A price is blank or up to $100,000.00, a case has 1 to 100,000 items, and a minimum is 0 to 100,000. A budget is blank or up to $10,000,000.00. They're saved, undone and shared between browser tabs, and never change a sketch, a bet or your two costs.
- If several sets of orders within the budget tie, the one with the least outlay wins, and then the one with the smaller order for the product whose tab comes first.
- The whole page shows one order for each product, and the sheet follows a drag too. The charts reach far enough to show the stock that it brings you to. They hold still during a drag, so a stock that leaves them is only marked again when you let go.
- Where the order isn't just what you lack of the ideal, the reason names the cases if that isn't whole cases, the minimum if it rules out that or the best whole cases, and the budget if that cuts this product.
- On the cost chart, an order that you "can't place" is one that the terms rule out, whatever the budget. "The lowest" is the ideal's cost.
- The sheet's totals add its lines as they're rounded to cents. What an order costs above the ideal, and what the budget's cut adds, are exact differences that are then rounded, so they may be a few cents off the difference of two totals.
- The sheet has no column of cases until some product comes in cases. With no prices and no budget, it has no outlays, and names nothing as left out.
- A money field takes "$4.50" and "2,100". It takes "9,50" only if your browser's language writes decimals that way. A number field that refuses your text goes back to its old value, and says what it takes.

## What's on hand

- "On hand" is a whole number from 0 to 100,000, and is 0 for new products, the examples and old saves. It's saved, undone and shared between browser tabs, and never changes a sketch or a bet.
- Your stock is what's on hand plus the order, and the ideal is the ideal stock. The figures, the twenty seasons and the charts' marks are about your stock, where an old leftover costs the same as a new one. The large number, the sheet's order, the outlay, the budget and the copied line count only the order.
- Cases, the minimum and the limit of 100,000 items are about the order alone. So whole cases may bring your stock past 100,000, and the charts then reach that far.
- With something on hand, the reason gives the ideal and how many you have. If that's more than the ideal, it gives the extra expected cost too.
- The cost chart reads the order that would bring your stock to a quantity, or says that you already have more. Its line is dashed below what's on hand. "The lowest" is still the ideal's cost, even if you have more than the ideal.
- The sheet has an "On hand" column only if some product has any.

## Limits

- The search for the best set within a budget stops after 750,000 steps, which is about a second. It then gives the best set that it has found, and the sheet says that this may not be the best. Steps are counted and not timed, so the same shop always gets the same orders.
  - Twenty products with mosts in the hundreds usually need a few hundredths of a second, and two hundred of them a few tenths.
  - What reaches the limit is very many sets that nearly tie, as with twenty products that differ only by a cent in price. That sometimes happens too if twenty are alike and have a large minimum, or if every missed sale is the same share of an odd price. Twenty mosts near 100,000 may reach it, and so will a thousand products.
- While you drag a point or hold a key down, the search stops after 20,000 steps, so that the page keeps up. If that isn't enough the sheet says so, and the orders may change when you let go.
- The copied orders carry no warning that a search was cut short, since they go to your supplier.
- "Near or far" can say "no room" where moving a point yourself would work, since its last resort is to make both tails 30%, or both 20%. With guesses of 1, 1, 4, 7 and 8, "far" is refused, though moving the middle to 3 would give it 60%.
- With far more on hand than your most, the shared scale leaves the sketch narrow, so its points are easier to type than to drag.
- Ctrl+Z inside a field is the browser's own undo, and may reach a field that you typed in earlier. The Undo button is the page's.
- A browser that's killed can lose the last minute of saves.
- A saved shop that can't be read can't be recovered from the page. The page warns you, and your next change moves the old text to the browser's key "shop.unread".

## The code

| In site/src | |
|-|-|
| rules/ | The sketch, typed percents, the curve, the order, the terms, what's on hand, the shop's plan and the bets, with their claims. There are no vars or views here. |
| rules/budget/ | The search for the best set of orders, which starts in search.stet. The claims that matter to a user are in rules/plan.stet. |
| drawing/ | The axis, the charts' paths and a drag's arithmetic, as plain functions |
| state/ | What's saved, what's being dragged, and which bet is up |
| views/ | The panels and charts, with their styles and page tests |

It uses Stet's look, icons, tabs, toasts, tooltips, shortcuts, list keys, undo and data table. It leaves out range_slider, which has two thumbs on one line where a sketch has five or more points on a plane, and dialog, since Undo does the job of "Are you sure?". Its number fields can't take a dollar sign or say what they take, so typed numbers are read here. Stet has no part for charts, so those are drawn here.
