# Sketch Your Uncertainty

This page is for a shopkeeper who has to order seasonal stock with no sales history. You draw what feels likely, check it against some bets, and get the order that it implies. It runs in your browser, with no server.

To start it, run this in the project's folder, and open http://127.0.0.1:8080. Your first visit has three example products.

    stet run --watch

## Working out an order

Say that you're going to sell candles. Press Enter after each thing that you type.

1. **Sketch.** Click "New product", and name it Candles. Guess how many people will want: enter 10 in Fewest, 40 in Low, 80 in Middle, 140 in High and 200 in Most. You could also drag their dots along the curve. The hump below it shows how likely each quantity is.
2. **Give your costs.** Enter 4 in "Each leftover", and 6 in "Each missed sale". The page says "Order 91". These costs call for a 60% chance of having enough, and your curve gets there at 91.
3. **Bet.** The page offers two tickets that your curve calls even, "80 or fewer" and "81 or more". Say that you'd rather hold "81 or more", and click it. The curve leans until that ticket has 60.6%, and Middle moves to 91. The bet is now "91 or fewer" against "92 or more". If you can't choose, click "Either one. It's a fair bet", and the next bet comes up.
4. **Order.** The page now says **"Order 103"**, at an expected cost of $160.30. If you already have 20 candles, enter 20 in "On hand", and it says "Order 83".

Each product has a tab, and a line on the order sheet, which you can copy for your supplier. "Supplier's terms" takes a product's price, case and minimum order, and the sheet takes a budget for the whole shop.

The **order** is what you buy. Your **stock** is the order plus what's on hand. The **ideal** is the stock with the lowest expected cost, if no terms or budget are in the way.

## What is proved

These rules are proved for every sketch, pair of costs, set of terms, number on hand and budget. The proofs cover the calculations, and not the page.

**The sketch**

- However the points are moved, they stay in order, and the five guesses are all there.
- A point slides to where you put it, unless the others wouldn't fit between 0 and 100,000. It pushes another only if that's in the way, and no further than it must.
- When you add a point, or move an added one up or down, it goes as near to where you asked as its neighbors allow. A percent that you type is taken exactly. None of these moves another point.
- A new point or a typed percent is refused just when another point has that percent, or its new neighbors have no free quantity between them.
- A point whose percent you type keeps its quantity, unless it passes another point. Then it goes between its new neighbors, to the free quantity where the curve was nearest to that percent.

**The curve and the ideal**

- The cumulative curve never falls, and goes exactly through each of your points.
- The chances of all quantities add up to exactly one, and nothing below Fewest or above Most has any.
- From Low to High, the curve is never above or below the straight line between two neighboring points by more than a quarter of their difference in percent. That's 10 points between two guesses.
- Any stock's leftovers, missed sales and cost are the exact averages over all seasons. An order is judged by that cost, for the stock that it brings you to.
- The ideal comes from your own sketch and costs, and is where the curve first reaches the chance that they call for. No whole number has a lower expected cost, and ties go to the smaller.
- The ideal is never more than Most, and never less than Fewest unless a missed sale is free.

**The bets**

- A bet that's offered is within 55 to 45 of even, and no season wins both sides. Each ticket's chance is the sum over the seasons that win it.
- A bet is left out only if no whole numbers make it that even. For "Near or far", only ranges between Low and High count. "Over or under" and "A surprise" are always offered, and exactly even.
- A pick only counts for a bet that your curve offers. It keeps Fewest and Most, removes no point, and never takes its bet past 70 to 30.
- A pick is never refused if there's room, between Fewest and Most, for your points and the ones that would make the bet 60 to 40. Until you turn back by picking the other side, such a pick leaves your ticket ahead by more than 55 to 45.
- Each lean is **checked as it's made**, and it's proved that one which fails the check isn't used. Your ticket has to end up ahead, by more than it was, and the new curve mustn't offer the same bet.

**The orders**

- You can place every order. It's nothing, or whole cases that come to at least the minimum and at most 100,000 items.
- With no budget, or one that covers them, each order has the lowest expected cost of any that you can place, and ties go to the smaller. So it's the ideal less what's on hand, if you can place that.
- If you have the ideal or more on hand, the order is nothing. With no budget, having more on hand never makes an order larger.
- You never pay more than your budget. What's on hand takes nothing from it, and neither does a product with no price. A budget never makes an order larger.
- No other orders that you could place and pay for have a lower total expected cost, unless the search for them was cut short.
- If an order isn't just what you lack of the ideal, its reason has at least one obstacle to name.
- Adding or removing a product changes nothing that you entered for the others, though under a budget their orders may change.

These calculations never crash: changing your points, offering a bet, leaning the curve, finding the ideal or an order with no budget, and working out the figures for a stock of up to 200,000.

## What is only tested

The rules in the next section are only tested, and so are these:

- The page hands the calculations what you meant, and shows their answers rightly. That takes in all the drawing, typing, dragging, saving and undoing.
- "Add a point" chooses the tallest gap that has room.
- The page knows when you've turned back. Which bet it offers when several are even, and where a pick leaves your other points, are tested by examples.
- The search within a budget ends, finishes for an ordinary shop, and breaks ties as a slow model does.
- Nothing else crashes, including that search.

## Other rules and limits

### Numbers and typing

- Quantities, minimums and what's on hand are whole numbers from 0 to 100,000, and a case has 1 to 100,000 items. Costs and prices go up to $100,000.00, and a budget to $10,000,000.00. A price or a budget may be blank.
- A money field takes "$4.50" and "2,100". It takes "9,50" only if your browser's language writes decimals that way. The sign is always $, though any currency works.
- A field that refuses your text goes back to its old value, and says what it takes. A refused percent changes nothing, and you're told why.
- If you go straight from typing to a click or a drag, by mouse or by touch, what you typed is saved or refused first, as if you'd pressed Enter. The click or drag then acts on what you pressed, even if that has moved, and each is its own step to undo. So Undo is offered while you type, and takes back what you typed.
- If that saving moves a point that you've pressed, the drag goes on from its new place. If it moves the curve, a new point goes on that curve, at the percent that you pressed.

### Points and the curve

- A point gives the chance that people want this many or fewer. Low, Middle and High stay at 10%, 50% and 90%, and Fewest and Most are hard limits. No two points share a quantity, except that Fewest may equal the next.
- Press the curve, or click "Add a point", to add a point. The arrow keys move a point, Delete removes an added one, and Escape takes back a drag.
- A point that's dragged or typed sideways past others pushes them along, and a drag stops at the chart's edge. An added point also moves up and down, where a drag or an arrow key stops at its neighbors, but a typed percent may pass them.
- Added points are listed by percent, and Tab stays with a point whose row has changed places.
- A smooth spline joins the points, and is straight where they're all in a line. From Low to High its slope at a point is eased if need be, to keep it near the straight lines. The tails bend freely, and taper.
- The curve's heights are rounded to millionths. The proofs are about that rounded curve, so sums and ties are exact.

### Bets

- "Near or far" is about the range between the curve's quarters. If that isn't even, it's about another range between Low and High.
- Picking a ticket makes its bet about 60 to 40, and may move and add points. Turning back halves the step, up to twice. The page uses the first of these that works:
  1. It slides your points, if that ends no further than 70 to 30. Until you turn back, it also has to reach 56 to 44.
  2. It puts points where they make the bet exactly 60 to 40.
  3. If those don't fit, it keeps a slide that fell short of 56 to 44.
  4. It says that there's no room, and the sketch stays as it was.
- So after you turn back, or with no room for 60 to 40, your ticket's lead may be tiny. "Over or under" and "A surprise" lean whenever there's even one free quantity to move toward, unless that would pass 70 to 30.
- Whenever the curve leans, the reply gives both tickets' new chances, yours first. If the bet can't be made even again, the page says so and leaves it out.
- An accepted bet is asked again if its numbers change. An answer isn't counted if they changed as you gave it, even if it was your own typing that changed them.
- "Near or far" can say "no room" where moving a point yourself would work, since its last resort is to make both tails 30%, or both 20%. With guesses of 1, 1, 4, 7 and 8, "far" is refused, though moving Middle to 3 would give it 60%.

### The order and your stock

- The whole page shows one order for each product. The large number, the sheet's order, the outlay, the budget, the copied line, the terms and the limit of 100,000 items count only the order. So whole cases may bring your stock, and the charts, past 100,000.
- The figures, the twenty seasons and the charts' marks are about your stock, where an old leftover costs the same as a new one. "On hand" is 0 for new products, the examples and old saves.
- Either cost may be zero. If both are, every order ties, and the answer is 0.
- The terms, the budget and what's on hand never change a sketch, a bet or your two costs.
- With something on hand, the order's reason gives the ideal and how many you have, and the extra expected cost if you have more.
- As obstacles, the reason names the cases if what you lack isn't whole cases, the minimum if it rules out that or the best whole cases, and the budget if it cuts this product.

### The charts

- Point at any chart to see what another order would cost, or Tab to it and use the arrow keys. Shift, Page Up and Page Down take larger steps.
- The charts reach far enough to show your stock. They hold still during a drag, so a stock that leaves them is only marked again when you let go. With far more on hand than Most, their shared scale leaves the sketch narrow, so its points are easier to type than to drag.
- From Fewest to Most, a quantity whose chance rounds to nothing reads "under 1 in 1,000,000". Only those outside read 0%.
- The cost chart reads the order that would bring your stock to a quantity, or says that you already have more. Its line is dashed below what's on hand. An order that you "can't place" is one that the terms rule out, whatever the budget. "The lowest" is the ideal's cost, even if you have more than the ideal.

### The order sheet and the budget

- The sheet has a column for cases, or for what's on hand, only if some product has any. With no prices and no budget, it has no outlays, and names nothing as left out.
- Its totals add its lines as they're rounded to cents. What an order costs above the ideal, and what the budget's cut adds, are exact differences that are then rounded, so they may be a few cents off the difference of two totals.
- If several sets of orders within the budget tie, the one with the least outlay wins, and then the one with the smaller order for the product whose tab comes first.
- The search for the best set stops after 750,000 steps, which is about a second. It then gives the best set that it has found, which is still a good one and leaves a product with no price uncut. The sheet says that this may not be the best, but the copied orders don't, since they go to your supplier. Steps are counted and not timed, so the same shop always gets the same orders.
- The sheet follows a drag. While you drag a point or hold a key down, the search stops after 20,000 steps, so that the page keeps up. If that isn't enough the sheet says so, and the orders may change when you let go.
- Twenty products with a Most in the hundreds usually need a few hundredths of a second, and two hundred of them a few tenths. What reaches the limit is very many sets that nearly tie, as with twenty products that differ only by a cent in price. That sometimes happens too if twenty are alike and have a large minimum, or if every missed sale is the same share of an odd price. Twenty with a Most near 100,000 may reach it, and so will a thousand products.

### Saving, Undo and the browser

- All that you enter is saved in the browser, shared between its tabs, and can be undone. A new product is never taken for one that another tab has removed.
- The browser asks before you leave if a field is unfinished or a save has failed. A browser that's killed can lose the last minute of saves.
- Undo goes back up to 100,000 steps, as far as the last reload or the last change in another browser tab. Ctrl+Z inside a field is the browser's own undo, and may reach a field that you typed in earlier. The Undo button is the page's.
- A saved shop that can't be read can't be recovered from the page. The page warns you, and your next change moves the old text to the browser's key "shop.unread".
- The page is written in Stet, whose pages are experimental, and has only been tried in Chromium.

## Where the code is

    stet prove      # proves the claims
    stet test       # runs the tests, many of them in Chromium
    stet release    # writes the site to site/dist

| In site/src | What it holds |
|-|-|
| rules/ | These are the calculations and their claims, with no vars or views. costs.stet finds the ideal, offer.stet one product's order, and plan.stet the whole shop's. |
| rules/budget/ | The search for the best set of orders starts in search.stet. The claims that matter to a user are in rules/plan.stet. |
| drawing/ | The axis, the charts' paths and a drag's arithmetic are plain functions. |
| state/ | saving.stet keeps the shop and its Undo, desk.stet changes its products, and shown.stet works out what the page shows. |
| views/ | These are the panels and charts, which app.stet lays out. presses.stet handles going from typing to a click or a drag. |
| steps.tests, pointing.tests and reading.tests | The page tests share these. app.tests runs the example above. |

The page uses Stet's look, icons, tabs, toasts, tooltips, shortcuts, list keys, undo and data table. It leaves out range_slider, which has two thumbs on one line where a sketch has five or more points on a plane, and dialog, since Undo does the job of "Are you sure?". Stet's number fields can't take a dollar sign or say what they take, so typed numbers are read here. Stet has no part for charts, so those are drawn here.
