# Sketch Your Uncertainty

A page for a shopkeeper who has to order seasonal stock with no sales history. You draw what feels likely, check it against some bets, and get the order that it implies. It's written in Stet, whose pages are experimental, and has only been tried in Chromium.

1. **Sketch.** Drag the low, middle and high guesses along the cumulative curve, or type them, and watch the hump follow. Press the curve to add a point. The arrow keys move a point, Delete removes an added one, and Escape takes back a drag.
2. **Bet.** The page offers pairs of tickets that your curve calls even. If you'd rather hold one, pick it, and the curve leans that way. If you can't choose, accept the bet.
3. **Order.** Enter what a leftover and a missed sale cost you. Point at any chart to see what another order would cost.

Each product has a tab and a line on the order sheet, and the first visit has three examples. There's no server, so your work is saved in the browser. Undo goes back as far as the last reload, or the last change in another browser tab.

    stet run --watch    # serves it at http://127.0.0.1:8080
    stet prove          # proves the claims
    stet test           # runs the tests, many of them in Chromium
    stet release        # writes the site to site/dist

## The rules that it keeps

These are **proved**, for every sketch and every pair of costs:

- The cumulative curve never falls, and goes exactly through each of your points.
- The chances of all quantities add up to exactly one.
- No whole number has a lower expected cost under the curve than the recommended order, and every smaller one has a higher cost. So ties go to the smaller order.
- The order is never more than the most that you said people could want.
- However the points are moved, they stay in order and the five guesses are all there. Sliding a point moves another only if it's in the way.

These are **checked each time**, and it's proved that nothing gets past the check:

- A bet is offered only if its sides are within 55 to 45 of even. It's also proved that no season wins both.
- A correction is made only if the side that you picked ends up ahead, by more than it was, and your fewest and most stay where they were. Otherwise the page says that there's no room.

These are **only tested**: how a ticket's chance is added up; that bets and corrections are found at all; the curve's shape between your points; the leftovers, missed sales and costs that are shown; that nothing panics; and all of the drawing, dragging, saving and undoing.

## What the brief left open

- A point says "this chance that people want this many or fewer". Low, middle and high stay at 10%, 50% and 90%, and fewest and most are hard limits. An added point can also move up and down, between its neighbors.
- A point that's dragged or typed past others pushes them along. No two share a quantity, except that the fewest may equal the next.
- A smooth spline joins the points, and its heights are rounded to millionths. The rules above are about that rounded curve, so sums and ties are exact.
- Picking a ticket makes its bet about 60 to 40, and may add points. Turning back halves the step, up to twice. An accepted bet is asked again if its numbers change.
- Quantities go up to 100,000, and costs up to $100,000.00. The sign is always $, though any currency works. Either cost may be zero, and if both are, every order ties and the answer is 0.

## The code

| In site/src | |
|-|-|
| rules/ | The sketch, the curve, the order and the bets, with their claims. There are no vars or views here. |
| drawing/ | The axis, the charts' paths and a drag's arithmetic, as plain functions |
| state/ | What's saved, what's being dragged, and which bet is up |
| views/ | The panels and charts, with their styles and page tests |

It uses Stet's look, icons, tabs, toasts, tooltips, shortcuts, undo and data table. It leaves out range_slider, which has two thumbs on one line where a sketch has five or more points on a plane, and dialog, since Undo does the job of "Are you sure?". Stet has no part for charts, so those are drawn here.
