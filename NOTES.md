# Notes

## Open questions
1. **Should a pick that allows for the lines above it be watched as closely as the screen's?** The stop goes by the pick that the screen's list shows, which is worked out from the whole shelf. If a delivery changes only what the printout says for a line, there's no stop. Nor is there if it changes only what a question said, and the storekeeper backs out and fills the lines one by one. The line then shows, and saves, what the screen's list said all along.
2. **Should a change of stock that's undone before the tab has had it cause a stop?** It doesn't, as with a count of none that's put right while the storekeeper is on History. The pick is then still the one that was fetched, and telling would take a saved record of each change of stock.

## Rules that always hold

### Who may see and do what
| Who | May |
|-|-|
| A visitor | Join, sign in and reset a password. |
| Someone in no department | See their own account, and nothing else. |
| Crew in a department | See the supplies and their own department's orders. Place, change, confirm and cancel that department's orders. |
| A storekeeper | See every department's orders, and fill them or turn them down. List supplies, set their starting amounts, count the stock, name departments, put people in them, and invite or disable crew. |
| An admin | All that a storekeeper may, and give out roles. |

### Orders
- An order is held when it's over four times the median of its department's last five filled orders for that supply. A starting amount stands in for each of the five that's missing, and without one there's no limit until there are five. Exactly four times isn't over. Amounts are compared in pieces.
- An order is judged when it's placed, when its quantity is changed, and again for as long as it waits. One that was over the limit when its quantity was set stays held even if the limit then rises or goes. One that was under it is held just while later fills or a starting amount put it over.
- Open orders don't add up toward a hold. With a limit of 40 pieces, ten orders of 40 all go to the storekeeper, and the order form only lists those that are already open.
- Under "New order", typing a supply's whole name and pressing Enter opens that supply, unless it's retired.
- A held order is never filled until a colleague has confirmed it.
- A colleague is someone else in the same department. The storekeeper can't confirm an order from outside it, but may put anyone there, including themselves. So a department of one needs a second person before a held order can move.
- Neither the person who placed an order nor the one who set its present quantity can confirm it.
- Only a held order can be confirmed. Editing the quantity clears a confirmation, and nothing else clears or replaces one.
- Each change to an order adds a line to its trail, with who did what and when. No line is ever changed or removed.
- Nobody orders, changes or confirms in someone else's name, or for a department that they aren't in.
- An order that's filled, canceled or turned down never changes again, and no order is ever deleted.
- A department's 501st open order is refused, and so is an order's 51st edit. That order can still be confirmed, filled, canceled or turned down.
- Of a department's orders, only filled ones count toward what it usually takes, and each counts once. One that was filled short counts at the amount that was ordered, so that a shortage doesn't drag the usual amount down.
- A suggested unit keeps the number that was typed, and never leads to an order that would be held.
- With fewer than three fills, nobody is offered more than they typed, whether in another unit or as the usual amount, unless their department has its own starting amount.

### Starting amounts
- A supply may have one for the whole ship, and one for any department. A department's own applies if it has one, and otherwise the ship's.
- With five fills, or with no starting amount that applies, the limit and the offers go by the fills alone.
- Only a storekeeper or an admin sets, changes or clears one, and doing so changes no order, fill or stock.
- An order that's over the limit, or was when its quantity was set, is never filled unconfirmed, whatever is done to starting amounts.
- A starting amount isn't a fill, and never appears as one in the history or the chart.
- After a correction of pack sizes, each counts as its number and unit in the corrected sizes, unless it was set before the latest new packs, when it keeps its pieces. New packs never change its pieces. It's never shown as a number of packs that now means another amount.
- Crew learn nothing of another department's starting amounts.

### The store
- Only a storekeeper changes supplies, stock, departments or who is in them.
- Nobody is sent more than they ordered, and what's sent is exactly what leaves the stock. Nothing else that's done to an order changes any stock.
- Correcting pack sizes that were listed wrong never changes the counts of cartons, boxes and loose pieces. Every department's fills then count as the number and unit that were ordered, in the corrected sizes, but those from before the latest new packs keep their pieces.
- A change of sizes from before the app asked which kind it was isn't taken for new packs, so the next correction reaches the fills from before it too.
- New packs never change the pieces in stock, or a usual amount. If the box is the same size, the old cartons are counted as boxes, and otherwise everything is counted as loose pieces. They're refused if that's over 100,000,000 of either.
- No supply or department is ever removed.
- An order is picked in as many whole cartons as fit and are there, then as many whole boxes, counting those still in cartons, and the rest in loose pieces.
- Only then is it decided what to open: one box if too few pieces are loose, and one carton if too few boxes are out of theirs. So with 1 carton and 150 loose pieces, 100 to a box, an order of 100 pieces opens the carton and gets a sealed box.
- Marking a printed pick list filled from top to bottom, with nothing else changed, saves exactly what the paper says.
- "Mark all filled" fills only orders that its question showed, each once, with just the packs that it showed.
- It never sends an order short, or changes another department's orders.
- If someone else changes a pick that the storekeeper's tab has shown, it's never filled without a stop or a caution first.
- The storekeeper's own fills in that tab never cause a stop on another line, or clear one.

## Other rules that a user would notice
- An order is for one supply. No unit is chosen beforehand, so everyone has to pick one.
- Smaller suggestions begin with a department's first filled order, or with any starting amount. Larger ones begin with its third, or at once with a starting amount of its own. With two or four fills and no starting amount, the usual amount is the lower of the middle two.
- A unit is suggested when the amount is over four times the usual or under a quarter of it, and the same number in another unit is within those bounds. If two are, it's the nearer by ratio, so half the usual is as far as double, and in a tie it's the smaller unit. Small orders are never held.
- Where there's no limit yet, the pick list points out an order that's over four times the usual, whatever else it says about the stock.
- A starting amount is a number and a unit, with an order's limits. Its form always starts blank, even to change one. A retired supply can have one, for the sake of its open orders.
- Before a starting amount is saved or cleared, the storekeeper is shown how many open orders that would hold and release, and any new amount in pieces. They're stopped once if any of that, or the amount that it replaces, has changed meanwhile.
- A supply's screen shows each starting amount with who set it and when, in just pieces if the packs have changed since. It lists the usual amount and the limit of every department that has a fill, or to which an amount applies.
- The storekeeper has a list of the supplies that aren't retired and have no amount for the ship, and can set them there one after another. Each save opens the next one below it, in the list's present order and search.
- Until the fifth fill, the order form, its chart and the reason for a hold give the starting amount that applies, and nothing says that holds haven't begun or that the limit comes from five filled orders. An order that stays held after the amount has changed is given the present one, if there is one.
- A supply matches a search under "New order" if each typed word is somewhere in its name. First comes one whose whole name was typed, whatever its capitals and however many spaces part its words. So "glove s" isn't the name "Gloves". The rest go by how many of the typed words are whole words of the name, and ties are in the tiles' order. Accents count for the order, but not for what matches.
- The tiles for choosing a supply show the usual amount even before a first fill. Those that the department has had still come first.
- "Last five" goes by when orders were filled, and not by when they were placed.
- Anyone in a department may change or cancel its open orders, since whoever placed one may have left the ship.
- If an order's placer and its editor are the only two in the department, it's told that the placer can set the quantity anew, or cancel it and order again, after which the editor can confirm. Once the edits are used up, it's told only the second. Someone who is alone in a department is told neither, since they'd still have nobody to confirm.
- Changing 10 boxes to 1 carton is an edit, even if the pieces are the same. Saving the same number and unit isn't.
- A confirmation stands if the person who gave it later moves or leaves. An order stays with its department when the person who placed it moves.
- An invitation that hasn't been accepted can be sent again by whoever may withdraw it, unless the account is disabled. That replaces the link, and changes nothing else. The invitation form refuses an address that's already invited.
- Disabling someone takes them out of their department. Someone who hasn't accepted their invitation isn't named as able to confirm.
- Locations are sorted with runs of digits as numbers, and without regard to capitals, so Rack 2 comes before rack 9 and Rack 10.
- On paper, each line of the pick list is worked out from what the lines above it leave. If their fills will put an order on hold, its line says not to pick it, in place of its cautions. On the screen, each is worked out from the whole shelf, so orders can be filled in any order.
- If there's too little in stock, the storekeeper can wait for a delivery, or send all that there is, which closes the order.
- Once a tab has shown a line's pick, and someone else changes that pick or the order's quantity, the next "Mark filled" or "Send short" on that line is stopped once, and says what the pick was. That holds however long it takes, on whichever screen, and if the line is held or out of stock in between. What has to be opened is part of a pick.
- A new line isn't stopped, and nor is one that gets its first pick. An edit that's undone still causes a stop, and so does a change of stock that the tab had before it was undone.
- Anything but that tab's own fills counts as someone else's doing, including the storekeeper's own delivery or count, or their fill in another tab. If the tab can't tell whether such a change came before its own fills or after, it stops a press whose pick that may have changed. A double click or tap is one press.
- A press waits for that tab's earlier fills of the same supply, including a whole trolley's, and then sends the packs that they've left it. If they've left too little for what was pressed, it's refused, since nothing is sent short unasked.
- A department with two or more lines has "Mark all filled", on the screen only. Its question lists those lines in the pick list's order, with the pick list's cautions. Each is worked out from the shelf as it was when the question opened, less what the lines above it in the question take.
- Each line of the question says who ordered it and when. One whose own press would be stopped has a caution with the pick from before the change, even if it's left open, and they're counted beside the button that accepts. Accepting fills them with no further stop. Backing out leaves every stop in place, and so does a run that stops short of a line.
- A pick in the question counts as shown. A line is also marked, and stopped, if the last question had another pick for it and the tab has filled none of that supply since.
- The question leaves open a line that there's too little stock for by its turn, and every line of that supply below it. It also leaves open any other line that the fills above it will put on hold, but that one doesn't keep back those below it. It says why for each, and if that's all of them, there's nothing to accept.
- Accepting fills the other lines from top to bottom, each as an ordinary fill. It stops at one whose order or pick is no longer as shown, or if the connection fails, and says where and why. A line that's left open is passed over, whatever has become of it.
- It then says how many were filled, and how many are still open. Those are the department's lines on the pick list by then, including new ones, and any of the question's that are now held. If the connection has failed, it counts only the question's.
- The report of a stop stays, on every screen, until it's dismissed or that tab next fills one of that department's orders, by either button. A second stop that has filled nothing adds its own report. No message covers a phone's bottom bar.
- The connection counts as failed once a fill has had no answer for 30 seconds. If that fill may have been saved, the storekeeper is told to check it, and it's counted as neither filled nor open.
- The fills go on if the storekeeper moves to another screen, but not if they reload or close the tab.
- Turning an order down takes a reason, which the department sees.
- A supply's pack sizes can't be changed while it has open orders, since "2 boxes" would then mean something else. Closed orders keep the sizes that they were placed with.
- Whoever changes pack sizes has to say whether they were listed wrong or the packs have changed, with neither chosen beforehand. They're shown what the stock will become, and stopped once if it has changed meanwhile. Afterwards a recount is suggested, until they save one or leave the screen.
- A retired supply can't be ordered, but its open orders can still be changed and filled.
- No supply or department can be given another's name, whatever its capitals. A name is saved and compared with one space for each run of spaces or line breaks, none at its ends, and no zero-width spaces. Twins that were saved before that rule keep their names until someone edits one.
- A request of over 16 KB is refused. Only a search could be that long.
