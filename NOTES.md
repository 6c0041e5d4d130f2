# Notes
No question about the spec is open. README.md has the app's limits.

## Rules that always hold

### Who may see and do what
| Who | May |
|-|-|
| A visitor | Join, sign in and reset a password. |
| Someone in no department | See their own account, and nothing else. |
| Crew in a department | See the supplies and their own department's orders. Place, change, confirm and cancel any of that department's orders. |
| A storekeeper | See every department's orders, and fill them or turn them down. List supplies, set and clear their starting amounts, count the stock, name departments, put people in them, and invite or disable crew. |
| An admin | All that a storekeeper may, and give out roles. |

Only a storekeeper or an admin does what's in the storekeeper's row. Nobody orders, changes or confirms in someone else's name or for a department that they aren't in, and crew learn nothing of another department's starting amounts.

### Orders
- An order that's filled, canceled or turned down never changes again. No order, supply or department is ever deleted.
- Each change to an order adds a line to its trail, with who did what and when. No line is ever changed or removed.
- A department's 501st open order is refused, and so is an order's 51st edit. That order can still be confirmed, filled, canceled or turned down.
- Under "New order", typing a supply's whole name and pressing Enter opens that supply, unless it's retired.

### The usual amount
- A department's usual amount of a supply is the median, in pieces, of its last five fills. A starting amount stands in for each of the five that's missing: the department's own if it has one, and otherwise the ship's.
- Only filled orders count, each once, in the order that they were filled. One that was filled short counts at the amount that was ordered.
- A starting amount isn't a fill, and never appears as one in the history or the chart. Setting, changing or clearing one changes no order, fill or stock.
- A suggested unit keeps the number that was typed, and never leads to an order that would be held.
- With fewer than three fills, nobody is offered more than they typed, whether in another unit or as the usual amount, unless their department has its own starting amount.

### Holds
- The limit is four times the usual amount, and exactly that isn't over it. There's no limit until there are five fills or a starting amount.
- An open order is held if it's over the limit now, or was when its quantity was set. It's then never filled until a colleague has confirmed it, whatever is done to starting amounts.
- A colleague is someone in the order's department who neither placed it nor set its present quantity. The storekeeper can't confirm from outside, but may put anyone there, including themselves.
- Only a held order can be confirmed. Editing the quantity clears a confirmation, and nothing else clears or replaces one, even if the person who gave it moves or leaves.

### Picking
- Nobody is sent more than they ordered, and what's sent is exactly what leaves the stock. Nothing else that's done to an order changes any stock.
- An order is picked in as many whole cartons as fit and are there, then as many whole boxes, counting those still in cartons, and the rest in loose pieces. Only then is one box opened if too few pieces are loose, and one carton if too few boxes are out of theirs. So with 1 carton and 150 loose pieces, 100 to a box, an order of 100 pieces opens the carton and gets a sealed box.
- Marking a printed pick list filled from top to bottom, with nothing else changed, saves exactly what the paper says.
- "Mark all filled" fills only orders that its question showed, each once, with just the packs that it showed. It never sends an order short, or changes another department's orders.
- Once the storekeeper's tab has shown a pick, and has had someone else's change to it, the line is never filled without a stop or a caution first. But a line's own press needn't be stopped if only its printed pick changed, or only its pick in a question that the storekeeper had backed out of.
- The storekeeper's own fills in that tab never cause a stop on another line, or clear one.

### Pack sizes
- A supply's sizes can't change while it has open orders. Closed orders keep the sizes that they were placed with.
- Correcting sizes that were listed wrong never changes the counts of cartons, boxes and loose pieces. Every fill and starting amount then counts as its number and unit in the corrected sizes, but those from before the latest new packs keep their pieces. A change from before the app asked which kind it was isn't taken for new packs.
- New packs never change the pieces in stock, a starting amount's pieces or a usual amount. If the box is the same size, the old cartons are counted as boxes, and otherwise everything is counted as loose pieces. They're refused if that's over 100,000,000 of either.
- A starting amount is never shown as a number of packs that now means another amount.

## Other rules that a user would notice

### Ordering
- An order is for one supply. No unit is chosen beforehand, so everyone has to pick one.
- "New order" has tiles for up to 16 supplies, with those that the department has had first. A tile shows the usual amount even before a first fill.
- A supply matches a search there if each typed word is somewhere in its name. First comes one whose whole name was typed, whatever its capitals and however many spaces part its words, so "glove s" isn't the name "Gloves". The rest go by how many of the typed words are whole words of the name, and ties are in the tiles' order. Accents count for the order, but not for what matches.
- A unit is suggested when the amount is over four times the usual or under a quarter of it, and the same number in another unit is within those bounds. If two are, it's the nearer by ratio, so half the usual is as far as double, and in a tie it's the smaller unit.
- Smaller suggestions begin with a department's first fill, or with any starting amount. Larger ones begin as soon as the rule above allows. With two or four fills and no starting amount, the usual amount is the lower of the middle two.
- Changing 10 boxes to 1 carton is an edit, even if the pieces are the same. Saving the same number and unit isn't.
- If an order's placer and its editor are the only two in the department, it's told that the placer can set the quantity anew, or cancel it and order again, after which the editor can confirm. Once the edits are used up, it's told only the second. Someone who is alone in a department is told neither.
- Turning an order down takes a reason, which the department sees.

### Starting amounts
- A starting amount is a number and a unit, with an order's limits. Its form always starts blank, even to change one.
- Before one is saved or cleared, the storekeeper is shown how many open orders that would hold and release, and any new amount in pieces. They're stopped once if any of that, or the amount that it replaces, has changed meanwhile.
- A supply's screen shows each one with who set it and when, in just pieces if the packs have changed since. It lists the usual amount and the limit of every department that has a fill, or to which an amount applies.
- The storekeeper has a list of the supplies that aren't retired and have no amount for the ship. Each save there opens the next one below it, in the list's present order and search.
- Until the fifth fill, the order form, its chart and the reason for a hold give the starting amount that applies, and nothing says that holds haven't begun or that the limit comes from five filled orders. An order that stays held after the amount has changed is given the present one, if there is one.

### The pick list
- Locations are sorted with runs of digits as numbers, and without regard to capitals, so Rack 2 comes before rack 9 and Rack 10.
- On the screen, each line is worked out from the whole shelf, so orders can be filled in any order. On paper, each is worked out from what the lines above it leave. If their fills will put an order on hold, its line says not to pick it, in place of its cautions.
- Where there's no limit yet, a line that's over four times the usual is pointed out, whatever else is said about the stock.
- If there's too little in stock, the storekeeper can wait for a delivery, or send all that there is, which closes the order.
- A press waits for that tab's earlier fills of the same supply, including a whole trolley's, and then sends the packs that they've left it. If they've left too little for what was pressed, it's refused, since nothing is sent short unasked. A double click or tap is one press.

### Stops on changed picks
- Once a tab has shown a line's pick, on the pick list or in a question, and someone else changes that pick or the order's quantity, the next "Mark filled" or "Send short" on it is stopped once, and says what the pick was. That holds however long it takes, on whichever screen, if the line is held or out of stock in between, and if the change is undone. What has to be opened is part of a pick. A line's first pick is never stopped.
- Anything but that tab's own fills counts as someone else's doing, including the storekeeper's own delivery or count, or their fill in another tab. If the tab can't tell whether such a change came before its own fills or after, it stops a press whose pick that may have changed.
- A line is also stopped once a question has another pick for it than the last question had, unless the tab has filled some of that supply in between.
- In a question, a line that would be stopped has a caution with the pick from before the change, even if it's left open, and these are counted beside the button that accepts. Accepting fills them with no further stop. A line that isn't filled keeps its stop.

### "Mark all filled"
- A department with two or more lines has this button, on the screen only. Its question lists those lines in the pick list's order, with the pick list's cautions, and who ordered each and when. Each is worked out from the shelf as it was when the question opened, less what the lines above it in the question take.
- The question leaves open a line that there's too little stock for by its turn, and every line of that supply below it. It also leaves open any other line that the fills above it will put on hold, but that one doesn't keep back those below it. It says why for each, and if that's all of them, there's nothing to accept.
- Accepting fills the other lines from top to bottom, each as an ordinary fill, and passes over those left open, whatever has become of them. The fills go on if the storekeeper moves to another screen.
- The trolley ends early at a line whose order or pick is no longer as shown, or if the connection fails, which is once a fill has had no answer for 30 seconds. If that fill may have been saved, the storekeeper is told to check it, and it's counted as neither filled nor open.
- The storekeeper is then told how many were filled, and how many are still open. Those are the department's lines on the pick list by then, including new ones, and any of the question's that are now held. If the connection has failed, only the question's are counted.
- The report of a trolley that ended early also says where and why. It stays, on every screen, until it's dismissed or that tab next fills one of that department's orders, by either button. A second that has filled nothing adds its own report.

### Supplies and people
- Whoever changes pack sizes has to say whether they were listed wrong or the packs have changed, with neither chosen beforehand. They're shown what the stock will become, and stopped once if it has changed meanwhile. Afterwards a recount is suggested, until they save one or leave the screen.
- A retired supply can't be ordered, but its open orders can still be changed and filled, and it can have a starting amount for their sake.
- No supply or department can be given another's name, whatever its capitals. A name is saved and compared with one space for each run of spaces or line breaks, none at its ends, and no zero-width spaces. Twins in older data keep their names until someone edits one.
- An invitation that hasn't been accepted can be sent again by whoever may withdraw it, unless the account is disabled. That replaces the link, and changes nothing else. The invitation form refuses an address that's already invited.
- An order stays with its department when the person who placed it moves. Disabling someone takes them out of their department. Someone who hasn't accepted their invitation isn't named as able to confirm.

### Everywhere
- No message covers a phone's bottom bar.
- A request of over 16 KB is refused. Only a search could be that long.
