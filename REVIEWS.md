# Reviews

## 2027-01-09, at e7dfb46
I ran the built server, and the page in Chromium at a desk's and a phone's width. I found one bug.

### The bug: "Mark all filled" lets a changed pick be marked filled without a stop
**Input.** Both supplies have 100 pieces to a box. There are 150 loose syringes and no packs, and 5 cartons of gloves. The lab orders 1 box of syringes, and the ward places two orders for 1 box of gloves.
1. Sam opens the pick list, which says "100 pieces" for the lab, and fetches those.
2. The admin receives 4 boxes of syringes. On Sam's screen, the lab's line changes to "1 box".
3. Sam presses the ward's "Mark all filled", and accepts.
4. Back on the pick list, Sam presses "Mark filled" on the lab's line, once.

**The right answer.** That press is stopped. NOTES.md says, "If someone else's delivery, count or fill changes a pick while it's on the storekeeper's screen, the next press on it is stopped", and the ticket says that the buttons on each line stay as they are. It is stopped if Sam fills the ward's two lines by their own buttons in step 3.

**What it did.** It filled the order, and said "Sent 1 box of Syringes to Lab." The stock is saved as 3 boxes and 150 pieces, while the shelf has 4 boxes and 50.

The stop is also lost in these cases:
- In step 3, Sam backs out of the question, which should change nothing. Going to History and back does the same.
- Sam accepts a trolley of 30 lines over a link with a 100 ms round trip, and goes back to the pick list while it's filling. The delivery comes then, and Sam stays on that screen until the press.
- With enough in stock, the lab changes its order from 1 box to 3 in step 2. One press then records 3 boxes as sent.

### For the owner to decide
I saw each of these. None breaks a written rule, but each could hurt someone.
1. **The question doesn't point out what changed before it opened.** Sam fetches 1 box of masks from the pick list, and Ann makes it 2 before he presses "Mark all filled". The question says 2 boxes with no caution, and accepting records 2. Among 25 lines, that's easy to miss.
2. **A mix-up within one trolley gets no caution.** With no fills and no starting amount, the ward orders 10 pieces of gloves three times, and then 10 cartons. The question offers all four with no caution. Line by line, the last says "That's 1,000 times their usual" once the first is filled.
3. **"Mark all filled" is slow over a distant link.** 500 lines took 107 s with a 100 ms round trip, and 25 lines took 31 s with 600 ms, as by satellite. Another department's question is only a spinner until the fills end, which was 40 s behind 200 lines at 100 ms.
4. **A reload ends the fills with no report,** as NOTES.md says. The browser asked first. It then showed a new question for the 17 that were left of 25, and nothing said that 8 had been filled.
5. **Mistakes are learned,** as README.md says. After three fills of 10 cartons, someone who types 10 pieces is asked "Did you mean 10 cartons?" And with one fill of 10 pieces, a starting amount of 10 cartons makes an order of 10 cartons "in line with the usual".
6. **Open orders don't add up toward a hold,** as NOTES.md says. With a limit of 40 pieces, four orders of 40 weren't held.
7. **A storekeeper can confirm their own order from a second account,** as README.md says. Sam joined the lab, invited another address of his to it, and confirmed his 10 cartons from there.

### What else I tried, and found right
- 800 random trolleys against a model of my own, with shortages, holds, confirmations and starting amounts. The lines, packs and stock agreed, over 2,035 fills.
- During "Mark all filled": a double click, a changed order, a killed server that came back in 3 s and one that stayed down, an ended session, and a line's own button. No order was filled twice or sent short, and the counts that it reported were true.
- Nine exports, each called by a visitor, someone in no department, and crew of that department and of another. Joining with an invited address, and a second person at the same browser.
- Invisible names, odd ways to type a number, odd pages of the history, a recount during a fill, and the printed list.
- The largest pack sizes, stock and order, 495 held orders, 1,300 accounts, and 400,000 closed orders, whose history took 0.5 s.

## 2027-01-09, a second look, at 459b561
The code is as it was for the review above, so I looked where that didn't. I ran the built server, and the page in Chromium. I found two more bugs in the stop on a changed pick. In both, Sam never leaves the pick list or uses "Mark all filled".

### Bug 1: ten minutes after a pick has changed, a press on it is no longer stopped
**Input.** Syringes come 100 to a box. There are 150 loose ones and no packs, and the lab orders 1 box.
1. Sam opens the pick list at a desk. It says "100 pieces", and Sam goes to fetch those, leaving it on the screen.
2. The admin receives 4 boxes of syringes. On Sam's screen, the line changes to "1 box".
3. Sam comes back 11 minutes later, and presses "Mark filled" on that line, once.

**The right answer.** That press is stopped. NOTES.md says, "If someone else's delivery, count or fill changes a pick while it's on the storekeeper's screen, the next press on it is stopped, so that they can check it against what they've fetched." It gives no time limit, and fetching a trolley can easily take that long.

**What it did.** It filled the order, and said "Sent 1 box of Syringes to Lab." The stock is saved as 3 boxes and 150 pieces, while the shelf has 4 boxes and 50. In the same run, Ann had changed the ward's masks from 1 box to 3 in step 2, and one press recorded 3 boxes as sent.

It does the same if Sam marks another line first. The press was stopped after 5 seconds in Chromium. In a scene it was stopped after 9 minutes, and also after an hour if the tab had been hidden all that time.

### Bug 2: a pick that goes away and comes back changed is filled without a stop
**Input.** There are 100 loose syringes and no packs, and the ward orders 1 box.
1. Sam's pick list says "100 pieces", and Sam fetches those.
2. The admin finds the shelf empty and saves a count of none, and then receives 4 boxes. Sam's line now says "1 box".
3. Sam presses "Mark filled", once, a few seconds later.

**The right answer.** That press is stopped, by the same rule, since someone else's count and delivery changed the pick on Sam's screen.

**What it did.** It filled the order, and said "Sent 1 box", though all 4 boxes are still on the shelf.

The stop is also lost when an order is held on the way. With a starting amount of 1 box, Sam fetches the ward's 1 box. Ann changes it to 5 boxes, which holds it, and Bo confirms it. One press then records 5 boxes as sent. A change to 3 boxes, which isn't held, does stop the press.

### For the owner to decide
I saw each of these. None breaks a written rule, but each could hurt someone.
1. **Typing a supply's exact name can open another.** The ward has had "Syringe 5 ml", and "Syringe 50 ml" since. Typing "Syringe 5 ml" under "New order" and pressing Enter opens the form for the 50 ml ones, since what was filled last comes first.
2. **A later note hides an earlier one on the pick list.** Ann orders with "Latex-free only, patient is allergic", and changes the quantity with "One more please". Sam's line shows only the second. A note also can't be added or corrected without changing the quantity.
3. **An order that's turned down can leave the board unseen.** Sam turns one down, and then fills six others for the lab. Its board shows six filled orders and "Nothing is waiting to be picked". Only the history has the one that isn't coming.
4. **A printed page may not say whose lines it has.** Two departments' 39 lines took five pages, and each department was named once. Page 2 began with four of the lab's lines above the heading "Ward", and page 3 had no heading.
5. **A disabled admin's invitations still work.** Zed invited a second address as an admin, and was then demoted and disabled. The link still made an active admin. People lists such an invitation, but not who sent it.
6. **A delivery isn't stopped by new pack sizes, as an order is.** Sam types 2 cartons, and the admin then changes the box from 100 pieces to 500. One press adds 10,000 pieces, where Sam had 2,000.

### What else I tried, and found right
- Two people at one order, count or starting amount: an edit during another's edit or question, new packs under an open form, and a delivery during a slow fill. Each stale press was stopped.
- Inviting an address again in other spellings, a disabled person's link and session, two admins demoting each other at once, joining with a wrong code, and restarts with a member's address as ADMIN_EMAIL.
- A mail relay that was down across a restart, and one that refused some addresses among 150 good ones. Every good invitation arrived.
- Data saved by two earlier versions, six kills while four callers ordered and filled, a second server on the same folder, and a journal cut in half. Nothing was lost, and the last two were refused at the start. I didn't try out/backup.
- Numbers with separators in five languages, 26 names that look alike, searches with punctuation, a reload during a save, a held Enter key, printing in dark mode, seven screens on a phone, and 10,000 supplies.
