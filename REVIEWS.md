# Reviews

## 2027-01-08, at b9539a0
I read all of the code, and ran the built server over HTTP and in Chromium, with a few scenes for what takes days. I tried:
- strangers and customers on editors' calls, two admins demoting each other at once, and a kill during 300 answers and changes of name
- stale screens, Back on a slow network, double clicks, and edits that cross
- odd names, addresses, times and searches, and the 100th answer
- the largest notice in 4-byte characters, 100,000 invitations, and floods of calls

I found no wrong cover, lost answer or leak. I didn't try an upgrade from an older release, or 100,000 customers who have answered.

### Bugs
1. **Two customers can stop everyone else's withdrawals on a small server, with calls that change nothing.**
   - Input: start with `STET_MEMORY=64M`. Ann agrees to Mail. Two other customers each call `account/change_name` with the same name over and over, on 16 connections each, with a new `idempotency-key` every time. Repeating a yes that stands does it too. Ann then withdraws.
   - Right: she gets her receipt. NOTES.md says that no customer can fill the ledger, and that saving the present name changes nothing. README.md has 64 MB holding about 200,000 receipts, and one account's names adding at most 0.9 MB a day.
   - Seen: her withdrawal got 507, "This site has no room to save that", with under a dozen receipts saved. In a longer run, 20 of the 21 noes that she sent from 40 s on were refused, until the calls stopped. One account can add about 22 MB in 20 s, before it's refused at 100,000 calls.
   - Limits: one account wasn't enough. With 128 MB and four accounts, or 256 MB and nine, the memory was taken but Ann could still withdraw.
2. **The form's own advice puts stray quotation marks in the notice and its receipts.**
   - Input: edit a purpose. The hint under "Who receives it" says "If a name has a comma in it, put it in double quotes." Type `"Acme, Inc."` and Enter, and then save, publish and agree.
   - Right: the recipient is `Acme, Inc.`, since the quotes were only asked for to keep it whole.
   - Seen: the question and the receipt have `"Acme, Inc."`, quotes and all, for good. Without them, whether it's typed or pasted, it becomes two recipients, `Acme` and `Inc.`. Taking the quotes off later, by a direct call, counts as growth.
3. **Someone whose invitation was disabled and enabled again is promised a link that never comes.**
   - Input: invite Eve, disable her, and enable her. She opens her link, and 20 minutes later asks for a new one.
   - Right: within her week she can get in, or else someone is told that she has to be invited again. NOTES.md doesn't say that disabling ends the link for good, though a test's model does.
   - Seen: her link is refused as used or expired. Asking for a new one succeeds, at which the page says that a link is on its way, but no mail is sent. Only the server's log says to invite her again.
4. **A click beside the dialog throws away a rewritten opening.**
   - Input: under Draft, press "Edit the opening", type an introduction, and click outside the dialog.
   - Right: it asks first, or keeps the text, as a purpose's form does. That can be 2,000 characters of legal wording.
   - Seen: the dialog closes with no question or notice, and has the old text when it's opened again.

### For the owner to decide
I saw each of these. Most are in NOTES.md as rules, but they could hurt someone.
1. **New words can reverse a purpose, and nobody is told.** "We will not sell it" became "We will sell it", and the recipient "Who" became "WHO". Ann stayed covered, and her first screen said "You're up to date".
2. **Back can swap the wording under a reader.** Ann left her question and came Back on a slow network, after a new version. It showed 48 months for 1.5 s and then 60, with no notice. Agree, 2 s later, gave a receipt for 60. A press before the swap, or just after it, was stopped.
3. **A withdrawal from an old screen is refused,** even if only another purpose has changed. She's told, but stays covered until she presses again.
4. **Enabling an account revives its agreements, even after their Delete by.** Jo was disabled on 31 March, with Delete by 30 September. Once he was enabled on 1 December, he was in the spreadsheet and off the endings, without being asked. He couldn't sign in to withdraw meanwhile.
5. **A clock that ran ahead delays a deletion for good.** Jo agreed while it said 2 September, and withdrew on 4 March once it was right. His ending is dated 2 September, so Delete by is six months late.
6. **A bad name stays on its receipts** (open question 1), and can be worse than a typo. A name of just U+200E or U+3164 is accepted, though it shows as nothing. One that ends in U+202E turns the receipt's address into `moc.elpmaxe@nna`.
7. **Someone else's correction doesn't reach an open People screen or header** until its user moves on, though the ticket says "at once".
8. **A review doesn't mention a new order of purposes** if anything else has changed too.

## 2027-01-08, a second review, at f2fe5bd
The code is the same as above, so those four bugs are still open. I read it, and ran the built server over HTTP and in Chromium, where that review hadn't looked. I tried:
- upgrades from 690d9f6, fac2b6c and c1e1a3c, with open invitations, a disabled account and an open page, and then going back
- 15,000 to a million customers who have answered, under several memory limits, and 500 versions. A scratch program wrote those accounts and receipts, and the committed server then ran on them.
- a mail relay that refuses, defers, hangs or is down across a restart, and ADMIN_EMAIL set to an address that's in use
- data that's cut short, reached through a link, opened by two servers, or put back from an older copy
- withdrawing while offline or just before leaving, two accounts in one browser, a draft that changes during its review, and each field of a purpose's form

I found no wrong cover, lost answer or leak in the program itself, and the upgrades kept everything. I couldn't try out/backup, since this copy of Stet can't make it.

### Bugs
1. **Enter puts a different name in the notice from the one that was typed.**
   - Input: start from the example, and publish it. Edit "Personal recommendations". Under "Data used", which says "Type one and press Enter", type `Address` and Enter, and then `Location` and Enter. Save, publish and agree.
   - Right: the notice and the receipt have `Address` and `Location`. The editor did as the field says, and chose no suggestion.
   - Seen: they have `Email address` and `Approximate location`, so the customer agreed to other data than the company meant to ask for. Any name that's inside one from elsewhere in the notice is replaced: in the first purpose, `Age` became `Pages viewed`. Recipients are replaced too.
   - It can also lose a change that should ask everyone again. In the first purpose, correct `Email address` to `Address`, press Enter and save. The save succeeds, and the draft is as it was.
   - Limits: the suggestion is highlighted, and the wrong name can be seen before saving. Escape before Enter, or leaving the field, keeps what was typed.
2. **A 64 MB server fails well before the 200,000 receipts that README.md gives it.**
   - Input: `STET_MEMORY=64M`, and the example's four purposes, which each customer has answered once.
   - Right: it works until about 200,000 receipts, or README.md says what accounts and editors' screens need as well. It counts only receipts and former names, and warns only of answers that can't be saved.
   - Seen: with 20,000 customers (80,000 receipts), People, a purpose's list and its spreadsheet got 503. With 25,000, so did Coverage, and "Review and publish" showed only an error. With 35,000 (140,000 receipts), a withdrawal got 507 and nobody could sign in. The same happened with 15,000 customers and 10 purposes.
   - Limits: README.md's other figure, 1 GB for each million receipts, held with 4 or 10 purposes, up to 250,000 customers.
3. **From about 400,000 customers, editors lose their lists and then can't publish, even with memory to spare.**
   - Input: `STET_MEMORY=8G`, and the same four purposes. That's over three times the memory that README.md asks for.
   - Right: an editor can see who is covered and publish a version, or README.md gives the limit.
   - Seen: 300,000 customers worked. With 400,000, a purpose's list got 507, and with 500,000 so did its spreadsheet. With 600,000, Coverage did too, and "Review and publish" showed only "Something went wrong", with no button to publish. With 16 GB, the list and the spreadsheet still failed for 500,000. Customers could still withdraw.

### For the owner to decide
1. **Going back to older data undoes withdrawals, and gives out their receipts' numbers again.** Ann withdrew and got No. 2. I put back a copy of the stopped server's data from before that. She was in the spreadsheet again, and Bo's next answer got No. 2. README.md recommends backups, and doesn't say what to do after restoring one.
2. **After a new version, each purpose on an open screen takes two presses.** Ann's first withdrawal was refused, as the first review's point 3 says, and her screen then showed the current version. Yet her first press on each other purpose was refused too, as "this has changed", though their words hadn't. She's told each time, and stays covered until she presses again.
3. **With 100,000 customers and 40 purposes, Coverage takes 12 to 19 s,** and so does "Review and publish". After I published a version that ended 75,000 agreements, Coverage showed them as covered under the old one for 13 s, beside a note that it couldn't be brought up to date. With 10 purposes it took 2 to 4 s, which is close to what README.md says.
