# Reviews

## 2027-01-08, at b9539a0
I read all of the code, and ran the built server over HTTP and in Chromium, with a few scenes for what takes days. I tried:
- strangers and customers on editors' calls, two admins demoting each other at once, and a kill during 300 answers and changes of name
- stale screens, Back on a slow network, double clicks, and edits that cross
- odd names, addresses, times and searches, and the 100th answer
- the largest notice in 4-byte characters, 100,000 invitations, and floods of calls

I found no wrong cover, lost answer or leak. I didn't try an upgrade from an older release, or 100,000 customers who have answered.

### Bugs
1. **Two customers can stop everyone else's withdrawals on a small server, with calls that change nothing.**
   - Input: start with `STET_MEMORY=64M`. Ann agrees to Mail. Two other customers each call `account/change_name` with the same name over and over, on 16 connections each, with a new `idempotency-key` every time. Repeating a yes that stands does it too. Ann then withdraws.
   - Right: she gets her receipt. NOTES.md says that no customer can fill the ledger, and that saving the present name changes nothing. README.md has 64 MB holding about 200,000 receipts, and one account's names adding at most 0.9 MB a day.
   - Seen: her withdrawal got 507, "This site has no room to save that", with under a dozen receipts saved. In a longer run, 20 of the 21 noes that she sent from 40 s on were refused, until the calls stopped. One account can add about 22 MB in 20 s, before it's refused at 100,000 calls.
   - Limits: one account wasn't enough. With 128 MB and four accounts, or 256 MB and nine, the memory was taken but Ann could still withdraw.
2. **The form's own advice puts stray quotation marks in the notice and its receipts.**
   - Input: edit a purpose. The hint under "Who receives it" says "If a name has a comma in it, put it in double quotes." Type `"Acme, Inc."` and Enter, and then save, publish and agree.
   - Right: the recipient is `Acme, Inc.`, since the quotes were only asked for to keep it whole.
   - Seen: the question and the receipt have `"Acme, Inc."`, quotes and all, for good. Without them, whether it's typed or pasted, it becomes two recipients, `Acme` and `Inc.`. Taking the quotes off later, by a direct call, counts as growth.
3. **Someone whose invitation was disabled and enabled again is promised a link that never comes.**
   - Input: invite Eve, disable her, and enable her. She opens her link, and 20 minutes later asks for a new one.
   - Right: within her week she can get in, or else someone is told that she has to be invited again. NOTES.md doesn't say that disabling ends the link for good, though a test's model does.
   - Seen: her link is refused as used or expired. Asking for a new one succeeds, at which the page says that a link is on its way, but no mail is sent. Only the server's log says to invite her again.
4. **A click beside the dialog throws away a rewritten opening.**
   - Input: under Draft, press "Edit the opening", type an introduction, and click outside the dialog.
   - Right: it asks first, or keeps the text, as a purpose's form does. That can be 2,000 characters of legal wording.
   - Seen: the dialog closes with no question or notice, and has the old text when it's opened again.

### For the owner to decide
I saw each of these. Most are in NOTES.md as rules, but they could hurt someone.
1. **New words can reverse a purpose, and nobody is told.** "We will not sell it" became "We will sell it", and the recipient "Who" became "WHO". Ann stayed covered, and her first screen said "You're up to date".
2. **Back can swap the wording under a reader.** Ann left her question and came Back on a slow network, after a new version. It showed 48 months for 1.5 s and then 60, with no notice. Agree, 2 s later, gave a receipt for 60. A press before the swap, or just after it, was stopped.
3. **A withdrawal from an old screen is refused,** even if only another purpose has changed. She's told, but stays covered until she presses again.
4. **Enabling an account revives its agreements, even after their Delete by.** Jo was disabled on 31 March, with Delete by 30 September. Once he was enabled on 1 December, he was in the spreadsheet and off the endings, without being asked. He couldn't sign in to withdraw meanwhile.
5. **A clock that ran ahead delays a deletion for good.** Jo agreed while it said 2 September, and withdrew on 4 March once it was right. His ending is dated 2 September, so Delete by is six months late.
6. **A bad name stays on its receipts** (open question 1), and can be worse than a typo. A name of just U+200E or U+3164 is accepted, though it shows as nothing. One that ends in U+202E turns the receipt's address into `moc.elpmaxe@nna`.
7. **Someone else's correction doesn't reach an open People screen or header** until its user moves on, though the ticket says "at once".
8. **A review doesn't mention a new order of purposes** if anything else has changed too.
