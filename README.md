# Consent Receipt Ledger

This is a web app for a company's privacy notice. Customers agree to it purpose by purpose, and get a numbered receipt for each answer, with the exact wording that they saw. When the notice is rewritten, they're asked again only about the purposes that are new or have *grown*, which means that they use more data, go to another recipient or are kept for longer.

Editors write and publish the notice. They see who is *covered* for each purpose, which means that their agreement still stands, and who was covered at any past time. They can download those lists, and a list of whose cover has ended, with a date to delete their data by. Anyone can read each version of the notice. NOTES.md has the rules in full.

## Try it
You need Stet, and Node 22.15 or later. Start the app in this folder, which saves its data in data/:

    ADMIN_EMAIL=you@example.com ADMIN_PASSWORD=choose-one stet run --watch

1. **Publish the example notice.** Open http://127.0.0.1:8081, and sign in as you@example.com with the password choose-one. Under Draft, press "Start from an example" and then "Review and publish". Type any summary, and press Publish.
2. **Join as a customer.** Open the same address in a private window, and press "Create an account". Enter ann@example.com, the name Ann and the password a-password, and press Join. No mail is sent, so copy the code that's printed in the terminal, and press Join again.
3. **Agree.** Ann has four questions. Press Agree on each, which gives her receipts No. 000001 to No. 000004. In the admin's window, Coverage now says "100% covered: 1 of 1" for every purpose.
4. **Make a purpose grow.** Under Draft, press Edit on "News and offers by email", change its months from 24 to 36, and press "Save to the draft". "Review and publish" warns that 1 agreement will end. Type a summary, and press Publish.
5. **See the coverage.** That purpose now says "0% covered: 0 of 1" and "Asked again 1", and the other three are still at 100%.
6. **See the new question.** Reload Ann's window. She has "1 question for you", with "36 months" marked. Once she agrees, she gets receipt No. 000005 and is covered again.

An admin invites editors and other admins under People, and can demote or disable any other admin.

## What's proved
`stet prove` proves these of the server's code, for every input.

- **The ledger can't be rewritten.** Published versions, receipts, former names and saved disablings are never changed or removed. Versions and receipts each take the next number.
- **Only editors change the draft or publish it.** The review says truly how each purpose has changed, and what's published is the draft that was reviewed, unless two drafts have the same SHA-256.
- **Answers are saved as they're given.** Nobody answers for someone else, and an answer from a replaced notice is refused. A no to a purpose in the current notice is always accepted, and a yes can't undo a no that its screen didn't show.
- **Cover follows the rule.** An agreement stands exactly when it's the customer's latest answer, and its purpose hasn't grown or been removed since. So nobody is covered for more than their receipt shows. A customer's questions and today's counts, lists and spreadsheet all follow that rule, and leave out nobody who should be counted among the accounts that they're given.
- **A receipt is true.** It has the wording of the version that was answered, and says rightly whether its answer still stands. The step that changes a name leaves the name on every earlier receipt.
- **Secrets are kept.** Only its customer and the editors can open a receipt or a record. Neither the draft nor anyone else's answers make any difference to a customer's questions or to the public notice.
- **Changes of name and answers have limits.** A customer's count of changes of name never passes ten under one version. Once their count of receipts for a purpose in a version reaches 100, they get one only for taking back a yes.
- **The replay of the past is consistent.** Given a customer's events, they were covered at a time exactly when one of their periods includes it, and later events don't change that. Anyone who was covered then is either covered now or has a later ending.

The proofs end at what the server's functions return. They don't rule out a panic, and they assume that the server can save, which it can't for anyone once it's full, or for an account that has used up its calls (see Limits). They trust Stet's libraries, including its store, its sign-in and its way of comparing the names of data and recipients.

A few rules are checked on every change instead of being proved: who may set whose name, that a customer's change of name is counted, and that nobody accepts a role from an admin who has left.

## What's only tested
- Everything on the page is only tested. That includes sending the answer that was pressed, and stopping a press once if the wording has changed on the screen.
- So is what's shown of the past: past coverage, the endings with their dates, and a record's periods. Finding a customer's events is part of that.
- So are fetching the accounts, searching, sorting, paging, writing the spreadsheets, the ledger's list, and the figures "With open questions" and "Agreements count from".
- So are editing the draft, when invitations end, counting receipts toward their limit, the limit on calls, and keeping the editors' screens from everyone else.
- So are people acting at once, lost replies, crashes and restarts.

`stet test --scripts` runs the tests. They follow the example above, compare the server with plain models over generated histories, run 52 versions of the largest notice, and flood a 64 MB server while a customer withdraws. No test has more than 120 customers. slow/floods.sh runs longer floods, and has to be started by hand.

## Putting it online
Stet's pages are experimental, and `stet doc KNOWN.pages` lists their known bugs.

Run `stet release --verify --target x86_64-linux-gnu` and then `stet deploy docker`, which adds a Dockerfile and out/backup. Ship everything in out/, and give it these settings. `stet doc DEPLOY BACKUPS` has the rest.
- HOST=0.0.0.0 serves other machines, and PORT is 8080 by default. HOSTS lists the names that people call it by, separated by commas. The server refuses any other, apart from an address or a local name such as localhost.
- STET_BEHIND_PROXY=https says that a proxy in front of it handles TLS. With no proxy, set it to `none`. Passwords and cookies then travel unencrypted.
- DATA is the folder that it saves in, which has to be on a disk that lasts. After the first start, set DATA_THERE=1, so that it won't start empty if that disk is missing. Back it up with `out/backup --from FOLDER --to NEW_FOLDER`, and never with cp.
- ADMIN_EMAIL and ADMIN_PASSWORD add an admin, without whom nobody can publish. Use an address that's yours, since its mail can reset the password. If no admin can sign in, a new address adds another.
- SMTP is the mail relay's HOST:PORT, and SMTP_LOGIN is user:password@HOST if it needs a login. MAIL_FROM is the sender's address, and SITE_URL is where a mail's links lead.

**Restoring older data undoes every withdrawal since,** so those customers are covered again. It also gives out their receipts' numbers again, to other answers.

**Keep the machine's clock right.** A clock that ran ahead dates later endings too late, and so Delete by too, even after it's been corrected. If it's set back, new events can change a past minute that has already been shown. So can a change that a stalled disk holds up for more than 2 s.

### Limits
**All the data is held in memory, and a full server can't save any answer, not even a withdrawal.** It's full at three quarters of its memory limit, which is STET_MEMORY, or else the container's or the machine's. Accounts and editors' screens take memory as well as receipts. These figures are for four purposes, and were measured before there was a limit on calls:
- On 64 MB, 10,000 customers worked. A purpose's list failed at 15,000, and a withdrawal at 25,000. 1 GB held 250,000.
- Even with 8 GB, where 300,000 worked, a list and its spreadsheet failed at 400,000. Coverage, which publishing needs, failed at 600,000.

Coverage is worked out on each request. For 100,000 customers it took 2.5 s with 10 purposes, or 6 s for a past time, and 17 s with 40 purposes. After 52 versions of the largest notice, a customer's questions take about 3 s.

**An account can make 6,000 saving calls in any 24 hours,** and one that's refused may count too. After that it can still sign in and read, but can't save anything, even a withdrawal, until its oldest calls are a day old. That goes for editors too, and an invitation is one call. A request can have 64 KiB, or 2 MB if it changes the draft.

So in a day under one version, one customer can add about 3 MB at most, of which 1.7 MB is freed a day later. Nothing limits what many accounts add together. A 64 MB server with little data took 16 at their limit, and many more would fill it.

### Upgrading
Data from every earlier release opens. A release won't start on data that has a gap in its numbers, a repeated purpose id, or a receipt whose version lacks its purpose.
- **If the old release didn't save disablings,** those are unknown. An account that's already disabled counts as disabled from the new release's first start, and one that was disabled and enabled again shows no gap.
- **If it didn't save who sent each invitation,** cancel the open ones under People, or send them again, since they're never removed as they expire. Those as an editor or an admin are canceled when any admin, other than one who has only been invited, is next disabled or demoted. Until then they work for the rest of their week, even if their sender has left.
- **If it didn't limit changes of name,** the earlier ones don't count.
- **You may not be able to go back.** A release won't start on data with a kind of row that it didn't have: an invitation's sender, a disabling, a former name or a count of changes of name (`stet doc STORE-MIGRATIONS.back`).

## The code
src/ is the server, site/ is the page, and share/ is what both use. AGENTS.md says where to start.

The page uses Stet's look, data_table, sortable, diff_view, MultiSelect, dialogs, menus, tabs, toasts and icons. The lists of data and recipients don't use diff_view, since their marks have to ignore case and order. A record doesn't use data_table, since it has to print whole. Tooltips and shortcuts were left out, since a customer should be able to read everything without hovering, and shouldn't agree by a stray key.
