# Consent Receipt Ledger

A privacy notice that customers agree to purpose by purpose, and that asks them again only about the parts that have grown.

- **Customers** agree to, decline or withdraw from each purpose, and get a numbered receipt with the wording that they saw. After a rewrite they're asked only what's new or has grown, with the additions marked and a link to the version that ended their agreement. Their record shows each period in which they were covered.
- **Editors** share a draft, see how many agreements it would end, and publish it. They see who is covered for each purpose, download that list, and search every receipt. They can also see who was covered at a past time, open anyone's record, and download whose cover has ended, with a date to delete their data by.
- **Anyone** can read each version of the notice, and what changed in it.

Everyone can change their name under Your account, which a customer can do ten times under each version, and editors can correct one in People. Earlier receipts and past views keep the name that they had.

NOTES.md has the rules.

## Starting it

    ADMIN_EMAIL=you@example.com ADMIN_PASSWORD=choose-one stet run --watch

Open http://127.0.0.1:8081, sign in as that admin, and write the first version under Draft, which offers an example. Customers create their own accounts with a mailed code, and `stet run` prints that mail. An admin invites editors under People, and can demote or disable any other admin. That cancels the open invitations as an editor or an admin that this person last sent or gave a role. The server also starts with no settings, but then has nobody to publish a notice.

An invitation that isn't accepted in a week is removed, unless it's disabled, and its addressee can then create a customer's account.

`stet test` runs the tests, and `stet prove` the proofs. The tests and `--watch` need Node 22.15 or later.

## What's proved
For every change that the server can make (src/state.stet):
- A published version or a receipt is never changed or removed, and a new one takes the next number.
- A saved disabling or enabling is never changed or removed, and a new one has the time of its change.
- A former name that has been kept is never changed or removed.
- Under one version, a customer's count of changes of name only goes up, one at a time, and never past 10.
- Only editors change the draft or publish it, and a new version is the draft as it stood.
- No two purposes in the draft or in a version have the same id.
- Nobody answers for someone else, and an answer is only saved against a purpose in the current version.
- A customer's limit is 100 receipts for one purpose in one version. After that, they only get one for withdrawing a yes.

Answering (src/choices.stet):
- An answer that names any version but the current one is refused.
- A no to a purpose in the current version is accepted, and the customer then isn't covered.
- A yes is accepted if the customer is already covered, or if their screen showed their latest receipt and they're under the limit. They're then covered.
- Any other yes is refused, so a yes can't undo a no that its screen didn't show.
- An accepted answer saves one receipt, with that yes or no, purpose, version and time. The exceptions are a yes that already stands, and a no that's repeated at the limit. Like a refused answer, they save none.

Who is covered today (src/consent.stet, src/choices.stet, src/coverage.stet, src/covered_sheet.stet):
- An agreement stands exactly when it's the customer's latest answer, and no version since has left its purpose out or added data, a recipient or keeping time to it. A purpose's title and explanation aren't compared.
- However many versions pass, a yes never covers data, a recipient or a keeping time beyond what its receipt has.
- A customer's questions, the editors' counts and lists, and the spreadsheet all follow that rule, and leave out nobody and no purpose that they should have. The spreadsheet has one line for each customer who is covered.
- Disabled and invited accounts are never counted.
- A no is never asked again.
- A question that's asked again names the first version that ended its agreement, and is compared with the version before that one. No other question names such a version.

Receipts and records (src/receipts.stet, src/records.stet, src/access.stet):
- A receipt has its saved answer, version and time, and its customer's address. Its wording is that of the version which was answered, just as the question had it.
- It has the former name that was kept for it, or else the customer's present one.
- It says truly whether its answer stands, or was replaced, outgrown or removed. An outgrown one names the version that grew, even once its purpose has been removed. A disabled account's yes is never said to stand.
- A receipt or a record can be opened by its customer and the editors, and nobody else. A customer's list has all of their receipts and no others.

The past (src/periods.stet, src/history.stet, src/past_coverage.stet, src/endings.stet):
- A customer was covered at a time exactly when one of their periods includes it, and by that period's receipt. No period runs backward or overlaps another.
- Later events make no difference to how they stood at that time.
- If they were covered at a time, they're either covered now or have an ending after it, and never both.
- The versions that end periods are just those that end agreements today.
- Delete by is the ending's UTC date plus the purpose's months.
- A time is refused exactly when it can't be read or is in the future. The version in force is the last that was published by then.

Those are proved of the steps that work out the past, and not of what's shown. So past coverage, its spreadsheet, the endings and a record's periods are only tested as a whole. That includes finding a customer's events, that a withdrawal or a disabling ends a period, and which version's months Delete by uses.

Changing a name (src/account.stet, src/people.stet, src/access.stet, src/naming.stet):
- Your account sets its user's name, and nobody else's. A correction in People sets only the name that it's for.
- Your account refuses a name exactly when it's a new one, from a customer whose count under this version has reached 10. Nothing then changes. It counts just a customer's new names, and a correction in People never counts.
- An editor can correct just customers' names, and an admin anyone else's.
- Neither way changes any account's role, address, password or sessions.
- The step that saves a name leaves every receipt and every earlier time with the name that it had. It changes no answer, version, disabling or invitation, and nothing at all if the name is the same.

It's only tested that Your account and People use that step and change nothing else but that count, that the count starts again at each version, that later receipts and minutes get the new name, and that a past list shows the names for its own time.

Publishing (src/publishing.stet, share/changes.stet):
- A review has the whole draft, and says truly which purposes are new, grown, narrowed, reworded, unchanged or removed.
- Publishing succeeds exactly when there's something to publish, and neither the draft nor the current version has changed since the review. This assumes that no two drafts have the same SHA-256.

Invitations (src/invitations.stet, src/main.stet):
- Expiry never removes a disabled invitation.
- An account is only ever removed by Stet's call for canceling an invitation, which is trusted to refuse one that's been accepted.

Secrets (src/privacy.stet):
- Neither the draft nor anyone else's answers make any difference to a customer's questions or to the public notice, even in a refusal.

### Where the proofs stop
- They end at what the server's functions return, so they say nothing of the page, and don't rule out a panic.
- "Accepted" and "succeeds" assume that the server can save. A full one refuses even a withdrawal, and so does any server for an account that has used up its calls for the day.
- Counting a customer's receipts toward the limit is only tested.
- They take Stet's libraries on trust, including its store, who it says is signed in, and its way of comparing the names of data and recipients, which ignores case.
- Coverage is proved for the list of accounts that it's given, and before that's searched, sorted, paged or written as CSV.

## What's checked at run time
- Each change is checked against the rule that only editors set someone else's name, and only admins another editor's or admin's.
- It's checked that every change that a customer makes to their name is counted.
- It's also checked that an invitation records whoever set its role, and that nobody accepts one as an editor or an admin while that person is disabled or isn't an admin.
- A new release won't start on saved data that has a gap in its numbers, a repeated purpose id, or a receipt whose version lacks its purpose.

## What's only tested
- Fetching the accounts, searching, sorting and paging, writing the CSV, which receipts the ledger lists, and the figures "With open questions" and "Agreements count from".
- What each edit does to the draft, whether a customer is told that the words have changed, and that the public notice shows the version that was asked for.
- That only editors can read the draft, the coverage, the endings, the ledger and the list of people, and that no other reply gives away the draft, an answer or an address.
- That a past view is what Coverage said then, that every disabling and enabling is saved, and each ending's reason and place in its list.
- That those who can correct a name are just those who can disable its account, that correcting one sends no mail, and that People, the endings and a record have the present name.
- Which invitations are canceled when an admin is disabled or demoted, and when one expires.
- The limit on an account's calls, and that customers who reach it don't stop another's withdrawal.
- Two people acting at once, lost replies, crashes and restarts.
- Everything on the page, including that it sends the yes or no that was pressed, the version numbers that it shows, and whether a question says "grown" or "dropped". So it's only tested that the draft gets just the names that were typed or picked, that an Agree is stopped once after a change on the screen, and that a dialog asks before it discards anything.

src/model.tests plays generated histories through the whole server and a plain model. They write, respell, move, remove and restore three purposes, answer from old screens, disable accounts, change names and restart. Afterwards it compares the past view of every minute with what Coverage said then, and with the records and the endings. src/people_model.tests does the same for five people's invitations, roles, names and links, as weeks pass.

src/names_field.tests plays generated runs of typing, pasting and picking in a purpose's lists. src/reading.tests draws a change of wording, and a way for it to reach a screen. test/flood.sh has two customers flood a 64 MB server while a third withdraws. slow/floods.sh does that for 90 s with each of four calls, and isn't run with the other tests.

test/largest.sh runs 52 versions of the largest notice, each with every name respelled. Growth and coverage are worked out afresh on each request, so there a customer's questions or record take about 3 s. No test has more than 120 customers. Measured by hand with 10 purposes, coverage takes 0.25 s for 10,000 and 2.5 s for 100,000. For 100,000, past coverage takes 6 s, and one purpose's past list, endings or spreadsheet 0.8 s. Searching their receipts takes 0.3 s if each has a former name.

Disabling or demoting an admin goes through every account, which took 0.06 s for 99,000. Canceling 99,000 of that admin's invitations took 3.3 s. That's all one change, which may take 10 s. An admin can send at most 42,000 in the week that they last.

## The code
src/ is the server, site/ is the page, and share/ is what both use. Start with share/wording.stet, src/state.stet and src/consent.stet, and for the past, src/periods.stet.

The page uses Stet's look, data_table, sortable, diff_view, MultiSelect, dialogs, menus, tabs, toasts and icons. MultiSelect's Enter picks its first row, so that row is what was typed. diff_view marks reworded text, but not the lists of data and recipients, whose marks have to follow the rule for growth and so ignore case and order. A record lists its periods without data_table, since it has to print whole, with no pages or controls. Tooltips and shortcuts were left out, since a customer should be able to read everything without hovering, and shouldn't agree by a stray key.

## Putting it online
Stet's pages are experimental, and `stet doc KNOWN.pages` lists their known bugs.

**Receipts are held in memory, and a full server can't save any answer, not even a withdrawal.** Each takes about 250 bytes, and twice that on its first day. The server is full at three quarters of its memory limit, which is STET_MEMORY, or else the container's or the machine's. So 64 MB filled at about 200,000 receipts, and 1 GB for each million leaves room. Nothing limits what many accounts add together.

**An account can make 6,000 saving calls in any 24 hours,** since the server remembers each for that long, even if it changed nothing. One that's refused or canceled may count too. After that the account is told "There have been too many tries", even for a withdrawal, until its oldest calls are a day old. It can still sign in and read. That goes for editors too, and an invitation is one call. A request can have 64 KiB, or 2 MB if it changes the draft.

So in a day under one version, one customer can add at most about 3 MB. That's 1.7 MB for the calls, which is freed a day later, and for good 101 receipts for each purpose (4,040 in the largest notice) and 20 former names. A 64 MB server with little data took 16 accounts at their limit of calls, and still saved another's withdrawals. Many more would fill it.

**Former names are kept for good, in memory too.** One is kept only if its customer has answered something, and the longest takes about 600 bytes. A change keeps at most two, so a customer's own ten add up to 12 KB in each version. Editors' and admins' changes are limited only by their calls. A release from before names could change won't start on data that has a former one, nor will one from before the limit of ten once a change has been counted.

**Disablings from before this app saved them are unknown.** An account that was already disabled counts as disabled from the first start of a release that saves them, and as covered until then if its agreement stood. One that was disabled and enabled again before that shows no gap. Earlier receipts and versions count at their own times. The older release won't start on data that has a saved disabling.

**Keep the machine's clock right.** Everything is dated by it, so if it's set back, new events can fall in a minute that has already been shown, and change it. So can a change that's still being saved 2 s after that minute started, as on a stalled disk.

**After upgrading from a release that didn't save who sent each invitation,** go through the open ones under People. They're never removed as they expire, so cancel them by hand, or send them again. Those as an editor or an admin are canceled when any admin is next disabled or demoted. Until then they work for the rest of their week, even if their sender has already left. The older release won't start on data that has a newer invitation (`stet doc STORE-MIGRATIONS.back`).

For a hosting service, run `stet release --verify --target x86_64-linux-gnu` and then `stet deploy docker`, which adds a Dockerfile and out/backup. Ship everything in out/, and give it these settings. `stet doc DEPLOY BACKUPS` has the rest.
- HOST=0.0.0.0 serves other machines, and PORT is 8080 by default. HOSTS lists the names that people call it by, separated by commas, such as notes.example.com or a router's nas.lan or nas.fritz.box. The server refuses any other, apart from an address or a local name such as localhost.
- STET_BEHIND_PROXY=https says that a proxy in front of it handles TLS. With no proxy, as on a local network, set it to `none`. Passwords and cookies then travel unencrypted.
- DATA is the folder that it saves in, which has to be on a disk that lasts. After the first start, set DATA_THERE=1, so that it won't start empty if that disk is missing. Back it up with `out/backup --from FOLDER --to NEW_FOLDER`, and never with cp.
- ADMIN_EMAIL and ADMIN_PASSWORD add an admin. Use an address that's yours, since its mail can reset the password. If no admin can sign in, a new address adds another.
- SMTP is the mail relay's HOST:PORT, and SMTP_LOGIN is user:password@HOST if it needs a login. MAIL_FROM is the sender's address, and SITE_URL is where a mail's links lead.
