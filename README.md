# Consent Receipt Ledger

A privacy notice that customers agree to purpose by purpose, and that asks them again only about the parts that have grown.

- **Customers** agree to, decline or withdraw from each purpose, and get a numbered receipt with the wording that they saw. After a rewrite they're asked only what's new or has grown, with the additions marked.
- **Editors** share a draft, see how many agreements it would end, and publish it. They see who is covered for each purpose, download that list, and search every receipt.
- **Anyone** can read each version of the notice, and what changed in it.

NOTES.md has the rules and the open questions.

## Starting it

    ADMIN_EMAIL=you@example.com ADMIN_PASSWORD=choose-one stet run --watch

Open http://127.0.0.1:8081, sign in as that admin, and write the first version under Draft, which offers an example. Customers create their own accounts with a mailed code, and `stet run` prints that mail. An admin invites editors under People, and can demote or disable any other admin. The server also starts with no settings, but then has nobody to publish a notice.

`stet test` runs the tests, and `stet prove` the proofs. The tests and `--watch` need Node 22.15 or later.

## What's proved
For every change that the server can make (src/state.stet):
- A published version or a receipt is never changed or removed, and a new one takes the next number.
- Only editors change the draft or publish it.
- Nobody answers for someone else, and an answer is only saved against a purpose in the current version.

For the functions that decide:
- A yes to a purpose that is still in the notice carries forward exactly when no version since has added data, a recipient or keeping time to it. Otherwise it needs a fresh answer. A no never covers anyone, and never needs one (src/consent.stet, share/growth.stet).
- However many versions pass, a yes never covers data, a recipient or a keeping time beyond what its receipt has.
- An answer that names any version but the current one is refused. A no to a purpose in the current version isn't (src/choices.stet).
- The wording that's sent for a receipt is that of the version which was answered (src/receipts.stet).
- Only its customer or an editor can open a receipt, and an answer that's looked up for a customer is their latest (src/access.stet).

These take Stet's libraries on trust, including its store and its way of comparing names.

## What's only tested
- That the yes or no which was pressed is the one that's saved, and that looking up an answer never misses one.
- Putting those results together as questions, counts, lists and the spreadsheet. src/model.tests compares generated histories with a plain model.
- That only editors can read the draft, the coverage, the ledger and the list of people.
- Two people acting at once, a yes that arrives late, lost replies, crashes and restarts.
- Everything on the page, including that it sends the number of the version that it shows.

test/largest.sh runs 50 versions of the largest notice. Nothing tests more than a few customers, and coverage is counted afresh on each request.

## The code
src/ is the server, site/ is the page, and share/ is what both use. Start with share/wording.stet, src/state.stet and src/consent.stet.

The page uses Stet's look, data_table, sortable, diff_view, MultiSelect, dialogs, menus, tabs, toasts and icons. diff_view marks reworded text, but not the lists of data and recipients, whose marks have to follow the rule for growth and so ignore case and order. Tooltips and shortcuts were left out, since a customer should be able to read everything without hovering, and shouldn't agree by a stray key.

## Putting it online
Stet's pages are experimental, and `stet doc KNOWN.pages` lists their known bugs.

For a hosting service, run `stet release --verify --target x86_64-linux-gnu` and then `stet deploy docker`, which adds a Dockerfile and out/backup. Ship everything in out/, and give it these settings. `stet doc DEPLOY BACKUPS` has the rest.
- HOST=0.0.0.0 serves other machines, and PORT is 8080 by default. HOSTS lists the names that people call it by, separated by commas, such as notes.example.com or a router's nas.lan or nas.fritz.box. The server refuses any other, apart from an address or a local name such as localhost.
- STET_BEHIND_PROXY=https says that a proxy in front of it handles TLS. With no proxy, as on a local network, set it to `none`. Passwords and cookies then travel unencrypted.
- DATA is the folder that it saves in, which has to be on a disk that lasts. After the first start, set DATA_THERE=1, so that it won't start empty if that disk is missing. Back it up with `out/backup --from FOLDER --to NEW_FOLDER`, and never with cp.
- ADMIN_EMAIL and ADMIN_PASSWORD add an admin. Use an address that's yours, since its mail can reset the password. If no admin can sign in, a new address adds another.
- SMTP is the mail relay's HOST:PORT, and SMTP_LOGIN is user:password@HOST if it needs a login. MAIL_FROM is the sender's address, and SITE_URL is where a mail's links lead.
