# Notes

## Rules that must always hold
Who may see and do what:
- Anyone may read every published version of the notice, and create a customer's account.
- Nobody answers for anyone else. A customer sees only their own answers, receipts and record, and someone else's record is refused just as one that doesn't exist is.
- Only editors see or change the draft, publish it, see who is or was covered and whose cover has ended, and read other people's receipts and records. An admin is an editor who also gives out roles.

Names:
- A customer can change no name but their own, and an editor none but their own and customers'.
- A customer changes their own name at most 10 times under each version, and 10 times before the first. The next is refused with "You've changed your name too often. Ask us to correct it." Only a new name that they save as a customer counts, so editors, admins and corrections in People have no limit.
- Changing a name never changes who is covered, anyone's role, how they sign in, or their invitation, and sends no mail.

Invitations:
- Nobody becomes an editor or an admin by an invitation that rests on someone who has since been disabled or demoted. It rests on the admin who last sent it or set its role, and is canceled for good in the same step as they leave, even if it's disabled.
- Ending an invitation never removes an accepted account, or changes a receipt or who is covered.

The notice:
- Versions are numbered 1, 2, 3 and so on, and a published one is never changed or removed.
- The draft has just the data and recipients that its editor typed or picked.
- The version that's published is the draft that its editor reviewed. If the draft has changed since, Publish is refused. If it changes on the review's screen, even after Back, the next Publish is stopped.
- No two purposes in a version, or in the draft, have the same id.

Answers:
- Nobody is covered for a purpose unless their latest answer to it was yes, nor for data, a recipient or a keeping time beyond what their receipt shows.
- An agreement carries forward only while no new version adds data, a recipient or keeping time to its purpose. Each version is compared with the one just before it, so one growth ends an agreement for good, even if a later version drops what was added.
- Nobody is asked again about a purpose that hasn't grown. New words alone don't ask again.
- The version that a question or an outgrown receipt names is the one that ended that customer's agreement: the first after their receipt's in which the purpose grew.
- An answer sent from a notice that has since been replaced is refused, even a withdrawal.
- Nobody's yes is saved for wording that replaced what they were reading, until they've been told. So if a purpose's terms or the notice's opening change on their screen, the next Agree to it saves nothing and says so, unless they reload first, and the one after works. That includes Back, going between Questions and Choices, and a purpose that appears as another leaves the notice. An Agree that's refused because the notice has been replaced counts as being told, for that purpose alone.

Receipts:
- Every recorded answer has a receipt, and receipts are numbered 1, 2, 3 and so on, in one series for the whole ledger.
- A receipt is never changed or removed. It always shows the exact wording that its customer saw, and the name that they had when it was issued.
- No customer can fill the ledger or the server, or stop anyone else from withdrawing. After 100 receipts for one purpose in one version, they can still withdraw, but can't agree until the next version. An account that has reached README.md's limit on a day's calls is refused even its own answers.

Periods of cover:
- A period starts with a yes. It ends at the first withdrawal, version in which the purpose grows, version that removes it, or disabling of the account. Rewording or narrowing doesn't split it.
- Enabling an account starts a new period on the same receipt, if that agreement still stands.
- Events count in the order that they happened, even if they have the same time. If the clock is set back, what happens to a customer's cover counts no earlier than what happened to it before.
- Who was covered at a past time never changes, and each customer's record agrees with it. Unknown disablings aside, it's just what Coverage said then, under the names that people had then.
- Whoever was covered at a given time is either covered now or on that purpose's list of endings after that time, and never both.
- Delete by is the UTC date of the ending plus the months in the last version that covered them, or that month's last day if it's too short. No other version moves it, and the app deletes nothing on that date.

## Other rules that a user would notice
Answering:
- A no stays a no. Someone who declined or withdrew isn't asked again when the purpose grows, and can agree whenever they like.
- A question that's asked again links to the version that ended the agreement, and marks what differs from the version before that. With no addition to mark, it doesn't say that the purpose has grown, but that what was added has since been dropped.
- Repeating a yes that stands makes no second receipt. Any other yes is refused if the customer has had a receipt for that purpose since their screen was drawn. Repeating a no makes a receipt, so that it stops any yes that's still on its way.
- The months say how long data is kept. An agreement doesn't run out by itself.
- If an agreement is outgrown and its purpose is later removed, its receipt goes on naming the version that grew, and doesn't offer "Answer again".

The draft:
- Editors share one draft, which can't be published if it says the same as the current version.
- Names of data and recipients are compared ignoring case, order and spaces at their ends. Any other change to a name counts as an addition, even taking its quotes off.
- In those two lists, Enter keeps what was typed, and adds nothing if that's blank. A suggestion is picked only by a click or the arrow keys, though a name that differs from one only in case may take its spelling.
- A comma or a semicolon ends a name that's typed or pasted, unless it's in double quotes, so a name that has one is shown in quotes while it's being corrected. A pair around the whole name is dropped, unless it was already saved or suggested with them, and any inside it are kept.
- A purpose that's taken out of the notice and added again later is a new purpose. Restoring one that was only removed from the draft puts it back after those that it was published after.
- A purpose that an editor is writing stays on their device until they save or cancel it, even through a sign-out. If someone removes that purpose meanwhile, their text is shown for them to copy, but not its lists of data and recipients.
- If a dialog has unsaved changes, here or in People, Escape or a click beside it asks before discarding them. Cancel doesn't ask.

People:
- Anyone who is signed in can change their own name, with no password. Editors and admins can correct that of anyone whom they may disable, even someone who is disabled or only invited.
- A name isn't blank and has at most 100 characters, and two people may share one. Saving the present name succeeds even after ten changes, and of two corrections the later save stands. An email address can't be changed.
- The present name is the one in the header, People, today's lists and spreadsheets, the lists of endings and the head of a record. Coverage, the draft and the ledger show someone else's correction as it's made, and any other open screen once its user moves on or saves something.
- An invitation is removed a week after it was last sent, and a new role doesn't restart that week. Until then its addressee can't create an account. Once it's removed or canceled they join like anyone else, as a customer under the name that they type.
- Disabling an invitation ends its link for good, so once it's enabled its addressee has to be invited again. While it's disabled it holds its address, even past its week, in which case enabling it removes it.

Coverage, records and the ledger:
- Coverage counts every customer, and any editor who has answered something. It leaves out invitations that haven't been accepted, and disabled accounts, whose owners can't sign in to withdraw.
- A time for Coverage is in UTC and to the minute, and whatever happened up to and at that minute's start counts. A future or malformed one is refused, in a list of endings too. A view of a minute that has only just started waits until it's 2 s old, for changes that are still being saved.
- A past view counts only those who had answered that purpose by then and weren't disabled then, and gives no percentage. Its spreadsheet has a last column, "Covered at". Before version 1, it says that there was no notice.
- Every purpose that was ever published has a list of endings. It has a row for each person who has had a period and isn't covered now, disabled or not, with the latest ending first. The row describes their last period, and has the title in the last version that covered them.
- A time given to that list keeps only the endings after it. The download has all of those, whatever is being searched for.
- A record has every purpose that the customer has answered, in the order that those were first published, under its latest title and with the versions that had it. Its times are in UTC.
- In the ledger, a search for 4 finds that receipt, and also those of anyone with a 4 in their name or address. A receipt is found by the name on it, and by its customer's present name.
