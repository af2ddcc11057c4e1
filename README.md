# Carried in the Same Words

A grain cooperative's branches pass resolutions separately, and one reaches the annual meeting once enough of them have carried the very same wording. Branch secretaries record their votes here, on an existing wording or on a variation of their own, and their motions to rescind. A branch can print a paper of all the business for its own meeting, and then enter that evening's minutes in one form. The app draws each resolution's family tree, marks the words that differ, and shows which branches could qualify a wording by adopting it. The general secretary places qualified wordings on an agenda, gives them headings, puts it in order and prints it. They also close a branch that has shut down, so that it stops counting, and can reopen it.

[NOTES.md](NOTES.md) has the rules, and the questions that the brief left open.

## Starting it
It's written in Stet, and `stet run --watch` and `stet test` need Node 22.15 or later.

    ADMIN_EMAIL=you@example.com ADMIN_PASSWORD=a-long-password stet run --watch

Open http://127.0.0.1:8081 and sign in with those. You're the general secretary, and the first screen has you list the branches, invite their secretaries and call the annual meeting. Invitations are printed in the terminal. The server starts without the two settings too, but then nobody can sign in, since people join only by invitation.

## What's proved
`stet prove` shows these, taking Stet's store and its sign-in on trust. A proof says nothing of a call that panics, which saves nothing. "Today" is whatever the server's clock says, read as Saskatchewan's.

**No call to the server can break these** (src/rules.stet). They're about changes, so they don't vouch for rows that an earlier release saved.
- A secretary records and strikes out only their own branch's votes, and adds, edits and withdraws only its wordings.
- A vote or a strike is signed with the account that entered it, the time, and that account's name and role at the time. A new vote is numbered after every other.
- A motion to rescind, whether carried or not, is saved only if its branch counted toward that wording on its day, after that day's earlier entries. The rules here for votes cover these motions too.
- A vote is never changed or erased, except to strike it out, and a strike is never changed.
- A wording isn't edited or withdrawn once it has any vote or a variation, and never moves in its tree.
- No wording is given the same words as another that's before its meeting, and no branch the same name as another. What counts as the same is only tested.
- Only a secretary adds or removes a resolution. A withdrawn wording's letter isn't used again.
- Only a general secretary changes the branches, their secretaries, a meeting, or its agenda and headings.
- Only a general secretary closes or reopens a branch, and each time adds a line to its history, signed as a vote is. A new line goes last, and none is edited or erased. Only an open branch is closed, and only a closed one is reopened.
- No vote is entered or struck out for a closed branch, and none of its wordings is added, edited or withdrawn. That rests on its having no secretary, which is checked on every appointment, closing and reopening.
- No vote is dated after today, no vote, wording or resolution changes after the closing day, and a meeting, its placements and their headings don't change once it has been held. Its agenda still shows branches by their present names.
- A new vote was held after every earlier meeting's closing day, and no later than its own meeting's. That stays so until it's struck out, however the closing days are moved.
- A closing day isn't moved to before any of its meeting's standing votes, even one that an earlier release saved.
- A meeting's closing day and number needed never change without a line in its list, which has the true old and new values and is signed as a vote is. No other change adds a line, a new one goes last, and none is edited or erased.
- A meeting is called only once every other has been held, and is listed after them. That it's listed last is checked on every call.
- A wording is placed only on its own meeting's agenda, and only if enough branches count toward it at that moment.

**What's accepted is saved as the page sent it** (src/votes.stet, src/branch_minutes.stet, src/wordings.stet and src/closures.stet). That the page sends the words that a secretary read, and the branch that they typed a vote for, is only tested.
- A vote is saved on the very words, and for the branch, that the page sent. No other vote is added or changed.
- Minutes add every one of their lines, in order and numbered as single votes would be, and no other vote. Each is saved on the very words that the page named, going by their SHA-256 fingerprint. That a refusal saves none of them rests on the store.
- A new resolution or variation has the words, and the meeting or parent, that the page sent. A vote that comes with it lands on it, and on nothing else.
- Striking out strikes the vote that was named, with its reason, and no other.
- Closing or reopening adds one line, for the branch that was named and with its reason. Closing also ends just that branch's appointments. Nothing else changes, so no vote does.
- A closing leaves short just the wordings that the page said it would. That the form shows their right titles and letters is only tested.

**No vote overrides one of the same day unasked** (src/votes.stet, src/branch_minutes.stet and src/wordings.stet). That the form asks when it should, names the right entry, and sends its number only once it's ticked, is only tested.
- If a single vote, a motion to rescind, a variation's vote or minutes move their branch on a resolution, and it already had a standing, carried entry on that resolution for that day, they're saved only if the page sent the number of the last such entry.

**Signatures are sent to the page as they were saved** (src/signatures.stet, src/resolutions.stet, src/meetings.stet and src/closures.stet). That the record lists every vote, with its true branch, day and numbers, is only tested.
- A vote, strike or line that has a saved name and role is sent with those, whatever has become of its signer since.
- Every change to a closing day or a number needed is sent, oldest first, with its meeting and its old and new values. So is each of a branch's closings and reopenings, with its reason.

**The count is right for any saved rows** (src/count.stet). That covers each count that the server sends for the overview, a resolution, a paper or the agenda.
- A branch counts once, toward the wording of each resolution that it most recently carried, unless it has since carried a motion to rescind that wording. Then it counts toward none. Defeats, ties and struck-out votes count for nothing.
- A closed branch counts toward no wording. A meeting that has been held goes by whether the branch was closed at the end of that day.
- A closing takes just its own branch from a wording, and gives none support. Neither a closing nor a reopening changes any count of a meeting that has been held.
- A branch never counts toward a wording that it has rescinded since last carrying it, and no wording gains a branch by a motion to rescind.
- A branch never counts toward words that it didn't carry itself, so no support passes to a variation.
- A wording is measured against the number of branches that its own meeting needs.
- A resolution is sent with every one of its wordings, each with its saved words and parent, and with just the branches that are open as of its meeting.
- A paper is sent with every resolution of its meeting, and every one of their wordings with its saved title, words and letter (src/papers.stet).

**"Who could qualify it" comes true** (site/src/prospects.stet and share/forecasts.stet). Each forecast assumes that the vote is accepted, and that nothing else changes first. So a form can promise that a vote dated tomorrow will count, and then have it refused. The proofs cover the working out. That a form starts from the right votes, reads what's typed and puts the answer into the right words is only tested.
- While a wording can still qualify, its screen names every open branch that doesn't count toward it yet, and no other, under the wording that it would leave.
- "Any 2 of these branches" is exact: any two that carry it now will qualify it, and one won't.
- A qualified rival is flagged just when it would fall short if the missing branches all came from it. The number that it would have to lose is exact.
- The vote form is right about whether a vote will move its branch, leave it with no wording or do neither, even if the vote is entered late.
- The form for minutes is right about where they'll leave the branch, and just which wordings will become qualified or fall short.

**The agenda drops, repeats and reorders nothing** (src/agenda.stet).
- Its items are the placed wordings that are qualified now, in their order and in their saved words. The other placed ones are held back, and every other qualified one is listed as waiting.
- Each has its own letter and saved heading, and names just the branches that count toward it.
- Placing puts a wording last. Moving puts it just before the one that was named, or last. Neither, nor taking one off, changes the order of the rest.
- A newly placed wording has no heading, and a move keeps every heading. Only a placed wording is given one, and that changes nothing else. That it's the one that was typed, or none if that was blank, is only tested.

**These aren't refused** (src/votes.stet and src/agenda.stet).
- A secretary's vote on an existing wording is saved as they gave it, if voting is open, the words are still those that they read, it's dated in the past year and after every earlier meeting's closing day, and their branch has no standing vote of that kind on that wording for that day. A motion to rescind also needs the branch to have counted toward that wording then. The one exception is a vote that would override one of the same day, as above, and hasn't been confirmed.
- A qualified wording can be placed until its meeting has been held.

## What's checked as it runs
These are tested, and a change that breaks one saves nothing, but they aren't proved.
- A resolution's wordings make one tree.
- A branch that's in use isn't removed, and nor is a meeting that has resolutions.
- A closed branch has no secretary.
- A placed wording isn't withdrawn.
- Only a general secretary sets someone else's name.

## What's only tested
- All that the page draws, including the tree, the totals, the words around each forecast and the marks "defeated it" and "rescinded it". Page tests read them back against seasons that were worked out by hand. The paper's printout is read back in Chromium.
- Which vote reads "since rescinded" or "branch since closed", and which motion "had no effect".
- That a closed branch is marked, and is offered no paper, minutes, secretary or wording to qualify, and that a paper names the wording that its branch would leave short.
- That minutes are accepted just when their lines would be one by one and they aren't a double entry, once any order is confirmed, that a refusal names the first line that fails, and that unsent minutes are kept. Random evenings are entered both ways, and compared.
- That minutes and variations are asked about only when they have to be. Random votes are sent in every form, and compared with a plain model.
- That nothing which was typed for one branch comes back in another's form. Each form's secretary is moved while it's open, being sent, canceled, reloaded or closed. If a page is lost with a single vote half typed, a notice quotes it once, even after a move, but it can't be sent from there.
- That a title and its words reach every screen, form and refusal without the invisible characters that could change their order.
- That a check code changes with the words, and the order of a paper.
- The rest of each reply: titles, the letters in a tree, the names of proposers, those of signers in what an earlier release saved, which wordings are marked "On agenda", that the overview leaves nothing out, and which meeting is the latest.
- That the server accepts the other calls that it should, and explains what it refuses, such as a double entry, a vote that's over a year old, or the day that a vote or a closing day fell foul of. Random seasons, in some of which branches close and reopen, are played through it, and compared with a plain model.
- That visitors read nothing, that nobody joins uninvited, and that only a general secretary sees email addresses. Scenes are played twice with different addresses, and outsiders have to get the same replies. No table is private, since every member may read every row.
- That the server's replies stay quick after one branch has entered thousands of wordings or votes, and that a tree is drawn however deep it is.
- That a store from an earlier release opens and counts as it did, with votes and wordings that would now be refused.
- Races, screens that are out of date, lost replies, crashes and restarts.

## Its limits

### Whom it trusts
- A general secretary can demote or disable another, and can appoint themselves to each branch in turn and enter its votes, which are marked "(general secretary)".
- A disabled general secretary's invitations still work, even one that makes another general secretary.
- A signature doesn't prove who someone is, since a secretary can take another's name, a general secretary can invite a second account, and no screen shows which account signed.
- Nothing limits what one secretary enters, and 3,000 long wordings made a branch's paper take 18 seconds to open.
- Nobody can take down an abusive wording once it has a vote, even one that's struck out.
- A check code catches an honest edit, but a proposer can make two texts share one in under a minute, with look-alike letters. So compare the words as well as the code.

### Meetings and branches
- If a meeting is put off, and nobody changes its day by that midnight, it counts as held, and its resolutions and votes can't pass to the next.
- A meeting's day can be moved, even to today, with no question and no signed line.
- Closing a branch after voting has closed can sink a wording, for good once the meeting is over, though the form for reopening still says "Its votes count again at once".
- Renaming a branch changes its name even on a past agenda, and nobody signs for it.
- Once a closed branch has been removed, no screen says who closed it, or why.
- A reason or a branch's name can be just an invisible mark such as U+200E, and a title or its words just a control character, so that it shows nothing.

### Votes
- Of one day's votes, the last to be entered counts. The app asks before one overrides another, and takes the secretary's word, which isn't recorded. It doesn't ask about a vote that moves nothing when it's entered, though that may count once a later day's is struck out. Nor does it find votes that are already out of order, or have the wrong day.
- A vote that was held before a wording was edited is saved on the new words, and the form doesn't say that they've changed since that day.
- A variation that's entered as a new resolution is a resolution of its own, so a branch can count toward both. Once it has any vote, it can't be withdrawn, or entered under the right one.
- If a page is lost with a single vote half typed, a notice quotes it once, even if its secretary has been moved, but it can't be sent from there.
- On plain http, two tabs share one unsent draft.
- Nobody else can save while minutes are judged. 200 lines take under a tenth of a second, but five to ten seconds for a branch that has entered 10,000 votes, and a call that needs over ten is refused.

### What counts as the same words
- Characters that only look alike make a second wording or branch, as a Cyrillic "о" does in place of a Latin "o". So do "½" for "1/2", "´" for an apostrophe, Word's Symbol bullet for "•", and the invisible U+FFF9 to U+FFFC.
- "follows.5%" is the same as "follows. 5%", "to....5%" as "to.... 5%", and ",5" as ", 5". Write "0.5%" to be safe.
- "What's different" also marks line breaks and curly quotation marks, which don't make words different.
- Until it's saved, pasted text is shown in whatever order its invisible marks give.

## Finding your way
- src/ is the server. Start with state.stet, rules.stet, count.stet and access.stet. Most other files export what one part of the page calls.
- share/ has what both sides use, such as the count.
- site/src/ is the page. It uses Stet's data tables, prose diff, sortable list, dialogs, tabs, menus and toasts.

Some of Stet's parts were left. `tree_view` draws an outline of rows that fold, where the family tree needs generations side by side with none hidden. `zoomable` would shrink a deep tree's text to fit, so the tree scrolls instead. The lists of branches and wordings are short enough for a plain select in place of `combobox`, which also gives the minutes a phone's own picker, and nothing needs `panes` or `tooltips`.

## Putting it online
For a hosting service, run `stet release --verify --target x86_64-linux-gnu` and then `stet deploy docker`, which adds a Dockerfile and out/backup. Ship everything in out/, and give it these settings. Back up before an upgrade, since an earlier release won't start on data that has a signer's name, a heading, a list of changes or a closed or reopened branch, or a vote that this one saved. `stet doc DEPLOY BACKUPS` has the rest. The Dockerfile and out/backup haven't been tried with this app.
- HOST=0.0.0.0 serves other machines, and PORT is 8080 by default. HOSTS lists the names that people call it by, separated by commas, such as notes.example.com or a router's nas.lan or nas.fritz.box. The server refuses any other, apart from an address or a local name such as localhost.
- STET_BEHIND_PROXY=https says that a proxy in front of it handles TLS. With no proxy, as on a local network, set it to `none`. Passwords and cookies then travel unencrypted.
- DATA is the folder that it saves in, which has to be on a disk that lasts. After the first start, set DATA_THERE=1, so that it won't start empty if that disk is missing. Back it up with `out/backup --from FOLDER --to NEW_FOLDER`, and never with cp.
- ADMIN_EMAIL and ADMIN_PASSWORD add the first general secretary. Use an address that's yours, since its mail can reset the password. Starting with an address that has no account always adds another, which is the way back in if none can sign in.
- SMTP is the mail relay's HOST:PORT, and SMTP_LOGIN is user:password@HOST if it needs a login. MAIL_FROM is the sender's address, and SITE_URL is where a mail's links lead. Nobody can be invited without these. To try a built server on your own machine, SMTP=log prints each mail instead.
