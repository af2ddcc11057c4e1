# Carried in the Same Words

This is a web app for a grain cooperative whose local branches pass resolutions separately. A resolution reaches the annual meeting once enough branches have carried the very same wording, and the app keeps that count.

Each branch's secretary records its votes, on an existing wording or on a variation of their own, one at a time or as a whole meeting's minutes. The app draws each resolution's family tree of wordings, and shows which branches could qualify one by adopting it. The general secretary keeps the list of branches, invites people, and places qualified wordings on the agenda. [NOTES.md](NOTES.md) has the rules.

## From an empty server to a printed agenda
You need Stet, and Node 22.15 or later. Run this in the project's folder. It saves in a new, empty folder, and prints its mail in the terminal.

    DATA=$(mktemp -d) ADMIN_EMAIL=office@example.com ADMIN_PASSWORD=a-long-password stet run --watch

1. Open http://127.0.0.1:8081, and sign in with that address and password. You're the general secretary.
2. Under **Branches**, add `Biggar` and then `Unity`.
3. Under **Meetings**, give the date a week from today as both the day of the meeting and the last day to record votes. Enter `Humboldt` as the place and `2` as the branches needed, and press **Call the meeting**.
4. Under **People**, press **Invite someone**, and invite `Ann`, at `ann@example.com`, as secretary of Biggar. Then invite `Bo`, at `bo@example.com`, as secretary of Unity. The terminal prints a link for each, which leads to the same app on port 8080.
5. Open Ann's link, set the password `a-long-password`, press **Sign in with it**, and sign in as `ann@example.com`.
6. Press **Propose a resolution**. Enter `Grain dryers` as its title, and `That the cooperative buy two grain dryers.` as its words. Tick **Our branch has voted on these words**, give yesterday's date with `12` in favour and `3` against, and press **Propose it**. The wording has "1 of 2" branches.
7. Open Bo's link, and sign in as `bo@example.com` in the same way. Open **Grain dryers**, and press **Record our vote**. Give yesterday's date with `9` in favour and `2` against, and press **Record the vote**. The wording now has "2 of 2", and is marked "Qualified".
8. Press **Sign out**, and sign in as `office@example.com` again. Under **Agenda**, press **Place** and then **Print**.

Below the meeting's day and place, the printed agenda says this.

    1. Grain dryers
    That the cooperative buy two grain dryers.
    Wording A, carried in these words by Biggar and Unity.

## What's proved
`stet prove` shows that these hold for every input. It takes Stet's store and sign-in on trust, and says nothing of a call that panics, which saves nothing.

**The count that the server sends is right, whatever has been saved** (src/count.stet). A branch counts once, toward the wording of a resolution that it most recently carried, unless it has since rescinded that or is closed. Defeats, ties and struck-out votes count for nothing, and no support passes to a variation. Closing or reopening a branch changes no count of a meeting that has been held.

**No call to the server can break these rules** (src/rules.stet). They're about changes, so they don't vouch for what an earlier release saved.
- A secretary changes only their own branch's votes and wordings, and only until the closing day. Only a general secretary changes the branches, their secretaries, a meeting or its agenda.
- A vote is never changed or erased, except to strike it out. A wording isn't edited or withdrawn once it has a vote or a variation.
- A new vote isn't dated in the future, or on or before an earlier meeting's closing day, and its own meeting's closing day can't be moved to before it unless it's struck out.
- A motion to rescind is saved only if its branch counted toward that wording on its day.
- Each vote, strike, closing, reopening and change to a closing day or a number needed is signed by whoever made it, and that signature is never altered.
- No wording is given the same words as another before its meeting. What counts as the same is only tested.
- Only a qualified wording is placed, and a meeting, its placements and their headings don't change once it has been held.

**Votes are saved as the page sent them** (src/votes.stet, src/branch_minutes.stet and src/wordings.stet). Each lands on the words and the branch that the page named, and no other vote is added. A vote that would move its branch by overriding a carried one of the same day is saved only if the page confirmed their order. Apart from that, a secretary's single vote for their own branch, on unchanged words, isn't refused while voting is open, if it's from the past year, keeps the rules above, and is the branch's only standing one of its kind on that wording that day.

**The agenda drops, repeats and reorders nothing** (src/agenda.stet). Its items are just the placed wordings that are qualified now, in their order and their saved words, each with the branches that count toward it. A qualified wording can be placed until its meeting has been held.

**The arithmetic behind each forecast comes true** (share/forecasts.stet and site/src/prospects.stet). That covers which branches could qualify a wording, where new votes will leave a branch, and which wordings will qualify or fall short. It assumes that the votes are accepted, and that nothing else changes first. Giving it the right votes, and putting its answer into words, are only tested.

## What's only tested
`stet test` plays whole seasons through the real server and page, and compares random ones with a plain model of a clerk. These have tests, but no proof.
- Everything that the page draws, prints and sends is only tested, including the example above, check codes, hiding invisible characters, and keeping one branch's unsent typing out of another's forms.
- So is privacy: visitors read nothing, nobody joins uninvited, and only a general secretary sees email addresses.
- So are details such as the record's labels and the reasons for refusals, and that the server accepts the other calls that it should, such as minutes whose lines it would accept one by one.
- So are races, lost replies, crashes, speed under thousands of votes, and opening an earlier release's data.

A few more rules are checked on every call, which saves nothing if it breaks one. A resolution's wordings make one tree, no branch or meeting that's in use is removed, no placed wording is withdrawn, a closed branch has no secretary, and only a general secretary sets someone else's name.

## Its limits

### Whom it trusts
- A general secretary can demote or disable another, and can appoint themselves to each branch in turn and enter its votes, which are marked "(general secretary)".
- A disabled general secretary's invitations still work, even one that makes another general secretary.
- A signature doesn't prove who someone is, since a secretary can take another's name, a general secretary can invite a second account, and no screen shows which account signed.
- Nothing limits what one secretary enters, and 3,000 long wordings made a branch's paper take 18 seconds to open.
- Nobody can take down an abusive wording once it has a vote, even one that's struck out.
- A check code catches an honest edit, but a proposer can make two texts share one in under a minute, with look-alike letters. So compare the words as well as the code.

### Meetings and branches
- If a meeting is put off, and nobody changes its day by that midnight, it counts as held, and its resolutions and votes can't pass to the next.
- A meeting's day can be moved, even to today, with no question and no signed line.
- Closing a branch after voting has closed can sink a wording, for good once the meeting is over, though the form for reopening still says "Its votes count again at once".
- Renaming a branch changes its name even on a past agenda, and nobody signs for it.
- Once a closed branch has been removed, no screen says who closed it, or why.
- A reason or a branch's name can be just an invisible mark such as U+200E, and a title or its words just a control character, so that it shows nothing.

### Votes
- Of one day's votes, the last to be entered counts. The app asks before one overrides another, and takes the secretary's word, which isn't recorded. It doesn't ask about a vote that moves nothing when it's entered, though that may count once a later day's is struck out. Nor does it find votes that are already out of order, or have the wrong day.
- A vote that was held before a wording was edited is saved on the new words, and the form doesn't say that they've changed since that day.
- A variation that's entered as a new resolution is a resolution of its own, so a branch can count toward both. Once it has any vote, it can't be withdrawn, or entered under the right one.
- If a page is lost with a single vote half typed, a notice quotes it once, even if its secretary has been moved, but it can't be sent from there.
- On plain http, two tabs share one unsent draft.
- Nobody else can save while minutes are judged. 200 lines take under a tenth of a second, but five to ten seconds for a branch that has entered 10,000 votes, and a call that needs over ten is refused.

### What counts as the same words
- Characters that only look alike make a second wording or branch, as a Cyrillic "о" does in place of a Latin "o". So do "½" for "1/2", "´" for an apostrophe, Word's Symbol bullet for "•", and the invisible U+FFF9 to U+FFFC.
- "follows.5%" is the same as "follows. 5%", "to....5%" as "to.... 5%", and ",5" as ", 5". Write "0.5%" to be safe.
- "What's different" also marks line breaks and curly quotation marks, which don't make words different.
- Until it's saved, pasted text is shown in whatever order its invisible marks give.

## Finding your way
The server is in src/, the page is in site/src/, and what both use is in share/. Start with src/count.stet, which has the main rule, and then read state.stet, rules.stet and access.stet beside it. [AGENTS.md](AGENTS.md) says how to make a change.

The page uses Stet's data tables, prose diff, sortable list, dialogs, tabs, menus and toasts. Some of its parts were left. `tree_view` draws an outline of rows that fold, where the family tree needs generations side by side with none hidden. `zoomable` would shrink a deep tree's text to fit, so the tree scrolls instead. The lists of branches and wordings are short enough for a plain select in place of `combobox`, which also gives the minutes a phone's own picker, and nothing needs `panes` or `tooltips`.

## Putting it online
For a hosting service, run `stet release --verify --target x86_64-linux-gnu` and then `stet deploy docker`, which adds a Dockerfile and out/backup. Ship everything in out/, and give it these settings. Back up before an upgrade, since an earlier release won't start on data that has a signer's name, a heading, a list of changes or a closed or reopened branch, or a vote that this one saved. `stet doc DEPLOY BACKUPS` has the rest. The Dockerfile and out/backup haven't been tried with this app.
- HOST=0.0.0.0 serves other machines, and PORT is 8080 by default. HOSTS lists the names that people call it by, separated by commas, such as notes.example.com or a router's nas.lan or nas.fritz.box. The server refuses any other, apart from an address or a local name such as localhost.
- STET_BEHIND_PROXY=https says that a proxy in front of it handles TLS. With no proxy, as on a local network, set it to `none`. Passwords and cookies then travel unencrypted.
- DATA is the folder that it saves in, which has to be on a disk that lasts. After the first start, set DATA_THERE=1, so that it won't start empty if that disk is missing. Back it up with `out/backup --from FOLDER --to NEW_FOLDER`, and never with cp.
- ADMIN_EMAIL and ADMIN_PASSWORD add the first general secretary. Use an address that's yours, since its mail can reset the password. Starting with an address that has no account always adds another, which is the way back in if none can sign in.
- SMTP is the mail relay's HOST:PORT, and SMTP_LOGIN is user:password@HOST if it needs a login. MAIL_FROM is the sender's address, and SITE_URL is where a mail's links lead. Nobody can be invited without these. To try a built server on your own machine, SMTP=log prints each mail instead.
