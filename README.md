# Carried in the Same Words

A grain cooperative's branches pass resolutions separately, and one reaches the annual meeting once enough of them have carried the very same wording. Branch secretaries record their votes here, on an existing wording or on a variation of their own. The app draws each resolution's family tree, marks the words that differ, and shows which branches could qualify a wording by adopting it. The general secretary places qualified wordings on an agenda, puts it in order and prints it.

[NOTES.md](NOTES.md) has the rules, and the questions that the brief left open.

## Starting it
It's written in Stet, and `stet run --watch` and `stet test` need Node 22.15 or later.

    ADMIN_EMAIL=you@example.com ADMIN_PASSWORD=a-long-password stet run --watch

Open http://127.0.0.1:8081 and sign in with those. You're the general secretary, and the first screen has you list the branches, invite their secretaries and call the annual meeting. Invitations are printed in the terminal. The server starts without the two settings too, but then nobody can sign in, since people join only by invitation.

## What's proved
`stet prove` shows these, taking Stet's store on trust.

**No call to the server can break these** (src/rules.stet):
- A secretary records and strikes out only their own branch's votes, and adds, edits and withdraws only its wordings.
- A wording isn't edited or withdrawn once it has any vote, and never moves in its tree.
- A vote is never changed or erased, except to strike it out.
- Only a general secretary changes the branches, their secretaries, a meeting or its agenda.
- No vote is dated after today, no vote or wording changes after the closing day, and a meeting and its placements don't change once it has been held. Working out today's date is only tested.
- A wording is placed on the agenda only if the count finds it qualified at that moment.

**The count is right for any votes and branches, each listed once** (share/tally.stet). Gathering those lists from the saved rows is only tested.
- A branch counts toward the wording that it most recently carried, and no other. Defeats, ties and struck-out votes count for nothing.
- A branch never counts toward words that it didn't carry itself, so no support passes to a variation.
- The count says that one branch could qualify a wording exactly when its carrying that wording now would do so.

## What's only tested
- Everything that the page shows, including the tree, the totals and the lists of branches that could qualify a wording. Page tests read them back against a season that was worked out by hand.
- That the server accepts what it should, and explains what it refuses. Random seasons are played through it, and its counts and agenda are compared with a plain model's.
- That visitors read nothing, and that only a general secretary sees email addresses. No table is private, since every member may read every row.
- Races, screens that are out of date, lost replies, crashes and restarts.
- That the same words aren't entered twice, that wordings make a tree, and that a branch in use isn't removed. These are also checked on every change.

A general secretary is trusted. They can appoint themselves a branch's secretary, and can demote or disable another general secretary. Each vote shows who entered it.

## Finding your way
- src/ is the server. Start with state.stet, rules.stet and access.stet. Most other files export what one part of the page calls.
- share/ has what both sides use, such as the count.
- site/src/ is the page. It uses Stet's data tables, prose diff, sortable list, dialogs, tabs, menus and toasts.

Some of Stet's parts were left. `tree_view` draws an outline of rows that fold, where the family tree needs generations side by side with none hidden. `zoomable` would shrink a deep tree's text to fit, so the tree scrolls instead. The lists of branches and wordings are short enough for a plain select in place of `combobox`, and nothing needs `panes` or `tooltips`.

## Putting it online
For a hosting service, run `stet release --verify --target x86_64-linux-gnu` and then `stet deploy docker`, which adds a Dockerfile and out/backup. Ship everything in out/, and give it these settings. `stet doc DEPLOY BACKUPS` has the rest.
- HOST=0.0.0.0 serves other machines, and PORT is 8080 by default. HOSTS lists the names that people call it by, separated by commas, such as notes.example.com or a router's nas.lan or nas.fritz.box. The server refuses any other, apart from an address or a local name such as localhost.
- STET_BEHIND_PROXY=https says that a proxy in front of it handles TLS. With no proxy, as on a local network, set it to `none`. Passwords and cookies then travel unencrypted.
- DATA is the folder that it saves in, which has to be on a disk that lasts. After the first start, set DATA_THERE=1, so that it won't start empty if that disk is missing. Back it up with `out/backup --from FOLDER --to NEW_FOLDER`, and never with cp.
- ADMIN_EMAIL and ADMIN_PASSWORD add the first general secretary. Use an address that's yours, since its mail can reset the password. If no general secretary can sign in, a new address adds another.
- SMTP is the mail relay's HOST:PORT, and SMTP_LOGIN is user:password@HOST if it needs a login. MAIL_FROM is the sender's address, and SITE_URL is where a mail's links lead. Nobody can be invited without these. To try a built server on your own machine, SMTP=log prints each mail instead.
