# Notes

## Open questions
There are none.

## Rules that must always hold

### Who may see and do what
- A visitor sees nothing but the sign-in form. Nobody joins without an invitation.
- A member reads every resolution, wording, vote and agenda, and changes none.
- A branch secretary is a member who acts for one branch. They propose, edit and withdraw only its wordings, and record and strike out only its votes. A general secretary does none of that, unless they've also been appointed a branch's secretary.
- Only a general secretary keeps the list of branches, closes or reopens one, invites people, appoints secretaries, calls the annual meeting, and sets its agenda and the headings on it. Only they see email addresses.

### Counting
- A branch counts only toward the one wording of a resolution that it most recently carried. If it has since carried a motion to rescind that wording, it counts toward none, so rescinding gives no wording support.
- Support never passes to a variation, or back from one. A branch counts only toward words that it carried itself.
- A closed branch has no secretary, has nothing entered or struck out for it, and counts toward no wording, except at a meeting that had been held before it closed. Closing it changes no vote, and gives no wording support.
- A wording is qualified while enough branches count toward it.
- A branch's paper shows each wording's saved words and true count.

### Votes
- A motion to rescind is a vote like any other, but is entered only if its branch counted toward that wording on its day, after that day's earlier entries.
- A vote is never changed or erased, and a new one is numbered after every other. A mistaken entry is struck out, with a reason, and stays in view.
- Minutes are saved whole or not at all, and leave the same record as their lines entered one by one.
- No form moves a branch by overriding its carried vote of that same day without asking.
- A resolution, variation or vote that was typed for one branch never comes back in another's form.
- No vote is dated in the future. Unless it's struck out, it was held after every earlier meeting's closing day, and no later than its own meeting's. So a closing day can't be moved to before one of its meeting's votes, carried or defeated.
- No vote, wording or resolution changes after the closing day.

### Wordings
- A wording can't be edited or withdrawn after any branch has voted on it, even if that vote was lost or has been struck out.
- A wording never changes its place in the family tree.
- An invisible character never changes the order in which a wording reads.
- The same words are never put before one annual meeting twice, since that would split their support.

### Signatures
- A vote or a strike is signed by whoever entered it.
- No branch closes or reopens, and no meeting's closing day or number of branches needed changes, without a signed line in its history. Such a line is never edited or erased.
- A signature shows the name that its signer had at the time, and "(general secretary)" if they were one then. No later change of name or role alters that.

### The agenda
- Only a qualified wording is placed, only on its own meeting's agenda, and only once.
- A heading changes no title or wording.
- A meeting that has been held never changes, and nor does its agenda.

## Other rules that you'd notice

### Votes
- A motion is carried if more voted for it than against it. A tie is lost, and a defeat takes no support away, even from a wording that the branch once carried.
- "Most recently" and "since" go by when a branch met, so minutes that are entered late don't undo a later decision.
- A vote can't be dated more than a year back. One that's dated on or before an earlier meeting's closing day is refused with the latest such day, and a resolution or variation that came with it isn't saved.
- A vote that repeats its branch's last standing entry for that day and resolution is refused as a double entry. So are minutes whose lines on any one resolution repeat the last such entries in order, unless they go on to a further line on it. Notes aren't compared, and a motion to rescind never repeats a vote to adopt.
- A form asks about the order when what's typed would change which wording its branch counts toward, if any, and the branch has a standing, carried entry on that resolution for that day. It names the last such entry, which may be a motion to rescind, and saves only once the secretary ticks that the meeting took the new vote after it. It says that otherwise they should strike out the later entries, and enter them all in order. A tick is for the entry that was named, so a newer one is asked about afresh.
- A wording's screen offers a motion to rescind to any branch that has a standing vote which carried it, and afterwards the branch may carry any wording again. The record labels the motion "To rescind", and the vote that it undid reads "Carried, since rescinded". If late minutes or a strike mean that the branch wasn't then counting toward that wording, the motion reads "Carried, but had no effect". Otherwise the branch is marked "(rescinded it)" among those who could qualify the wording, until it next votes on adopting it.

### Minutes, papers and unsent forms
- Minutes have one day and 1 to 200 lines. Each line is judged as if it were entered alone, after those above it, and a refusal names the first that fails. But they're asked about their order by where they end up, once for each resolution, and their lines aren't asked about each other.
- Once every line is filled in, the form says where the branch will end up on each resolution, and which wordings will become qualified or fall short. It leaves out changes that a later line undoes.
- In minutes of over 25 lines, those that are filled in are folded until "Change" is pressed. They still show their words.
- Any member can print any open branch's paper for the latest annual meeting. It has every wording that isn't unticked, and marks those that the branch counts toward and, until voting closes, those that it would qualify, with any qualified wording that this would leave short. Ticks aren't kept.
- The paper and every form for a vote show a check code, which changes when the words become different ones. A form that was filled in before any edit is stopped once, even if only the title or the spacing changed. A line of minutes is refused until the secretary says that the meeting voted on the new words.
- Cancel keeps an unsent resolution, variation or set of minutes on the device. It's back when its form next opens for the same branch, with a button to discard it, and each of those forms names its branch. A form for a single vote closes if its secretary is moved to another branch, says why, and drops what was typed.

### Wordings
- These don't make words different, and each is shown as it was typed, apart from spacing and invisible characters. Capitals and other punctuation do, even a single quotation mark in place of a double one.
  - Spacing and line breaks, unless they split a word or a number. A full stop directly before a digit is part of that number, unless it directly follows a letter or another full stop.
  - Invisible characters, and the style of quotation marks or of an ellipsis.
  - The kind of dash. A hyphen, any dash, a minus sign and any run of them, however it's spaced, are all one mark.
  - Ligatures, which are "ﬁ" and the rest of its kind, "œ" and "æ". "Œ" and "Æ" are "Oe" and "Ae" before a small letter, and otherwise "OE" and "AE".
- A title and its words are saved as they were typed. They're shown and printed without their invisible characters, apart from the two joiners that Persian and emoji need, and a form for a variation or an edit starts from them as they're shown.
- Wordings are lettered in the order they were proposed. One that has a variation can't be edited or withdrawn. A withdrawn one's letter isn't used again, and withdrawing the original withdraws the resolution.
- A family tree is drawn 30 generations deep. Later variations are listed beside the 30th, and each names its parent.
- Beside the branches that could qualify a wording, a qualified rival is flagged if it would fall short were the missing branches all to come from it.

### Branches and people
- A branch can't take a name that reads like another's, even a closed one's. Names are compared as wordings are, but capitals don't count.
- A branch can have several secretaries. It can be removed only while it has no secretary, wording or vote, whether it's open or closed.
- A branch's screen lists a resolution as carried, and the overview counts the branch as having carried it, only while it counts toward one of its wordings.
- Only an open branch is closed, and only a closed one is reopened. Either needs a reason of up to 200 characters, and takes effect at once. The branch's screen lists each, oldest first, with the day, the reason and the signer. The form for closing names the wordings that will fall short, placed or not, and is stopped once if those change while it's open.
- A closed branch is marked "Closed" in the list, has no paper or minutes, and isn't among those that could qualify a wording, though others can adopt or vary its wordings. A vote of its own that would otherwise count reads "Carried, branch since closed", and counts again once it's reopened. A meeting that has been held keeps each branch as it was at the end of that day, on its agenda and in its record.
- Closing a branch ends its secretaries' appointments, even of those who are only invited, and disabling an account ends that one's. No such appointment can be made meanwhile, and reopening or enabling brings none back.
- The record sets the real mark "(general secretary)" in bold, and never a name that ends in those words.

### Annual meetings
- Days begin and end by Saskatchewan's clock, which is Central Standard Time all year.
- One annual meeting is being prepared at a time. The next can be called from the day after it, and starts with no resolutions.
- The general secretary sets a meeting's number of branches needed and its closing day, and can change them until it has been held, even to reopen voting. The closing day is never after the meeting, and a refusal to move it back gives the day of the latest vote. It can't be moved once the next meeting has been called, even if the server's clock is set back.
- The screen of annual meetings lists each change to those two, oldest first, with the old and new values, its day and its signer. A save that changes both gives two lines.
- A placed wording that loses branches is held back: it has no item number and isn't printed. It returns to its place if it qualifies again.
- Two wordings of one resolution can both reach the agenda, if each has enough branches of its own. The general secretary decides.
- A placed wording can be given a heading of up to 80 characters, even while it's held back. With none, or a blank one, it's headed by its resolution's title. The heading is kept while the item is moved or held back, and forgotten when it's taken off.

### What an earlier release saved
- Its votes count however they're dated, and don't block a change to their meeting that leaves the closing day alone. Two wordings or branches that it told apart stay apart and count as they did, though two such wordings share a check code.
- If it saved no name with a vote or a strike, that shows its signer's present name, with no role. If it saved no line for a change to a meeting, none is listed.
