# Notes

## Open questions
There are none.

## Rules that must always hold

### Who may see and do what
- A visitor sees nothing but the sign-in form. Nobody joins without an invitation.
- A member reads every resolution, wording, vote and agenda, and changes none.
- A branch secretary is a member who acts for one branch. They propose its resolutions and variations, and record its votes.
- Only a general secretary keeps the list of branches, invites people, appoints secretaries, calls the annual meeting, and sets its agenda and the headings on it. Only they see email addresses.
- Only a general secretary closes or reopens a branch, and never without a signed line. A line is never edited or erased.
- A closed branch has no secretary.
- A general secretary records no votes, unless they've also been appointed a branch's secretary.

### Counting
- A branch counts only toward the one wording of a resolution that it most recently carried, unless it has since carried a motion to rescind that wording. Then it counts toward none.
- A branch never counts toward a wording that it has rescinded since last carrying it, and rescinding gives no wording support.
- Support never passes to a variation, or back from one. A branch counts only toward words that it carried itself.
- A closed branch counts toward no wording, except at a meeting that had been held before it closed.
- Closing a branch changes no vote, and gives no wording support.
- A wording is qualified while enough branches count toward it.
- A branch's paper shows each wording's saved words and true count.

### The record
A motion to rescind is a vote like any other.
- A motion to rescind is entered only if its branch counted toward that wording on its day, after that day's earlier entries.
- Minutes are saved whole or not at all, and leave the same record as their lines entered one by one.
- Secretaries record and strike out only their own branch's votes.
- No form moves a branch by overriding its carried vote of that same day without asking.
- A resolution, variation or vote that was typed for one branch never comes back in another's form.
- Nothing is entered or struck out for a branch while it's closed.
- A vote is never changed or erased. A mistaken entry is struck out, with a reason, and stays in view.
- A vote or a strike is signed by whoever entered it, and a new vote is numbered after every other.
- A signature shows the name that its signer had at the time, and "(general secretary)" if they were one then. No later change of name or role alters that.
- A wording can't be edited or withdrawn after any branch has voted on it, even if that vote was lost or has been struck out.
- Only the branch that proposed a wording can edit or withdraw it.
- A wording never changes its place in the family tree.
- An invisible character never changes the order in which a wording reads.
- The same words are never put before one annual meeting twice, since that would split their support.
- No vote is dated in the future.
- Unless it's struck out, a vote was held after every earlier meeting's closing day, and no later than its own meeting's. So a closing day can't be moved to before one of its meeting's votes, carried or defeated.
- No vote, wording or resolution changes after the closing day.
- A meeting's closing day and number of branches needed never change without a signed line in its list of changes. A line is never edited or erased.

### The agenda
- Only a qualified wording is placed, only on its own meeting's agenda, and only once.
- A heading changes no title or wording.
- A meeting that has been held never changes, and nor does its agenda.

## Other rules that you'd notice
- A motion is carried if more voted for it than against it. A tie is lost.
- "Most recently" and "since" go by when a branch met, so minutes that are entered late don't undo a later decision. Of two votes on one day, the one entered last is the later.
- A form asks about the order when what's typed would change which wording of a resolution its branch counts toward, if any, and the branch already has a carried entry on that resolution for that day which isn't struck out. It names the last such entry, which may be a motion to rescind, and saves only once the secretary ticks that the meeting took the new vote after it. It says that otherwise they should strike out the later entries, and enter them all in order.
- Minutes are asked about by where they end up, once for each resolution, and their lines aren't asked about each other. A tick is for the entry that was named, so a newer one is asked about afresh.
- A defeat takes no support away, even from a wording that the branch once carried. It takes carrying another wording, or a motion to rescind. After that a branch may carry any wording again.
- The record labels a motion "To rescind", and the vote that it undid reads "Carried, since rescinded". A carried motion reads "Carried, but had no effect" if late minutes or a strike mean that its branch wasn't then counting toward that wording.
- Among those who could qualify a wording, a branch that rescinded it is marked "(rescinded it)" until it next votes on adopting it. It isn't marked if its motion had no effect.
- A wording's screen offers a motion to rescind to any branch that has a standing vote which carried it, since the motion may be from an earlier day.
- A branch's screen lists a resolution as carried, and the overview counts the branch as having carried it, only while it counts toward one of its wordings.
- Any member can print any open branch's paper for the latest annual meeting. It has every wording that isn't unticked, and marks those that the branch counts toward and, until voting closes, those that it would qualify, with any qualified wording that this would leave short. Ticks aren't kept.
- The paper and every form for a vote show the words' check code. It changes when they do, but not for an edit to a title or to spacing alone. A form that was filled in before such an edit is stopped once all the same.
- Minutes have one day and 1 to 200 lines. Apart from the question of order, each line is judged as if it were entered alone, after those above it, and a refusal names the first that fails.
- In minutes of over 25 lines, those that are filled in are folded until "Change" is pressed. They still show their words.
- A line whose wording has been edited since it was chosen is refused, until the secretary says that the meeting voted on the new words.
- Once every line is filled in, the minutes' form says where the branch will end up on each resolution, and which wordings will become qualified or fall short. It leaves out changes that a later line undoes.
- Minutes are refused as a double entry if their lines on any one resolution repeat, in order, the branch's last standing entries on it for that day. Notes aren't compared. They aren't refused as a whole if they go on to a further line on that resolution, since a meeting can go back to a wording.
- The general secretary sets how many branches are needed for each annual meeting, and can change that until it has been held.
- The screen of annual meetings lists each change to a meeting's closing day or number needed, oldest first, with the old and new values, its day and its signer. A save that changes both gives two lines, and other changes give none. Nor do those that were made under an earlier release.
- A placed wording that loses branches is held back: it has no item number and isn't printed. It returns to its place if it qualifies again.
- Two wordings of one resolution can both reach the agenda, if each has enough branches of its own. The general secretary decides.
- A placed wording can be given a heading of up to 80 characters, even while it's held back. With none, or a blank one, it's headed by its resolution's title. The heading is kept while the item is moved or held back, and forgotten when it's taken off.
- Days begin and end by Saskatchewan's clock, which is Central Standard Time all year.
- One annual meeting is being prepared at a time. The next can be called from the day after it, and starts with no resolutions.
- The closing day can be moved, which can reopen voting, but is never after the meeting. A refusal to move it back gives the day of the latest vote.
- A vote that's dated on or before an earlier meeting's closing day is refused with the latest such day, and a resolution or variation that came with it isn't saved.
- A closing day can't be moved once the next meeting has been called, even if the server's clock is set back.
- A vote that an earlier release saved still counts, however it's dated, and doesn't block a change to its meeting that leaves the closing day alone.
- Spacing and line breaks don't make words different, unless they split a word or a number. Nor do invisible characters, ligatures, or the style of quotation marks or of an ellipsis. Capitals and other punctuation do, even a single quotation mark in place of a double one.
- The ligatures are "ﬁ" and the rest of its kind, "œ" for "oe", and "æ" for "ae". "Œ" and "Æ" are "Oe" and "Ae" before a small letter, and otherwise "OE" and "AE". Each is shown as it was typed.
- A full stop directly before a digit is part of that number, unless it directly follows a letter or another full stop.
- A title and its words are saved as they were typed, but are shown and printed without their invisible characters, apart from the two joiners that Persian and emoji need. A form for a variation or an edit starts from them as they're shown.
- A hyphen, two hyphens together, any dash and a minus sign are all the same mark, though each is shown as it was typed. So is any run of dashes, however it's spaced.
- Two wordings or branches that an earlier release told apart stay apart, and each counts as it did. Two such wordings have the same check code.
- A variation that's entered as a new resolution by mistake is a resolution of its own, so a branch can count toward both. Once it has a vote, even one that's struck out, it can't be withdrawn, and its words can't be entered under the right resolution.
- There's no limit on what one branch enters, and no other branch can remove it.
- A wording that has a variation can't be edited or withdrawn either, since the variation was written against it.
- Cancel keeps an unsent resolution, variation or set of minutes on the device. It's back when its form next opens for the same branch, with a button to discard it. Each of those forms names its branch.
- If its secretary is moved to another branch, an open form for a single vote closes and says why. What was typed in it is dropped.
- Wordings are lettered in the order they were proposed. A withdrawn one's letter isn't used again, and withdrawing the original withdraws the resolution.
- A family tree is drawn 30 generations deep. Later variations are listed beside the 30th, and each names its parent.
- A vote can't be dated more than a year back. One that repeats the branch's last entry for that day and resolution is refused as a double entry. A motion to rescind never repeats a vote to adopt.
- Beside the branches that could qualify a wording, a qualified rival is flagged if it would fall short were the missing branches all to come from it.
- A branch can't take a name that reads like another's. Names are compared as wordings are, but capitals don't count.
- A branch can have several secretaries. It can be removed only while it has no secretary, wording or vote, whether it's open or closed.
- Closing or reopening a branch needs a reason of up to 200 characters, and takes effect at once. Closing a closed branch, or reopening an open one, is refused. Its screen lists each, oldest first, with the day, the reason and the signer.
- The form for closing a branch names the wordings that will fall short, placed or not. If those change while it's open, it's stopped once. The number of branches needed stays as it is.
- A closed branch is marked "Closed" in the list, keeps its name, and has no paper or minutes. It isn't among those that could qualify a wording. Its wordings stay, for others to adopt or vary.
- A meeting that has been held keeps each branch as it was at the end of the meeting's day. So a branch that closes later is still named on that agenda, and its votes there still read "Carried".
- A closing that comes after the closing day, but before the meeting is over, can still cost a wording its place. No other branch can then make up the loss, unless the closing day is moved.
- A closed branch's vote that would otherwise count reads "Carried, branch since closed", and counts again once it's reopened.
- Closing a branch ends its secretaries' appointments, even of those who are only invited, and reopening doesn't bring them back. Nobody can be appointed or invited as its secretary meanwhile.
- A person's name may end in "(general secretary)". The record sets the real mark in bold, and never a name.
- Disabling an account ends its appointment as secretary, and enabling it doesn't bring that back. It can't be appointed while it's disabled.
- Branches are shown by their present names, even in an earlier year's record. So is the signer of a vote or a strike that an earlier release saved, with no role.
