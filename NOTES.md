# Notes

## Open questions
The brief is silent on these. Each says what the app does today.

- **How many branches are enough?** The general secretary sets a number for each annual meeting, and can change it until that meeting has been held.
- **Is "most recently" when a branch met, or when its secretary typed it in?** When it met, so minutes that are entered late don't undo a later decision. Of two votes on one day, the one entered last is the later.
- **Does a defeat take a branch's support away?** No, even if it defeats the wording that it once carried. Only carrying another wording moves it. There's no motion to rescind.
- **What if a wording loses branches after it's placed on the agenda?** It's held back: it has no item number and isn't printed. It returns to its place if it qualifies again.
- **Can two wordings of one resolution both reach the agenda?** Yes, if each has enough branches of its own. The general secretary decides.
- **What happens when a branch closes down?** Nothing yet. One that has a record can't be removed, so it's still listed among those that could adopt a wording.
- **What if a variation is entered as a new resolution by mistake?** A branch can then count toward both. Once it has a vote, even one that's struck out, it can't be withdrawn, and its words can't be entered under the right resolution. The general secretary could be allowed to move it there.
- **Should the agenda print a title that nobody voted on?** Each item is headed by the original wording's title, so a variation that says "Sell every car" is printed under "Buy cars". The general secretary could write the heading instead.
- **Should a screen show that the closing day, or the number of branches needed, was ever different?** None does.
- **Should there be a limit on what one branch enters?** There's none, and no other branch can remove it. So a secretary could bury a resolution in variations, or fill the server, until they're disabled.
- **Should words that are nearly the same be refused too?** They're accepted. So a word processor's dash in place of a hyphen, or a Cyrillic letter that looks like a Latin one, makes a second wording and can split its support. The form could warn of a near match.

## Rules that must always hold

### Who may see and do what
- A visitor sees nothing but the sign-in form. Nobody joins without an invitation.
- A member reads every resolution, wording, vote and agenda, and changes none.
- A branch secretary is a member who acts for one branch. They propose its resolutions and variations, and record its votes.
- Only a general secretary keeps the list of branches, invites people, appoints secretaries, calls the annual meeting and sets its agenda. Only they see email addresses.
- A general secretary records no votes, unless they've also been appointed a branch's secretary.

### Counting
- A branch counts only toward the one wording of a resolution that it most recently carried.
- Support never passes to a variation, or back from one. A branch counts only toward words that it carried itself.
- A wording is qualified while enough branches count toward it.

### The record
- Secretaries record and strike out only their own branch's votes.
- A vote is never changed or erased. A mistaken entry is struck out, with a reason, and stays in view.
- A vote or a strike is signed by whoever entered it, and a new vote is numbered after every other.
- A signature shows the name that its signer had at the time, and "(general secretary)" if they were one then. No later change of name or role alters that.
- A wording can't be edited or withdrawn after any branch has voted on it, even if that vote was lost or has been struck out.
- Only the branch that proposed a wording can edit or withdraw it.
- A wording never changes its place in the family tree.
- The same words are never put before one annual meeting twice, since that would split their support.
- No vote is dated in the future.
- Unless it's struck out, a vote was held after every earlier meeting's closing day, and no later than its own meeting's. So a closing day can't be moved to before one of its meeting's votes, carried or defeated.
- No vote, wording or resolution changes after the closing day.

### The agenda
- Only a qualified wording is placed, only on its own meeting's agenda, and only once.
- A meeting that has been held never changes, and nor does its agenda.

## Other rules that you'd notice
- A motion is carried if more voted for it than against it. A tie is lost.
- Days begin and end by Saskatchewan's clock, which is Central Standard Time all year.
- One annual meeting is being prepared at a time. The next can be called from the day after it, and starts with no resolutions.
- The closing day can be moved, which can reopen voting, but is never after the meeting. A refusal to move it back gives the day of the latest vote.
- A vote that's dated on or before an earlier meeting's closing day is refused with the latest such day, and a resolution or variation that came with it isn't saved.
- A closing day can't be moved once the next meeting has been called, even if the server's clock is set back.
- A vote that an earlier release saved outside those days still counts, and doesn't block a change to its meeting that leaves the closing day alone.
- Spacing and line breaks don't make words different, unless they split a word or a number. Nor do invisible characters, ligatures, no-break hyphens, or the style of quotation marks or of an ellipsis. Capitals and other punctuation do, even a dash in place of a hyphen, or a single quotation mark in place of a double one.
- Two wordings that an earlier release told apart stay apart, each with its own support.
- A wording that has a variation can't be edited or withdrawn either, since the variation was written against it.
- Cancel keeps an unsent resolution or variation on the device. It's back when its form next opens, with a button to discard it.
- Wordings are lettered in the order they were proposed. A withdrawn one's letter isn't used again, and withdrawing the original withdraws the resolution.
- A family tree is drawn 30 generations deep. Later variations are listed beside the 30th, and each names its parent.
- A vote can't be dated more than a year back. One that repeats the branch's last entry for that day and resolution is refused as a double entry.
- Beside the branches that could qualify a wording, a qualified rival is flagged if it would fall short were the missing branches all to come from it.
- A branch can't take a name that reads like another's. Names are compared as wordings are, but capitals don't count.
- A branch can have several secretaries. It can be removed only while it has no secretary, wording or vote.
- Disabling an account ends its appointment as secretary, and enabling it doesn't bring that back. It can't be appointed while it's disabled.
- Branches are shown by their present names, even in an earlier year's record. So is the signer of a vote or a strike that an earlier release saved, with no role.
