# Reviews
Each says what the app did at the commit that it names. Of the bugs in these two, only the reason that shows nothing is still there. The forms now also ask before a mended typo moves a branch.

## January 8, 2027, at 58d156c
The examples start from `prairie()` in src/season.tests. Today is March 1, a wording needs 3 branches, Rail A has Biggar and Kindersley, and Rail B has Melfort, Tisdale and Unity.

### Bugs, worst first

**1. A vote that was typed for one branch is saved as another's, with no warning.**
- Input: Unity's secretary opens "Make a variation" on Rail B, types new words, ticks "Our branch has voted on these words", and enters February 20, 9–2. Before it's sent, the general secretary closes Unity, and then appoints them Biggar's secretary. The form comes back filled in, and they press "Add the variation".
- Right answer: it's stopped, or they're told that it was typed for Unity. Secretaries record only their own branch's votes, and a branch counts only toward words that it carried itself. The dialog for a single vote is stopped after the same steps, and Unity's unsent minutes don't appear in the new branch's form.
- What it did: it was saved at the first press, as Biggar's variation and Biggar's vote. Biggar left Rail A, which fell from 2 to 1, and counts toward words that it never voted on. The form names no branch, and its only notice was "You typed this earlier, and it hasn't been saved." The vote can be struck out, but the wording then can't be withdrawn.
- "Propose a resolution" does the same, and it needs no closing: type a resolution and its vote, press Cancel, be moved to another branch, and open the form again. I saw that one in Chromium, against the built server.

**2. An edit can change the amount that people read, and keep the check code.**
- Input: Biggar proposes "Raise the levy to $19 a tonne.", and Unity opens its paper, which has the check code HYYR-NLBT. Before any vote is entered, Biggar edits the words to put U+202E (right-to-left override) just before "19", and U+202C just after. Three branches then enter the votes that they took on $19, and it's placed.
- Right answer: either the words still read "$19", or the code changes, or the edit is refused. NOTES.md says that the code changes when the words do, and that invisible characters don't make words different. The code is there so that a secretary can tell that the words are those on their paper.
- What it did: the paper and the form for minutes still gave HYYR-NLBT. Chromium drew the agenda as "Raise the levy to $91 a tonne. Wording A, carried in these words by Biggar, Rosetown and Unity." It takes a secretary who means to cheat, but no search for a matching code.

**3. A reason that shows nothing is accepted.** This one is minor.
- Input: close Unity, with a reason of just U+200E (left-to-right mark). A soft hyphen, U+00AD, is accepted too.
- Right answer: it's refused, as TICKET.md's case 6 says of a blank reason, and as a zero-width space is.
- What it did: Unity was closed, and its line reads "Closed:" with no reason. A branch can likewise be named U+200E, and a resolution's title and words can be U+0001 alone.

### For the owner to decide
README.md or NOTES.md allows each of these. I tried them, and they could hurt someone.
- **Mending a typo can move a branch.** Rosetown's minutes carry Rail A 10–2, and then Rail B 7–4. It strikes out the first line, and enters it again as 10–3. That's now the day's last vote, so Rosetown leaves B, and A qualifies. A second secretary who enters just "Rail A 10–2" again has the same effect, and it isn't called a double entry.
- **A late closing can sink a wording for good** (NOTES.md's open questions). Unity is closed on March 4, after voting has closed, and Rail B is held back. Reopened on March 6, the day after the meeting, it still doesn't count there. Yet the form for reopening says "Its votes count again at once", even after the meeting.
- **Renaming a branch changes a held meeting's agenda,** and nobody signs for it. Renamed after the meeting, Unity is listed there as "Elsewhere".
- **Removing a closed branch hides its signed lines.** Rosetown, which has no votes, was closed and then removed. No screen then says who closed it, or why.
- **Two wordings can look the same.** "Dryers" with a Cyrillic "е" is accepted as a variation, and a branch that carries it is lost to the original.
- **A variation that's entered as a new resolution lets a branch count toward both.** Unity carried a $500 version of Rail that way, under the same title, and still counted toward Rail B.
- **One account can vote for every branch.** A general secretary who appointed themselves to each in turn entered all the votes in the large season below. Each vote has their signature.

### What else I tried, and found right
- On the built server: 200 branches, 240 wordings of up to 6,000 characters, and 24,000 random votes with motions to rescind, 600 strikes and 15 closings. Every count, and every list of wordings that would fall short, matched a model of my own. The calls that I timed took under 0.2 s, but 200 lines of minutes took 2.5 s once their branch had 10,000 votes.
- A stranger, a plain member, a repeated closing, eight copies of the same minutes at once, a general secretary who was demoted or disabled while their closing was still arriving, and `kill -9` and a restart.
- That season in Chromium: the main screens each loaded in under a second, and 200 lines of minutes were typed, reloaded and saved.
- In scenes: unsent minutes after lines were moved or removed, a lost reply, a closing and a new year. A variation whose parent was edited or withdrawn meanwhile. The forms for invitations and duties while their branch closed, inviting a disabled or existing account, and two edits to a meeting that clash.

## January 8, 2027, again, at a2a36f1
This looks where the review above didn't, and doesn't repeat its findings. The code hasn't changed since. The examples start from the same branches and wordings.

### Bugs, worst first
Both are small, and neither gave a wrong count of the votes that were entered.

**1. ".5%" and ". 5%" are taken for the very same words.**
- Input: Biggar proposes "Set the levy as follows .5% of sales.", and Rosetown's paper gives it the check code H2UF-UEJI. Before any vote is entered, Biggar moves one space, to make it "Set the levy as follows. 5% of sales." Unity then tries to enter the first text as a variation.
- Right answer: the code changes, and the variation is accepted. NOTES.md says that spacing makes words different if it splits a number, and this levy is ten times the other.
- What it did: the paper showed the new words with H2UF-UEJI. The variation was refused with "Those are the very words of wording A of “Levy”. Change something, or record your branch's vote on that one." "$.50" and "$. 50" are taken for the same too, though "2.5" and "2. 5" aren't.

**2. The ligature "œ" makes a second wording, and splits its support.**
- Input: Biggar proposes "Que la coopérative achète du boeuf.", and Unity enters it as a variation with "bœuf". Biggar and Melfort carry the first, and Unity the second.
- Right answer: the variation is refused, so that Unity votes on A and qualifies it. NOTES.md says that ligatures don't make words different, and "ﬁ" doesn't.
- What it did: it was accepted, and left A with 2 and B with 1. "æ" and "ae" are told apart too.

### For the owner to decide
README.md or NOTES.md allows each of these. I tried them, and they could hurt someone.
- **A meeting that's put off can't be rescued the next day.** If a storm stops the meeting of March 5, and nobody changes its day by midnight, it counts as held and every change is refused. By NOTES.md the next one starts with no resolutions, and can't take their votes.
- **The meeting's day can be moved with no signed line.** With voting closed, the general secretary moved it from March 5 to that very day, March 2. There was no question and no line, and on March 3 it was held for good.
- **A vote from before an edit is saved on the new words.** Biggar edited "A fee of $10." to "$90" on January 8, and Rosetown then entered a vote of December 1. The form showed the new words and code, but didn't say that they'd been edited since that day.
- **Matching a check code takes seconds, and no fast computer.** README.md's warning is too mild, since a proposer chooses both texts. A script took 20 seconds to find a levy of "19 dollars" and one of "91 dollars", spelled with some Cyrillic look-alikes, that both have XDQ5-GAUY. The paper kept that code through the edit.
- **One secretary can sign as another.** Unity's second secretary took the first one's name, struck out its vote on Rail B, and changed back. The strike has the first one's name, and no screen shows which account it was.
- **A general secretary who's disabled can leave a way back in.** Ann invited another address as a general secretary, and was then disabled. The link still worked, and gave that role.
- **Nobody can take down an abusive wording.** If it's entered with a vote, even one that's then struck out, neither its branch nor a general secretary can withdraw it, and every member reads it. One secretary's script entered 3,000 long ones in 36 seconds, after which another branch's paper took 18 seconds to open.
- **"What's different" marks things that the app says aren't different.** A variation that was pasted with hard line breaks, and added just "not", read "11 paragraphs changed". The word was marked, among 11 marks for split paragraphs. Curly quotation marks are marked as changes too.
- **"½" and "1/2" make two wordings,** as do "Pool's" and "Pool´s", and a bullet and the one that Word's Symbol font uses.

### What else I tried, and found right
- Upgrades: stores that were written by builds of 418088f and 3637201, with twin wordings and branches, and a disabled secretary, where those allowed them. A vote form that was open through the upgrade, unsent minutes and a pending invitation all still worked.
- The store cut short, with a bit flipped or with a file missing, each of which stops the server with a clear message. Its folder reached through a link, and a second server on it.
- Accounts: 300 invitations at a time, odd addresses, old and disabled links, demoting oneself, an open People screen after a demotion, a session that ends under a vote form, and ADMIN_EMAIL set to a disabled, existing or withdrawn account.
- In Chromium: the agenda and a paper printed to PDF from dark mode, with wordings of several pages. Dragging an agenda item while another fell short or it was taken off, reordering minutes, double clicks, odd numbers, text over the limits, widths of 360 to 1,280, a far time zone, and drafts in two tabs and on a shared device. On plain http two tabs share one draft.
- 99 runs of up to 150 random steps on eight screens, with no panic. One run stopped because a line's drag handle moved under the click.
- A screen left open over the closing midnight, and 200 callers polling a season of 12,000 votes, during which a vote took about 10 ms or less.

I couldn't try `stet deploy docker` or out/backup, since the tool that writes them isn't installed here. `stet release --verify` passed, but had no verifier to run.
