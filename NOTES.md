# Notes

## Open questions
None.

## Rules that must always hold
Who may see and do what:
- A **member** makes complaints, opens their own, and accepts or appeals the findings on them.
- A **handler** is a member who can also open other people's complaints, and rule on them.
- An **admin** is a handler who also invites people, gives out roles and disables accounts.

Whatever their role:
1. Nobody rules on a point twice.
2. Nobody can open or change a complaint that names them, or find it in any list or count.
3. Nobody rules on their own complaint.
4. Only the handler who has a complaint rules on it, on every point in dispute, with a reason for each.
5. Only the member who complained accepts or appeals a finding.
6. A point moves up a stage only when it's appealed, and the third stage is final. The points in dispute move up together.
7. A point that's accepted or finally decided never changes.
8. A complaint is closed exactly when every point is accepted or finally decided.
9. Nothing on the record is reworded or removed: no complaint, point, name, question, reply, finding or appeal.
10. The outcome letter gives the latest finding on every point.
11. A working note is seen only by the handler who wrote it, and not by other handlers.
12. When a member names someone, everyone who then has that name is shut out, except the member, and nobody with a different name is.
13. No email about an account, nor who gets it, depends on any complaint.
14. No finding is issued while the member still has time to reply to a question.
15. Only the handler who has a complaint asks, only on a point that awaits a finding, and only its member replies.
16. No question or reply is shown to anyone who can't open the complaint.
17. A complaint is never listed as stuck while someone is eligible for it, or while it isn't awaiting findings.
18. Nobody is emailed twice about one spell of being stuck, short of a crash just as it's sent, or a connection that drops just as it's taken.
19. Evidence is never listed or downloaded under a name whose ending isn't that of its real kind.
20. Unsent writing outlasts a session's end, is erased by "Sign out", and is never shown to another account.
21. No email about a complaint is given up because mail is down or refused, and none goes to someone who can't open the complaint.

## Other rules
- Anyone who confirms an email address may join, and can then search the other members' names.
- An account can be disabled but never deleted, so that its address stays tied to any complaint that names it.
- A person's name never changes, even if they're invited again, since the record shows them by it.
- An email goes out when an admin invites someone as a handler or an admin, changes a role (also by inviting again), or disables or enables an account. None goes for a new invitation as a member, a refused request, one that changes neither role nor disabling, or an admin whom ADMIN_EMAIL adds.
- That email goes once to each serving handler and admin, and to the person concerned, even if they're disabled. It doesn't go to the admin who acted, or to anyone whose invitation is unused. Who is due it is settled at the change, and it's tried until it goes.
- It gives what changed, the person's name and the admin's, and no address but its reader's. Each name is put on one line, without any characters that can't be printed.
- Names are the same if they differ only in case, accents or extra spaces. Namesakes are named whatever their role, even if they're only invited or are disabled. One who joins later isn't, until the member picks the name again.
- A search for a subject offers every handler's name that matches, the name that was typed in full, and up to ten others. Those others need two characters typed.
- It offers a shared name once, with how many people have it, and marks it "Handler" if any of them is serving. The member counts for neither.
- "Who it's about" shows each name once. If two or more people besides the member have it, it says how many are named, even if that's "1 person".
- A complaint has from 1 to 20 points. It may name anyone else who has an account, or nobody. Only those whose names are picked under "Who is it about?" are shut out, and not those whom its words mention.
- A complaint is never withdrawn and never lapses. One with nobody eligible waits until an admin appoints another handler.
- A complaint is **stuck** while it awaits findings and no serving handler or admin is eligible for its stage, even if a round of questions is open. Someone whose invitation is unused isn't serving.
- Each time that a complaint becomes stuck, the serving admins get an email, with only the reference and a link. That includes an admin who made it, but not one whom it names, or the one whose act left it stuck. One that was stuck before this email existed causes none.
- Who is due that email is settled when the complaint becomes stuck, so someone who is made an admin later gets none. If it's held up, it still goes after the spell has ended, to those who can still open the complaint.
- Nobody is told of a stuck complaint that names every admin, since rule 2 comes first. Its member sees on its page that it's waiting, and can ask an admin to appoint someone.
- The People page counts and lists the stuck complaints that don't name the admin who is looking, including their own. The one that was filed or last appealed earliest comes first, however long it has been stuck.
- Only a handler who is eligible for a stage can take it or assign it, so nobody picks who hears the appeal against their own finding.
- Findings are due 14 days after a complaint or an appeal. Each of that stage's rounds of questions adds as long as it was open, unless it was asked when the complaint was already overdue. Until they're due, only its handler or an eligible admin can reassign it. After that, any eligible handler can. Being late decides nothing.
- A complaint whose handler is made a member or disabled is free for another to take. If they're restored and nobody has taken it, they get it back.
- Each time that a complaint loses its handler in that way, everyone then eligible gets "A complaint needs a handler" once, including the admin who acted. None goes if that handler is then also disabled, demoted or named.
- A round of questions has one question, of up to 2,000 characters, on each of one or more points. A stage has two rounds at most, whoever asks. Asking bars nobody from a later stage.
- The member replies once, to all of a round's questions together, in up to 4,000 characters each. A blank question or reply is refused.
- A round is open until the member replies or 7 days (168 hours) have passed, whatever becomes of its handler. Meanwhile findings and another round are refused.
- After that, a reply is still taken, and marked as late, until a handler rules or asks again. From then on the questions say "No reply". Silence decides nothing.
- Findings are refused if their page hadn't shown the latest reply, and what was typed is kept. A round isn't refused for that. A reply or a round that was written for one round or stage is never taken for another.
- Whoever can open a complaint sees each question and reply under its point, with who wrote it and when. The outcome letter, and its date, take no notice of them.
- While a round is open, the complaint's page and its card give the date to reply by, in place of the findings' due date. The member is told "Your reply is needed", and others "Waiting for a reply", unless it needs a handler.
- A handler issues all of a stage's findings together. One that upholds a point also says what will be done, which may be less than was sought.
- The member answers all of a stage's findings together, with no deadline. They can appeal a point that was upheld, and the next finding replaces it even if it gives them less.
- There's an outcome letter from the first findings on. It's headed "Outcome so far" until the complaint closes.
- A handler can keep up to 200 working notes on any complaint that they can open, apart from their own. Notes can be added but not edited.
- The member can name more people at any time, including any or all of the handlers. A handler who steps aside names only themselves. Whoever is named loses the complaint at once, but findings that they've already made stand.
- "Name someone" asks first. It lists the names that are picked, and says that one which was only typed isn't among them, and that naming can't be undone. Going back keeps the picks and names nobody.
- Whoever is next to act gets an email, with only the reference and a link. A member can make 10 complaints in any 24 hours.
- An email about a complaint is tried until it goes, about every ten minutes at the slowest, and doesn't hold up other people's. It's dropped if, at any try, its reader can't open the complaint. No date moves because it's late.
- The member gets an email for each round. Whoever then has the complaint, or else every eligible handler, gets one when a reply comes, and one when the 7 days end without a reply. That last one is left out if a reply, findings or another round comes before the server has got to it.
- Until a complaint closes, its member can add up to 20 pictures or PDFs of 10 MB each, and 500 MB across all their complaints. None can be removed. A photo is kept as it was sent, with any record of where and when it was taken.
- A file's real kind is told by its first bytes. If its name doesn't end, in either case, as that kind does (`.pdf`, `.png`, `.jpg` or `.jpeg`, `.gif`, `.webp`), it's listed and downloaded with the ending added, which for a JPEG is `.jpg`. Invisible characters that change the text's direction are left out first, and a name with only dots or spaces before its ending gets "file" in front. The record keeps the name that was sent, up to its 255th character.
- Unsent complaints, questions, replies, findings and answers are kept in the browser, for their author's next sign-in there. "Sign out" erases all of that account's, from every screen and tab, without asking, and nobody else's. Nothing else that ends a session erases them, not even "Sign in with it" after setting a password.
