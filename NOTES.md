# Notes

## Rules that must always hold
Who may see and do what:
- A **member** makes complaints, and opens their own.
- A **handler** is a member who can also open other people's complaints. One is **serving** unless they're disabled or their invitation is unused.
- An **admin** is a handler who also invites people, gives out roles and disables accounts.

Whatever their role:
1. Nobody rules on a point twice, or on their own complaint.
2. Nobody can open or change a complaint that names them, or find it in any list or count. No question, reply or email about a complaint reaches anyone who can't open it.
3. When a member names someone, everyone who then has that name is shut out, even if they're only invited or are disabled. The member isn't, and nor is anyone with a different name. Names are the same if they differ only in case, accents or extra spaces.
4. Only the handler who has a complaint asks about it or rules on it. They ask only on points that await a finding, and rule on all of those together, with a reason for each.
5. Only the member who complained replies to a question, or accepts or appeals a finding.
6. No finding is issued, and no new round of questions is asked, while a round is **open**. It's open until the member replies or 7 days (168 hours) have passed, whatever becomes of its handler.
7. A point moves up a stage only when it's appealed, and the third stage is final. The points in dispute move up together.
8. A point that's accepted or finally decided never changes, and a complaint is closed exactly when every point is.
9. Nothing on the record is reworded or removed: no complaint, point, name, question, reply, finding, appeal, file or working note.
10. The outcome letter gives the latest finding on every point.
11. A working note is seen only by the handler who wrote it.
12. A complaint is listed as **stuck** only while it awaits findings and no serving handler is eligible, whether or not a round is open. Nobody is emailed twice about one spell of that, short of a crash just as it's sent, or a connection that drops just as it's taken.
13. No email about a complaint is given up because mail is down or refused. It's tried about every ten minutes at the slowest, holds up nobody else's, and moves no date by being late. It's dropped only if, at some try, its reader can't open the complaint.
14. No email about an account, nor who gets it, depends on any complaint.
15. Evidence is listed and downloaded only under a name that ends, in either case, as its real kind does: `.pdf`, `.png`, `.jpg` or `.jpeg`, `.gif` or `.webp`. Invisible characters that change the text's direction are left out, a missing ending is added (`.jpg` for a JPEG), and a name with only dots or spaces before its ending gets "file" in front. The record keeps the name that was sent, up to its 255th character.
16. Unsent writing is never shown to another account, and outlasts every end of a session but "Sign out", even a new password. "Sign out" erases all of that account's, from every screen and tab, without asking, and nobody else's.

## Other rules

### Accounts
- An account can be disabled but never deleted, so that its address stays tied to any complaint that names it. A person's name never changes, even if they're invited again.
- An email goes out when an admin invites someone as a handler or an admin, changes a role (also by inviting again), or disables or enables an account, and for no other change. It gives what changed and the two people's names, each on one line and with only printable characters, and no address but its reader's.
- It goes once to each serving handler, and to the person concerned even if they're disabled, but not to the admin who acted or to anyone whose invitation is unused. Who is due it is settled at the change, and it's tried until it goes.

### Complaining and naming
- A complaint has from 1 to 20 points, and is never withdrawn and never lapses. A member can make 10 in any 24 hours.
- It may name anyone else who has an account, or nobody. Only names that are picked under "Who is it about?" count, and not those in its words.
- Any member can search the others' names. A search offers every handler's name that matches, the name that was typed in full, and up to ten others once two characters are typed.
- A shared name is offered once, with how many people besides the member have it, and is marked "Handler" if any of those is serving. The complaint then shows it once, with how many are named, even if that's "1 person". Picking it again names any namesake who has joined since.
- The member can name more people at any time, and a handler who steps aside names only themselves. Whoever is named loses the complaint at once, but findings that they've already made stand.
- "Name someone" asks first. It lists the names that are picked, and says that one which was only typed isn't among them, and that naming can't be undone. Going back keeps the picks.
- Until a complaint closes, its member can add up to 20 files of 10 MB each, and 500 MB across all their complaints. A photo is kept as it was sent, with any record of where and when it was taken.

### Handling
- Only a handler who is eligible for a stage can take it or assign it, so nobody picks who hears the appeal against their own finding.
- Findings are due 14 days after a complaint or an appeal. Each of that stage's rounds adds as long as it was open, unless it was asked when the complaint was already overdue. Until they're due, only its handler or an eligible admin can reassign it, and after that any eligible handler can. Being late decides nothing.
- A complaint whose handler is made a member or disabled is free for another to take. If they're restored and nobody has taken it, they get it back.
- A handler can add up to 200 working notes to any complaint that they can open, apart from their own.
- A finding that upholds a point also says what will be done, which may be less than was sought.
- The member answers all of a stage's findings together, with no deadline. They can appeal a point that was upheld, and the next finding replaces it even if it gives them less.
- There's an outcome letter from the first findings on, headed "Outcome so far" until the complaint closes. It's dated by the latest findings or answers.

### Questions
- A round has one question, of up to 2,000 characters, on each of one or more points. A stage has two rounds at most, whoever asks, and asking bars nobody from a later stage.
- The member replies once, to all of a round's questions together, in up to 4,000 characters each. A blank question or reply is refused.
- A reply that comes after the 7 days is still taken, and marked as late, until a handler rules or asks again. From then on the questions say "No reply". Silence decides nothing.
- Findings are refused if their page hadn't shown the latest reply, and what was typed is kept. A reply or a round that was written for one round or stage is never taken for another.
- Each question and reply is shown under its point, with who wrote it and when.
- While a round is open, the complaint's page and its card give the date to reply by, in place of the findings' due date. The member is told "Your reply is needed", and others "Waiting for a reply", unless it needs a handler.

### Who is told about a complaint
- Whoever is next to act gets an email, with only the reference and a link, unless it was their own act that made it their turn.
- The member gets one for each round. Whoever then has the complaint, or else everyone eligible, gets one when a reply comes, and one when the 7 days end without a reply. That last one is left out if a reply, findings or another round comes before the server has got to it.
- Each time that a complaint's serving handler is made a member, disabled or named, everyone then eligible gets "A complaint needs a handler" once, including the admin who acted.
- Each time that a complaint becomes stuck, those who are then serving admins and can open it get an email, even if it's their own complaint, but not the one whose act left it stuck. One that's held up still goes after the spell has ended.
- A stuck complaint waits until an admin appoints a handler, and its page says so. The People page counts and lists those that the admin can open, starting with the one that was filed or last appealed earliest.
