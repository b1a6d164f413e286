# Notes

## Open questions
Each of the first three lets someone get round a rule, so please settle them before a release.
- **Who watches the admins?** An admin can't open a complaint that names them. But they can invite a
  second address of their own as a handler, and read it from there. They can also demote its handler,
  or disable its member. The alternative is for a second admin to approve each such change.
- **How does a member tell two people with one name apart?** Today they can't, unless just one is a
  handler. If they pick the wrong Sam, they're told that it's kept from Sam, and the right one can open
  it. The alternatives are unique names, or showing more, such as a membership number.
- **May a member pick their handler by naming all the others?** Today they can, even once a handler has
  started, and nobody checks a name. Limiting that would sometimes leave a real subject able to read.
- **Should a finding stand if its handler is named afterwards?** Today it does, even at the final stage.
  The alternative is to hear that stage again.
- **Should losing a role give up a handler's complaints for good?** Today, one who is restored gets back
  any that nobody took, and no email says that they were free. The alternative is to release them, and
  mail the other handlers.
- **May a member withdraw a complaint, or lose it by not answering?** The brief says that it closes
  *exactly* when every point is accepted or finally decided, so today the answer to both is no.
- **Private from whom?** Working notes are hidden from other handlers too, and not just from the
  member, so that whoever hears an appeal comes to it fresh.
- **What if nobody is left to hear an appeal?** It waits until an admin appoints another handler.
  No rule is ever bent to move it on.
- **Who counts as a member?** Anyone who confirms an email address, so that nobody has to ask the
  committee for leave to complain about it. They can then search the other members' names. Every limit
  is per account, so someone with many addresses can fill the disk, or slow the desk with complaints
  that nobody can remove.
- **Should a photo keep where and when it was taken?** Today it does, since that may be the evidence.
  Any handler who can open it can read those.

## Rules that must always hold
Who may see and do what:
- A **member** makes complaints, opens their own, and accepts or appeals the findings on them.
- A **handler** is a member who can also open other people's complaints, and rule on them.
- An **admin** is a handler who also invites people, gives out roles and disables accounts.

Whatever their role:
1. Nobody rules on a point twice.
2. Nobody can open or change a complaint that names them, or find it in any list or count.
3. Nobody rules on their own complaint.
4. Only the handler who has a complaint rules on it, on every point in dispute, with a reason for each.
5. Only the member who complained accepts or appeals a finding.
6. A point moves up a stage only when it's appealed, and the third stage is final. The points in dispute move up together.
7. A point that's accepted or finally decided never changes.
8. A complaint is closed exactly when every point is accepted or finally decided.
9. Nothing on the record is reworded or removed: no complaint, point, name, finding or appeal.
10. The outcome letter gives the latest finding on every point.
11. A working note is seen only by the handler who wrote it.

## Other rules
- An account can be disabled but never deleted, so that its address stays tied to any complaint that names it.
- A person's name never changes, even if they're invited again, since the record shows them by it.
- A search for a subject offers every handler who matches, everyone with just that name, and up to ten others. Those others need two characters typed.
- A complaint has from 1 to 20 points. It may name anyone else who has an account, or nobody. Only those picked under "Who is it about?" are shut out, and not those whom its words mention.
- Only a handler who is eligible for a stage can take it or assign it, so nobody picks who hears the appeal against their own finding.
- Findings are due 14 days after a complaint or an appeal. Until then, only its handler or an eligible admin can reassign it. After that, any eligible handler can. Being late decides nothing.
- A complaint whose handler is demoted or disabled is free for another to take. No email says so.
- A handler issues all of a stage's findings together. One that upholds a point also says what will be done, which may be less than was sought.
- The member answers all of a stage's findings together, with no deadline. They can appeal a point that was upheld, and the next finding replaces it even if it gives them less.
- There's an outcome letter from the first findings on. It's headed "Outcome so far" until the complaint closes.
- A handler can keep up to 200 working notes on any complaint that they can open, apart from their own. Notes can be added but not edited.
- The member can name more people at any time, and a handler can name themselves. Whoever is named loses the complaint at once, but findings that they've already made stand.
- Whoever is next to act gets an email, with only the reference and a link. A member can make 10 complaints in any 24 hours.
- Until a complaint closes, its member can add up to 20 pictures or PDFs of 10 MB each, and 500 MB across all their complaints. None can be removed.
- Unsent complaints, findings and answers are kept on the device, and erased at sign-out.
