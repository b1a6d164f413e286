# Appeal Point by Point

A complaints desk for an association, written in Stet. A member writes a complaint as numbered points, each with the remedy they want, and can add evidence. A handler upholds or rejects every point, and can first put questions to the member, on the record. The member accepts some findings and appeals others, and only those move up, each time to someone new, as far as a third and final stage. One outcome letter gives the latest finding on every point. If nobody is eligible to hear a complaint, it's stuck, and the admins are told by email and on the People page. NOTES.md has the rules.

    stet build
    SMTP=log ADMIN_NAME=Ann ADMIN_EMAIL=ann@example.com ADMIN_PASSWORD=… tmp/main

Open http://127.0.0.1:8080, sign in, and appoint at least three handlers under People. Members join by themselves. `SMTP=log` prints the mail, with its codes and links. Any admin can demote or disable another.

To check it, run `stet prove --thorough` and `stet test --thorough --scripts`, which needs Chromium, and Node 22.15 or later.

## Limits
- **A blameless namesake is shut out too.** A name can't settle who was meant, so naming someone names everyone else who then has that name. Someone who joins later, or whose name is spelled another way, isn't named, even if it looks the same.
- **The rules hold for accounts, and not people.** An admin who is named can still invite a second address of their own as a handler and read the complaint from there, demote its handler, or disable its member. The check on an admin is that each such change is emailed to the other serving handlers and admins, and to the person concerned. That needs mail to be working, and someone to read it.
- **Anyone can join under another member's name,** and complain under it. Joining checks only the email address, and a case file shows only the name.
- An invitation that was disabled has to be sent again. Enabling the account doesn't bring its link back.
- A member can narrow who hears their complaint by naming handlers, and nobody checks a name.
- **No admin is told of a stuck complaint that names them all,** since none may learn that it exists. That's so of any complaint that's stuck as soon as it's filed.
- **Evidence can be a PDF, or a PNG, JPEG, GIF or WebP picture.** Other pictures, such as HEIC, AVIF and TIFF, are refused. Only a file's first bytes are checked.
- **On a shared computer, press "Sign out".** Otherwise the session stays open for up to 30 days, and after it has ended, the browser still stores any unsent complaint, questions, replies, findings and answers, with the names that were picked and the complaints' references. They stay until their author signs in there and sends them or signs out, or the site's data is cleared, though one that nobody has opened for six months is dropped. No page shows them to another account, but they aren't encrypted, so anyone who uses that browser can read them with its developer tools. A half-typed working note can stay too, and is only offered back for a day. Evidence that was downloaded stays, even after "Sign out".
- Every limit is per account, so someone with many addresses can fill the disk, or slow the desk with complaints that nobody can remove.

## What's proved
The proofs are about the server, but for one about the page. They take Stet's word for how rows are stored and for who is signed in. Most say nothing of a call that panics, and none of one that runs out of time or memory. Such a call saves nothing and gets an error.

A handler or an admin is *serving* unless they're disabled or their invitation is unused. The proofs go by the server's own list of who is serving. That this list follows the accounts isn't proved (see "What's checked at run time").

**What can be saved,** by any mutation, including one that's added later:
- No point has two findings by one account. That's part of a point's type, so it's also checked whenever one is made or loaded.
- A point that's accepted or finally decided never changes, and no complaint, point, subject, question, reply, finding, appeal, file, working note or person's name is reworded or removed.
- The points in dispute move up together, so they're all at the stage that's shown, and waiting for the same thing.
- Only the handler who has a complaint rules on it, in their own name, on every point that awaits a finding. They lose it when they rule or are named.
- Only the handler who has a complaint asks about it, in their own name, on points that await a finding, and twice a stage at most. Only its member replies, once, to the latest round, and before that stage's findings.
- A stage gets no findings and no new round until its latest round has a reply or is 7 days old.
- A complaint is only given to a serving handler, and never to its member, to someone it names, or to someone who has ruled on a point that's still in dispute. None of those three can assign it, and nor can an ordinary member. But its member can narrow the choice by naming handlers, and any admin by changing roles.
- Until it's overdue, only its handler or an admin can reassign it, unless that handler is no longer serving. Working out the due date is only tested.
- Only its member accepts, appeals, names someone else or adds evidence, and a closed complaint takes no evidence. It never names its own member.
- When a member names someone, everyone else who then has that name is named too. Which spellings count as the same name is only tested, here and below.
- Nobody changes a complaint that names them. A working note is only added by its author, who is a handler, and neither the complaint's member nor named in it.

**Who can see what,** for each query that there is today:
- A complaint's case file, letter, evidence and list of eligible handlers go only to its member and to handlers, and never to someone it names. A download is one of that complaint's own files.
- Each file is listed, and handed over for download, under a name that ends as its kind does and has no invisible character that changes the text's direction. Telling its kind from its first bytes, keeping the rest of its name, and the name that reaches the browser are only tested.
- Anyone else who tries its id, to read it or to change it, gets the same refusal as if it didn't exist. For adding evidence, that's only tested.
- A member's list has exactly the complaints that they made, and a handler's desk exactly the others that don't name them. The order, that none comes twice, and what each row says beyond its reference are only tested.
- A search for anyone else's whole name offers that name. It's marked "Handler" exactly when someone who has it, other than the searcher, is serving. Finding a name by part of it or in another case, that it comes once, and how many have it are only tested.
- No query about a complaint, and no list of complaints, depends on anyone else's working notes. No code can give out a saved note except to its author.

**What a request does:**
- A new complaint is saved with its title and points as they were written. Everyone but the member who has a name that's picked, then or later, is saved as named. So is a handler who steps aside, and nobody else is.
- If a complaint awaits findings and hasn't been taken, or has been released, any eligible handler can take it or give it to another. That they can when its handler has been demoted or disabled is only tested.
- Findings and answers are accepted exactly when the right person sends, for the present stage, one for each point that awaits one. Findings have two more conditions: no round is open, and the handler's page has counted every reply. Each verdict, remedy, reason, acceptance and appeal is saved as it was sent, on the point that it was sent for.
- A round is accepted exactly when the complaint's handler sends it for the present stage and the next round, with none open and one left, and it has one question each on one or more points that await a finding. A reply is accepted exactly when the member sends it for the latest round, before any other reply or findings, and it covers just that round's questions. Both are saved as they were sent, and neither changes any point.
- A complaint counts as closed exactly when every point is accepted or has its third finding.
- Whoever may open a complaint gets its case file, with each point's number, words, standing, verdicts, reasons and appeals, and its questions with their replies, marked late exactly when they took 7 days or more. The questions' order, dates and "No reply" are only tested.
- Whoever may open it gets the list of serving handlers, each marked eligible exactly when nothing bars them.
- Whoever may open it gets the letter once every point has a finding. It has every point in order, with its words and standing, and its latest finding's stage, handler, verdict, remedy and reason. It's final exactly when every point is settled. Its date is only tested.
- An admin's list of stuck complaints has exactly those that await findings, have no serving handler who is eligible, and don't name that admin, each with its title and stage. The order, and that none comes twice, are only tested.

**Who is emailed.** The proofs cover the choice of whom to tell. None says that an email is then queued, is worded rightly, or arrives just once. Those are only tested.
- An email about a complaint goes only to an account that isn't disabled, and that could open the complaint just before it was sent.
- When setting a role or disabling an account leaves a complaint without its handler, the server sets out once to tell exactly the serving handlers who are eligible, including the admin who acted. Those requests do that for no other complaint. The same email when a handler is named or steps aside is only tested.
- When a request leaves a complaint newly stuck, the server sets out to tell the admins once. It doesn't for any other complaint. That's proved for filing, answering, naming, stepping aside, setting a role, and disabling or enabling. That no other request can leave a complaint stuck is only tested.
- Those whom it picks are exactly the serving admins who can open the complaint, once each. Leaving out the one who acted is only tested.
- A change to an account calls for an email exactly when it adds a handler or an admin, changes a role, or disables or enables the account. That each request passes on the account as it was before is only tested.
- Those picked for that email are the other serving handlers and admins, and the person concerned unless their invitation is unused, once each. The admin who acted never is. Neither who is picked nor the email's words depend on any complaint.
- Nothing but the admins' three requests, and ADMIN_EMAIL, can invite someone, set a role, or disable or enable an account.

**The page** never sends a complaint, names someone or steps a handler aside until they've said yes to a question. What the question says, and that it lists the people who are then named, are only tested.

## What's checked at run time
Every rule about what can be saved, but for the one on namesakes, is also checked at each change. Before a new release starts on older data, it checks that each complaint's points are in step, that its handler can hear it, and that it doesn't name its member.

Two rules are checked, and aren't proved:
- Only an admin sets someone else's name.
- A person's place on the list of serving handlers agrees with their account. That's checked whenever their role is set, or they're put on the list or taken off it. That the list is updated when someone is disabled, is enabled or accepts an invitation is only tested.

## What's only tested
- That no other reply, count or reference tells a subject that a complaint exists, tells someone who was named later what became of it, or tells anyone that a note exists. How long replies take, and when a screen refreshes, aren't compared.
- That a fair complaint, name, note or file is accepted, and that a complaint can be released or taken over.
- Whole complaints, against a plain model, while people are named, demoted and restored, questions are asked and days pass.
- Which complaints are stuck, and who is emailed that one is stuck or needs a handler, against a second plain model, as people rule, are named, and come and go.
- Any series of changes to accounts, with or without complaints, against the emails that are due.
- Dates, including how questions move the due date, who is due a notice and what it says, that one goes when 7 days end with no reply, the case file's names, accounts, and the limits on complaints, notes and files.
- That the lists open with hundreds of the largest complaints, and that a member's largest requests are answered quickly. The desk still reads every complaint, which takes about 0.1 s for 700 of the largest when new, and as long again for 40 that have had every finding, question and reply at full length. The People page, and demoting or disabling a handler, read only those that await findings, which takes up to about 0.1 s for 400 of the largest, even if they all lose their handler.
- That every kind of email about a complaint goes after an outage or a refusal, of up to 40 days, and that one full mailbox holds up no other.
- People acting at once, lost replies and crashes. An email can go twice if the server dies, or the connection drops, just as the relay takes it.
- That unsent writing outlasts a session, is erased by "Sign out" and isn't shown to another account, against a model of a shared browser.
- The rest of the page, including the letter's wording, and that a form sends what was chosen.

Nothing is hidden from whoever can read the server's disk.

## Reading the code
Start with src/point.stet, src/round.stet and src/complaint.stet, which are the procedure. src/state.stet and src/changes.stet have the rules for saved data, and src/access.stet says who may see and do what. src/steps.stet and src/privacy.stet are only for proofs. src/names.stet says which names are the same, src/file_names.stet what evidence is called, src/notices.stet mails people about complaints, and src/account_alerts.stet about accounts. src/stuck.stet tells the admins when nobody can hear a complaint. The other files in src/ export what the screens in site/src/ call, and share/ has the types that both sides use.

The page uses Stet's look, data_table, uploads, combobox, dialog, menus, toasts and icons. The map of stages isn't a data_table, since it's a drawing with arrows between its stops, and has nothing to sort or filter. Nor are the stuck complaints, which are lines of a warning, in a fixed order. A complaint isn't split into tabs, since a handler needs the points, the evidence and their notes in view together. Questions are written in a part that folds, and not in a dialog, which would cover the points that they're about.

## Putting it online
For a hosting service, run `stet release --verify --target x86_64-linux-gnu` and then `stet deploy docker`, which adds a Dockerfile and out/backup. Ship everything in out/, and give it these settings. `stet doc DEPLOY BACKUPS` has the rest.
- HOST=0.0.0.0 serves other machines, and PORT is 8080 by default. HOSTS lists the names that people call it by, separated by commas, such as notes.example.com or a router's nas.lan or nas.fritz.box. The server refuses any other, apart from an address or a local name such as localhost.
- STET_BEHIND_PROXY=https says that a proxy in front of it handles TLS. With no proxy, as on a local network, set it to `none`. Passwords and cookies then travel unencrypted.
- DATA is the folder that it saves in, which has to be on a disk that lasts. After the first start, set DATA_THERE=1, so that it won't start empty if that disk is missing. Back it up with `out/backup --from FOLDER --to NEW_FOLDER`, and never with cp.
- ADMIN_EMAIL and ADMIN_PASSWORD add an admin, and ADMIN_NAME is the name that members will know them by. Use an address that's yours, since its mail can reset the password. If no admin can sign in, a new address adds another.
- SMTP is the mail relay's HOST:PORT, and SMTP_LOGIN is user:password@HOST if it needs a login. MAIL_FROM is the sender's address, and SITE_URL is where a mail's links lead.
