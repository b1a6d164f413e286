# Appeal Point by Point

This is a complaints desk for an association. It's a web app with a server of its own, written in Stet.

A member writes a complaint as numbered points, each with the remedy they want, and can add evidence. A handler upholds or rejects every point, and can first ask the member questions. The member accepts some findings and appeals others. Only the appealed points move up, each time to someone who hasn't ruled on them, as far as a third and final stage. One outcome letter gives the latest finding on every point, and nobody whom a complaint names can open it. NOTES.md has the rules in full.

## Trying it
Build the server and start it from the project's top folder:

    stet build
    SMTP=log ADMIN_NAME=Ann ADMIN_EMAIL=ann@example.com ADMIN_PASSWORD=a-long-password tmp/main

It saves in the folder data/, and `SMTP=log` makes it print each email in place of sending it. Ann is its admin, and an admin is also a handler. Open http://127.0.0.1:8080, and play each person in turn, pressing **Sign out** between them. Give everyone the password `a-long-password`.

1. **Mia joins.** Press **Create an account**, enter `mia@example.com`, `Mia` and the password, and press **Join**. The server prints an email with a code. Enter that, and press **Join** again.
2. **Mia complains.** Press **Make a complaint**, give it the title `The shed`, and fill in point 1. Press **Add another point** and fill in point 2. Press **Send complaint**, and then **Send it**.
3. **Ann rules.** Sign in as `ann@example.com`, open The shed, and press **Take it**. Choose **Reject** on both points, give a reason for each, and press **Issue findings**.
4. **Ann appoints Hal,** since she can't hear an appeal against herself. Under **People**, press **Invite someone**, enter `Hal` and `hal@example.com`, choose the role Handler, and press **Invite**. Open the link that the server prints, enter the password, and press **Set password** and **Sign in with it**.
5. **Mia appeals one point.** Sign in as Mia and open The shed. Choose **Accept** on point 1 and **Appeal** on point 2, say why the finding is wrong, and press **Send answers**.
6. **Hal hears the appeal.** Sign in as Hal, open The shed, and press **Take it**. Only point 2 needs a finding. Choose **Uphold**, give a reason, and press **Grant the remedy sought** and **Issue findings**.
7. **Mia reads her letter.** Sign in as Mia, open The shed, choose **Accept** on point 2, and press **Send answers**. That closes the complaint. Press **Outcome letter**.

The letter is headed "Final outcome: The shed". It says that Ann rejected point 1 at stage 1, and that Hal upheld point 2 at stage 2. Press Ctrl-C to stop the server.

A real desk needs at least three handlers, one for each stage. If nobody is eligible for a complaint, it's stuck, and the admins are told by email and on the People page.

## Limits
- **A blameless namesake is shut out too.** A name can't settle who was meant, so naming someone names everyone else who then has that name. Someone who joins later, or whose name is spelled another way, isn't named, even if it looks the same.
- **The rules hold for accounts, and not people.** An admin who is named can still invite a second address of their own as a handler and read the complaint from there, demote its handler, or disable its member. The check on an admin is that each such change is emailed to the other serving handlers and admins, and to the person concerned. That needs mail to be working, and someone to read it. Any admin can demote or disable another.
- **Anyone can join under another member's name,** and complain under it. Joining checks only the email address, and a case file shows only the name.
- An invitation that was disabled has to be sent again. Enabling the account doesn't bring its link back.
- A member can narrow who hears their complaint by naming handlers, and nobody checks a name.
- **No admin is told of a stuck complaint that names them all,** since none may learn that it exists. That's so of any complaint that's stuck as soon as it's filed.
- **Evidence can be a PDF, or a PNG, JPEG, GIF or WebP picture.** Other pictures, such as HEIC, AVIF and TIFF, are refused. Only a file's first bytes are checked.
- A browser may not save evidence whose name is over 255 bytes, and long names aren't shortened.
- **On a shared computer, press "Sign out".** Otherwise the session stays open for up to 30 days, and after it has ended, the browser still stores any unsent complaint, questions, replies, findings and answers, with the names that were picked and the complaints' references. They stay until their author signs in there and sends them or signs out, or the site's data is cleared, though one that nobody has opened for six months is dropped. No page shows them to another account, but they aren't encrypted, so anyone who uses that browser can read them with its developer tools. A half-typed working note can stay too, and is only offered back for a day. Evidence that was downloaded stays, even after "Sign out".
- Every limit is per account, so someone with many addresses can fill the disk, or slow the desk with complaints that nobody can remove. The desk reads every complaint, which takes about 0.1 s for 700 of the largest.
- Nothing is hidden from whoever can read the server's disk.

## What's proved, and what's only tested
To check it all, run `stet prove --thorough` and then `stet test --thorough --scripts`. The tests need Chromium, and Node 22.15 or later.

The proofs take Stet's word for how rows are stored and for who is signed in. They go by the server's own list of serving handlers, and most say nothing of a call that panics or runs out of time or memory. Such a call saves nothing, and gets an error.

**These are proved:**
- Nobody rules on a point twice, and a complaint is never given to its member or to someone it names.
- A point that's accepted or finally decided never changes, and a complaint is closed exactly when every point is. Nothing on the record is reworded or removed.
- Only the handler who has a complaint asks or rules, and not while the member has time to reply. Only its member replies, accepts or appeals. Each of these is accepted exactly when the procedure allows it, and is saved as it was sent.
- A complaint's case file, letter and evidence go only to its member and to handlers, and never to someone it names. Anyone else who tries to read it is refused as if it didn't exist, and it isn't in their lists. A working note goes only to its author.
- When a member names someone, everyone else who then has that name is named too. Which spellings count as the same name is only tested.
- The letter has every point, with its latest finding. Its date and wording are only tested.
- Evidence is given out under a name that ends as its kind does. Telling its kind, and the name that reaches the browser, are only tested.
- An admin's list of stuck complaints has exactly those that don't name them.
- An email about a complaint goes only to someone who could open it just before it was sent. No complaint affects who is emailed about an account, or what they're told.
- When a complaint's handler is demoted or disabled, the server sets out once to tell exactly those who are eligible.
- The page asks before it sends a complaint, names someone or steps a handler aside. What it asks is only tested.

**These are only checked at run time:** only an admin sets someone else's name, and the list of handlers agrees with an account whenever its role or its place on the list changes.

**These are only tested:**
- Each email is queued for the right people, is worded rightly and outlasts an outage. An email can go twice if the server dies, or the connection drops, just as the relay takes it.
- The list of handlers is updated when someone is disabled, is enabled or accepts an invitation.
- No count, reference or other reply gives away a complaint or a note. How long a reply takes, and when a screen refreshes, aren't compared.
- Due dates, the order of lists, accounts, and the limits on complaints, notes and files follow NOTES.md.
- Whole complaints, changes to accounts and unsent writing agree with plain models.
- The server copes with people acting at once, lost replies, crashes and the largest requests.
- The rest of the page shows and sends what it should.

## Reading the code
Start with src/point.stet, src/round.stet and src/complaint.stet, which are the procedure. src/state.stet and src/changes.stet have the rules for saved data. src/access.stet says who may see and do what, and src/eligibility.stet who can hear a complaint. src/steps.stet and src/privacy.stet are only for proofs.

src/notices.stet emails people about complaints, and src/departures.stet and src/stuck.stet call it when one loses its handler or is stuck. src/account_alerts.stet reports what admins do to accounts. Both kinds of email leave through src/outbox.stet, while src/sign_in_mail.stet sends codes and password links.

Most other files in src/ export what the screens in site/src/ call, and share/ has the types that both sides use. The tests' people and helpers are in src/support/.

The page uses Stet's look, data_table, uploads, combobox, dialog, menus, toasts and icons. The map of stages isn't a data_table, since it's a drawing with arrows between its stops, and has nothing to sort or filter. Nor are the stuck complaints, which are lines of a warning, in a fixed order. A complaint isn't split into tabs, since a handler needs the points, the evidence and their notes in view together. Questions are written in a part that folds, and not in a dialog, which would cover the points that they're about.

## Putting it online
For a hosting service, run `stet release --verify --target x86_64-linux-gnu` and then `stet deploy docker`, which adds a Dockerfile and out/backup. Ship everything in out/, and give it these settings. `stet doc DEPLOY BACKUPS` has the rest.
- HOST=0.0.0.0 serves other machines, and PORT is 8080 by default. HOSTS lists the names that people call it by, separated by commas, such as notes.example.com or a router's nas.lan or nas.fritz.box. The server refuses any other, apart from an address or a local name such as localhost.
- STET_BEHIND_PROXY=https says that a proxy in front of it handles TLS. With no proxy, as on a local network, set it to `none`. Passwords and cookies then travel unencrypted.
- DATA is the folder that it saves in, which has to be on a disk that lasts. After the first start, set DATA_THERE=1, so that it won't start empty if that disk is missing. Back it up with `out/backup --from FOLDER --to NEW_FOLDER`, and never with cp.
- ADMIN_EMAIL and ADMIN_PASSWORD add an admin, and ADMIN_NAME is the name that members will know them by. Use an address that's yours, since its mail can reset the password. If no admin can sign in, a new address adds another.
- SMTP is the mail relay's HOST:PORT, and SMTP_LOGIN is user:password@HOST if it needs a login. MAIL_FROM is the sender's address, and SITE_URL is where a mail's links lead.
