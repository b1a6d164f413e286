# Appeal Point by Point

A complaints desk for an association, written in Stet. A member writes a complaint as numbered points, each with the remedy they want, and can add evidence. A handler upholds or rejects every point. The member accepts some findings and appeals others, and only those move up, each time to someone new, as far as a third and final stage. One outcome letter gives the latest finding on every point. NOTES.md has the rules, and the questions that the brief left open.

    stet build
    SMTP=log ADMIN_NAME=Ann ADMIN_EMAIL=ann@example.com ADMIN_PASSWORD=… tmp/main

Open http://127.0.0.1:8080, sign in, and appoint at least three handlers under People. Members join by themselves. `SMTP=log` prints the mail, with its codes and links. Any admin can demote or disable another.

To check it, run `stet prove --thorough` and `stet test --thorough --scripts`, which needs Node 22.15 or later.

## What's proved
For every mutation, including any that's added later:
- No saved point has two findings by one account. That's part of a point's type, so it's also checked whenever one is made or loaded.
- A point that's accepted or finally decided never changes, and no complaint, point, subject, finding, appeal or file is reworded or removed.
- Only the handler who has a complaint rules on it, in their own name, on every point that awaits a finding. They're never its member.
- A complaint is never given to its member, to someone it names, or to someone who has ruled on a point that's still in dispute.
- Only its member accepts or appeals, and nobody changes a complaint that names them.

For the functions that decide what's shown:
- A complaint opens for its member and for handlers, unless it names them, and for nobody else. The lists leave out those that name the reader. That each query asks these functions for the right person is only tested.
- A complaint counts as closed exactly when every point is accepted or has its third finding.
- The letter that the server sends has every point in order, with its latest verdict, granted remedy and reason.
- Saved working notes can only be looked into for their author.

## What's only tested
- That no reply, count or reference tells a subject that a complaint exists, or tells anyone that a note does. How long replies take, and when a screen refreshes, aren't compared.
- That a fair request is accepted, and that each verdict and answer is saved on the point that it was sent for.
- Who may assign a complaint, the list of eligible handlers, due dates, mail and the limits on files.
- Stale screens, people acting at once, lost replies and crashes.
- All of the page, including the letter's wording.

Nothing is hidden from whoever can read the server's disk.

## Reading the code
Start with src/point.stet and src/complaint.stet, which are the procedure. src/state.stet and src/changes.stet have the rules for saved data, and src/access.stet says who may see and do what. The other files in src/ export what the screens in site/src/ call, and share/ has the types that both sides use.

The page uses Stet's look, data_table, uploads, combobox, dialog, menus, toasts and icons. The map of stages isn't a data_table, since it's a drawing with arrows between its stops, and has nothing to sort or filter. A complaint isn't split into tabs, since a handler needs the points, the evidence and their notes in view together.

## Putting it online
For a hosting service, run `stet release --verify --target x86_64-linux-gnu` and then `stet deploy docker`, which adds a Dockerfile and out/backup. Ship everything in out/, and give it these settings. `stet doc DEPLOY BACKUPS` has the rest.
- HOST=0.0.0.0 serves other machines, and PORT is 8080 by default. HOSTS lists the names that people call it by, separated by commas, such as notes.example.com or a router's nas.lan or nas.fritz.box. The server refuses any other, apart from an address or a local name such as localhost.
- STET_BEHIND_PROXY=https says that a proxy in front of it handles TLS. With no proxy, as on a local network, set it to `none`. Passwords and cookies then travel unencrypted.
- DATA is the folder that it saves in, which has to be on a disk that lasts. After the first start, set DATA_THERE=1, so that it won't start empty if that disk is missing. Back it up with `out/backup --from FOLDER --to NEW_FOLDER`, and never with cp.
- ADMIN_EMAIL and ADMIN_PASSWORD add an admin, and ADMIN_NAME is the name that members will know them by. Use an address that's yours, since its mail can reset the password. If no admin can sign in, a new address adds another.
- SMTP is the mail relay's HOST:PORT, and SMTP_LOGIN is user:password@HOST if it needs a login. MAIL_FROM is the sender's address, and SITE_URL is where a mail's links lead.
