# Reviews

## 2027-01-08, at 3c1fb4c
Three bugs, in evidence and in email. I found none in who may open, rule on or answer a complaint, in the letter, or in the list of stuck complaints.

**Tried on the built server, partly from Chromium:** a complaint becoming stuck by naming, demotion and filing; repeats, races and restarts; 35 pairs of names in many scripts; inviting active and disabled accounts again; ADMIN_EMAIL set to a member's address; odd point numbers and text; 200 notes at full length; odd files, and 22 of 10 MB at once, up to the quota; 5,000 complaints (the desk took 0.05 s); and a relay that hangs up.

**Tried in scenes:** forms left open across a stage, a release or being named; removing points around a reload; text that's too long; signing out, and a second person at the same browser; and mail outages of 60 and 84 hours.

### Bugs, worst first
1. **A member can hand the handlers a program or a web page as evidence.**
   - Input: a member attaches `receipt.pdf.bat`, containing `%PDF-1.4\r\necho hello\r\n`, and `receipt.html`, containing `%PDF-1.4\n<script>document.title='script ran'</script>` in a small page. A handler clicks each under Evidence.
   - Right: each is refused, or at least reaches the handler only as a `.pdf`. NOTES.md allows only pictures and PDFs, anyone may join, and handlers are expected to open evidence.
   - Seen: both are accepted, and can never be removed. Chromium saves them as `receipt.pdf.bat` and `receipt.html`, and opening the second ran its script. A third, named `receipt`, U+202E, `fdp.bat`, is shown on the page as ending in `tab.pdf`, and is saved as `receipt_fdp.bat`. A PNG that's named `.html` does get `.png` added.
2. **The email about a stuck complaint is lost if mail is down for over three days.**
   - Input: Hal is an admin who has ruled on a complaint, and only Joe is eligible for stage 3. The relay goes down, the member names Joe, and the relay is back 84 hours later, as after a long weekend.
   - Right: Hal gets the email late. NOTES.md says that the admins get one each time, and that one that's held up still goes. It's never sent again while the complaint stays stuck, so the member can wait for months, which the ticket was meant to end.
   - Seen: Hal had no email ten days later, or after a restart, though the complaint was still stuck and listed. Only the log says "gave up". After an outage of 60 hours it arrives, and emails about accounts arrive after 84.
3. **That email can go twice for one spell, with no crash.** This one is minor.
   - Input: a complaint becomes stuck. The relay takes the whole email, and the connection drops before its `250`.
   - Right: one email, by rule 18 and the ticket, which excuse only a crash.
   - Seen: the relay got it twice, with the same Message-ID, so many mailboxes will hide the second. The server can't know that the first arrived, so the owner may prefer to reword the rule.

### For the owner to decide
I saw each of these. The first four are gaps that README.md or NOTES.md names.
- **A named admin can decide the complaint about herself.** Ann invited a second address as a handler, also called "Ann", and from it opened and rejected a complaint that names her. The others were only emailed "An admin has invited someone as a handler. Person: Ann. Done by: Ann". She can also disable its member, who then can't open it.
- **A stuck complaint that names every admin is in nobody's list or email.** In a club with one admin, that's any stuck complaint about that admin.
- **A name that looks the same may not be.** "Sam Lee" with a zero-width space in it doesn't count as a namesake of "Sam Lee". Nor is someone shut out who joins under the name later.
- **A photo reaches every handler who can open the complaint with its metadata,** which may say where it was taken.
- **Whoever is appointed to hear a stuck complaint isn't told of it.** When Ida set her password, the admins' warning went, and she got no email about the complaint. Ann, who had ruled on it, couldn't assign it to her. So it can go on waiting, with no warning on People.
- **"Name someone" drops a name that's typed but not picked.** With Hal picked and "ida" typed in full, "Name them" names only Hal, and closes with no warning. The form for a new complaint asks first.
- **Some pictures are refused with "Choose a picture or a PDF."** That's so of files that begin as HEIC, AVIF or TIFF do, which phones and scanners make. Nothing says that only PNG, JPEG, GIF and WebP are taken.

## 2027-01-08, a second review, at 68fd0e5
One new bug, which loses unsent work. This review looked where the first didn't. The code hasn't changed since, so the three bugs above are still open.

**Tried on the built server, partly from Chromium:** Back and Forward between two complaints with findings half written; two tabs with a draft each; changing and resetting a password; Back after signing out; what a subject's open desk receives as the complaint is filed and taken (nothing); an upgrade from 5cca855 with a stuck complaint, drafts and an old page still open; a second server on the same data, and data that's cut short (both refuse to start); a relay that refuses or hangs on one reader (the others' mail isn't held up); 12 odd addresses; 60,000 accounts (a search took 0.2 s); 10 MB of evidence at 60 KB/s, and an upload overtaken by the closing answer; printing a letter of 101 pages, also in dark mode; a phone's width; and browsers set to Arabic, German and Thai.

**Tried in scenes:** a session that expires with a draft unsent; evidence after a restart and 20 days; and an upload whose reply is lost.

**Not tried:** a backup and restore, since `stet deploy docker` needs a tool that wasn't installed.

### Bugs
1. **An unsent complaint or unsent findings are erased when the session ends, though nobody has signed out.**
   - Input: Mia signs in on her own computer. 28 days later she starts a complaint and closes the tab. It's still there when she looks 36 hours later. A day after that she opens the site, is asked to sign in, and does. Nobody else uses the browser.
   - Right: her complaint is back in the form. NOTES.md says that unsent complaints, questions, replies, findings and answers "are kept on the device, and erased at sign-out". She never signed out, and couldn't know that her session was about to end.
   - Seen, in a scene: the form is empty, and the words can't be got back. The page says only "Your last change may not have been saved before you left. Please check." A session ends 30 days after its sign-in, even if it was used the day before, so this catches anyone whose writing spans that day. A handler has 14 days for findings.
   - Also seen, in Chromium: Hal had findings half written on two complaints, closed the tab, and changed his password from another session. When he signed in again, both were gone. Mia lost a draft complaint by resetting her password and pressing "Sign in with it".

### For the owner to decide
I saw each of these. The first three are gaps that README.md or NOTES.md names.
- **A member can drop a handler whose questions she dislikes, and pick the next.** Ida asked a question, and Mia named her. With Sam already named, only Ann was left to hear it. Ida lost the complaint with no email, and nobody can undo a name.
- **Nobody is told that a complaint has lost its handler, unless it's then stuck.** Ann disabled Hal while he had one. Ida was eligible, and was emailed only about Hal's account. It waits until a handler happens to look.
- **One mailbox is enough to get round the limits on an account, and to complain in another member's name.** `eve+0@` to `eve+7@example.com` each joined as "Mia", and together made 80 complaints at once. Ida got 80 emails, and none of the complaints can be removed. The case file says only "Mia", so even an admin can't tell from it which account made it.
- **An email about a complaint is dropped at once if its reader's mailbox is full.** The relay answered `552 5.2.2 mailbox full` to the email about Mia's questions, and the server gave up after that one try, saying so only in its log. Her 7 days run anyway, and the handler may then rule on "No reply". It's worth settling with the first review's bug 2.
- **Typing a whole name and pressing Enter can pick someone else.** Sam Lee is a member and Sam Leeson a handler. In "Name someone", "Sam Lee" and Enter picked Sam Leeson, and a second Enter named him for good. The wrong name is shown between the two presses.
- **"Sign out" erases unsent work without asking.** NOTES.md says that it's erased, but the page doesn't, while removing a single point asks first.
- **An invitation that's disabled and then enabled is dead.** Its link says that it has expired, "Forgot your password?" sends nothing, and joining is refused. The person has to ask an admin to invite them again.
