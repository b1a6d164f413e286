# Reviews

## 2027-01-08, at 3c1fb4c
Three bugs, in evidence and in email. I found none in who may open, rule on or answer a complaint, in the letter, or in the list of stuck complaints.

**Tried on the built server, partly from Chromium:** a complaint becoming stuck by naming, demotion and filing; repeats, races and restarts; 35 pairs of names in many scripts; inviting active and disabled accounts again; ADMIN_EMAIL set to a member's address; odd point numbers and text; 200 notes at full length; odd files, and 22 of 10 MB at once, up to the quota; 5,000 complaints (the desk took 0.05 s); and a relay that hangs up.

**Tried in scenes:** forms left open across a stage, a release or being named; removing points around a reload; text that's too long; signing out, and a second person at the same browser; and mail outages of 60 and 84 hours.

### Bugs, worst first
1. **A member can hand the handlers a program or a web page as evidence.**
   - Input: a member attaches `receipt.pdf.bat`, containing `%PDF-1.4\r\necho hello\r\n`, and `receipt.html`, containing `%PDF-1.4\n<script>document.title='script ran'</script>` in a small page. A handler clicks each under Evidence.
   - Right: each is refused, or at least reaches the handler only as a `.pdf`. NOTES.md allows only pictures and PDFs, anyone may join, and handlers are expected to open evidence.
   - Seen: both are accepted, and can never be removed. Chromium saves them as `receipt.pdf.bat` and `receipt.html`, and opening the second ran its script. A third, named `receipt`, U+202E, `fdp.bat`, is shown on the page as ending in `tab.pdf`, and is saved as `receipt_fdp.bat`. A PNG that's named `.html` does get `.png` added.
2. **The email about a stuck complaint is lost if mail is down for over three days.**
   - Input: Hal is an admin who has ruled on a complaint, and only Joe is eligible for stage 3. The relay goes down, the member names Joe, and the relay is back 84 hours later, as after a long weekend.
   - Right: Hal gets the email late. NOTES.md says that the admins get one each time, and that one that's held up still goes. It's never sent again while the complaint stays stuck, so the member can wait for months, which the ticket was meant to end.
   - Seen: Hal had no email ten days later, or after a restart, though the complaint was still stuck and listed. Only the log says "gave up". After an outage of 60 hours it arrives, and emails about accounts arrive after 84.
3. **That email can go twice for one spell, with no crash.** This one is minor.
   - Input: a complaint becomes stuck. The relay takes the whole email, and the connection drops before its `250`.
   - Right: one email, by rule 18 and the ticket, which excuse only a crash.
   - Seen: the relay got it twice, with the same Message-ID, so many mailboxes will hide the second. The server can't know that the first arrived, so the owner may prefer to reword the rule.

### For the owner to decide
I saw each of these. The first four are gaps that README.md or NOTES.md names.
- **A named admin can decide the complaint about herself.** Ann invited a second address as a handler, also called "Ann", and from it opened and rejected a complaint that names her. The others were only emailed "An admin has invited someone as a handler. Person: Ann. Done by: Ann". She can also disable its member, who then can't open it.
- **A stuck complaint that names every admin is in nobody's list or email.** In a club with one admin, that's any stuck complaint about that admin.
- **A name that looks the same may not be.** "Sam Lee" with a zero-width space in it doesn't count as a namesake of "Sam Lee". Nor is someone shut out who joins under the name later.
- **A photo reaches every handler who can open the complaint with its metadata,** which may say where it was taken.
- **Whoever is appointed to hear a stuck complaint isn't told of it.** When Ida set her password, the admins' warning went, and she got no email about the complaint. Ann, who had ruled on it, couldn't assign it to her. So it can go on waiting, with no warning on People.
- **"Name someone" drops a name that's typed but not picked.** With Hal picked and "ida" typed in full, "Name them" names only Hal, and closes with no warning. The form for a new complaint asks first.
- **Some pictures are refused with "Choose a picture or a PDF."** That's so of files that begin as HEIC, AVIF or TIFF do, which phones and scanners make. Nothing says that only PNG, JPEG, GIF and WebP are taken.
