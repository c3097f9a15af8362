# Reviews

## 9 January 2027, at d724a8f
I found three small bugs, all on the page. I found no wrong score, lost mark or leak.

### Bugs, worst first
1. **A game that's added after a search isn't chosen, and the play is refused.** As a parent, open
   "Record a play" and type "ticket" in Game, with no such game on the shelf. Tap "Add a new game", add
   "Ticket to Ride", choose a winner and tap "Record it".
   - Right: the form has Ticket to Ride, and the play is recorded. That's what happens if nothing was
     typed first, and looking for a game is how a parent finds out that it needs adding.
   - Seen: the game goes on the shelf, but the field still says "ticket". "Record it" saves nothing, and
     says "Choose a game from your shelf, or add a new one." It says so until the parent picks the game
     from the list. "Fix a mistake" does the same, with "Jen" and "Jenga". It does work if the search was
     the new game's whole name. I couldn't get it to save the wrong game.
2. **After a search that finds nothing, the first tap on "Add a new game" is lost.** On either of those
   forms, type a name that isn't on the shelf, and go straight from the field to "Add a new game".
   - Right: the dialog opens, as it does from an empty field.
   - Seen: it doesn't open until a second tap. That happened every time, by touch and with a mouse.
3. **On a narrow phone, the verdict is drawn over the number who were counted.** Open the first screen at
   320 px wide, with a game that's "Fun even when you lose" and has "3 of 4 counted".
   - Right: both can be read. NOTES.md says that the ranking tells how many were counted.
   - Seen: they overlap by 48 px, which garbles the count. At 360 px it's 8 px, and from 375 px they're
     clear. The last session noticed this too.

### For the owner to decide
README.md or NOTES.md already gives each of these. I tried them, and each could hurt someone.
- **A parent can take a child's mark out of "Last 12 months" by changing the play's date.** Bo had given
  Uno a losing 5, and Cy a 1, which made 3.00. Ann moved that play back two years, and Bo gave a new one
  another 5. Uno then had 5.00, and was "fun even when you lose". Nothing shows that a date was changed.
  The rule that allows redating is older than this choice. Should a marked play's date be fixed too?
- **A parent can mark as a child, after setting their password.** Ann set Cy's, chose the next in his
  place, and gave a 5 that he owed. His older mark stayed sealed. That account could also go back to the
  password that Ann had set. One that a parent set under the first release gives marks as it is, and isn't
  on the Family screen.
- **The picture code of the phone's owner opens their whole account.** With Ann's four pictures, whoever
  held her phone could end the round, and then change the shelf as a parent.
- **Anyone in a round can lock someone's code,** with five wrong tries.
- **A look-alike name is accepted.** Bo could call himself "Di" with a Cyrillic i, beside the real Di.
- **One person's mark can put a game first.** Catan led with 5.00 and "1 of 4 counted", above a game that
  two had marked. A shorter period makes that more likely.
- **"Last 12 months" warns of old runs.** One screen said both "Bo has won Ludo 3 times running" and, of
  Ludo, "Not played in the last 12 months". This is the open question in NOTES.md.
- **A family's code goes on making accounts,** with INVITATION set, and can't be changed.

Neither page gives these two.
- **Someone who was removed is still asked to act.** A play says that they've still to mark it, and a round
  tells them to sign in and do so. If they have marked it, deleting it says "They have to take it back
  first". They can do neither until they're let back in.
- **A family's name isn't checked as a person's or a game's is.** One that's only U+2800, a blank, or that
  starts with U+202E, which reverses it, is accepted. It can never be changed.

### What I tried
All of it was on the built server, by HTTP and in Chromium.
- **Access:** a visitor and another family, with this family's ids. Getting out of a round by other
  spellings of the path or the cookie, by Back and by other addresses. A username that looks like an email
  address. Invitations.
- **At once, and twice:** 40 wrong codes together, of which five counted. Two parents correcting one play.
  Double taps on a face and on "Let in", from 80 ms apart. Taps half a second apart mark two plays.
- **Faults:** killing the server during a round, a second server on the same data, and a journal that was
  cut short. Recording a play and switching the period while offline, and switching on a slow network.
- **Edges:** plays dated a year ago today, the day before that, and 1900, read from another time zone. Names
  with markup, emoji and Hebrew. Numbers up to 2^63 - 1.
- **Size:** with 500 games and 10,000 plays, the first screen's query takes 0.09 s, for either period.
- **Phones:** against a build from before the ticket, the ranking starts at least 10 px higher in all 162
  cases, which had one to four people and nine sizes of screen.

I didn't try mail, or running behind a proxy.

### What's called proved
In a scratch copy, `stet prove` still passed src/plays.stet, src/round.stet and src/codes.stet with three
planted slips: a correction that ignores the new date, a round that saves 6 minus the face, and a choice of
code that removes the code instead. The committed code has none of them. README.md now says that those
steps are only tested.

## 9 January 2027, a second review, at ccb924e
I looked where the first review didn't, and found three more small bugs, all on the page. I found no wrong
score, lost mark or leak. The code hasn't changed since that review, so its three bugs are still open.

### Bugs, worst first
1. **A space after a game's name hides the game, and the play is refused.** A phone's keyboard adds one
   when a suggested word is tapped. With Uno on the shelf, open "Record a play", type "Uno " in Game, choose
   a winner and tap "Record it".
   - Right: Uno is offered, and the play is recorded, as it is for "Uno". NOTES.md says that names which
     differ only in spaces are the same, and the shelf's own search finds Uno by "Uno ".
   - Seen: no game is offered, and the form says "Choose a game from your shelf, or add a new one."
     "Fix a mistake" offers none either.
   - A name that was saved with such a space goes wrong too. For a game that was added as "Ludo ", typing
     "Ludo" or "Ludo " is refused in the same way until it's picked from the list. The screens say "You won
     at Ludo . Did you have fun?" and, for "Ann ", "Given on Ann 's device". " Yahtzee" comes before Catan
     on the shelf.
2. **"Next page" in the history lands at the foot of that page.** Record 60 plays, open "Plays" at 390 by
   844, scroll down and tap "Next page".
   - Right: it shows the 21st play, which is the one after the last that was read.
   - Seen: it shows the 35th to the 40th, so someone who is paging back for a play passes over 14 of each
     20 unless they scroll up. At 1280 by 800 it shows the 31st to the 40th.
3. **"Rows per page" takes itself away.** With 41 games, open "Games" and set it to 50.
   - Right: the choice stays on the screen, so that it can be changed back.
   - Seen: all 41 games show, and the choice is gone. Loading the page again brings it back.

### For the owner to decide
I tried each of these, and each could hurt someone.
- **A child who forgets their username can't be helped.** No screen shows it, to them or to a parent, so a
  new password is no use. Starting again doesn't work either: after Cy was removed, his new account was
  refused the name "Cy", and the old one's marks no longer count. A sign-in ends after 30 days even while
  it's in use, which neither README.md nor NOTES.md says. Should a parent see the family's usernames?
- **Someone who joined by email has no way back in if mail stops.** With the mail settings taken away, the
  reset form's call said "This site can't send email yet", and a parent was told "They sign in by email, so
  they can reset their own password". The parent gets that answer whether or not the mailbox still works.
- **Two kinds of apostrophe make two games.** "Liar's Dice" and "Liar’s Dice" were both accepted, and
  keyboards differ in which they type. Bo won three times running, across the two, and got no warning. Both
  were ranked. Once they have marks, they can't be merged.
- **Tonight's players and the period are forgotten after each game.** I tapped Di as not here, chose "Last
  12 months", recorded a play by "We played it" and tapped "Tonight". It ranked for all four, and for all
  time. "Cancel" on that form does the same. The ticket asks only that they last through a reload and a
  change of players.
- **A parent can't tell apart two people who ask to join by one name.** Two accounts called "Ed" made two
  identical rows. By NOTES.md, whichever is let in keeps that name even after being removed.
- **Anyone in a round can block its owner's password for a while.** After 14 wrong tries at "End the round",
  the right one was refused. Such tries also stopped the owner from confirming it on another device. Signing
  in still worked, so an owner with no picture code can sign out and in again.

### What I tried
It was on the built server, by HTTP and in Chromium, apart from the 30 days, which were in a scene.
- **Mail,** through a relay on this machine: joining, with INVITATION set too. A wrong code, another
  address's code, one code sent four times at once, and an address that's taken. A reset link that was used
  twice, or after a change of password. Malformed addresses. Refused, deferred and hanging mail among good
  mail, and a restart while the relay was down.
- **Hosting:** behind an https proxy, and by plain http at a name such as nas.lan. Live changes through a
  proxy and across a restart. A proxy that answers 502, or loses the reply to a new play. Calls from
  another site.
- **One device, several people:** an old tab after someone else has signed in, and signing out while the
  server can't be reached. A round whose owner's password is changed or set meanwhile, and one that's left
  for 29 and 31 days. Double taps on a face in a round, at five widths.
- **Changes under an open screen:** being removed or made a child, and a correction while "Delete this play?"
  is showing. Two faces in quick succession on a slow network, and taps before the scripts have loaded.
- **The rest of the page:** the shelf's sorting, search and pages, odd addresses, dark mode, and Thai,
  Persian, Arabic and German browsers.
- **Size:** with 12 people, 300 games and 5,000 plays, the queries for the shelf, a game, a person and the
  history each take at most 40 ms.

I couldn't try the Dockerfile or backups, since `stet deploy docker` needs a tool that this copy of Stet
lacks. Nor did I try a server whose clock goes back, or a mail relay that needs TLS or a login.
