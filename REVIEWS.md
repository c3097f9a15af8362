# Reviews

## 9 January 2027, at d724a8f
I found three small bugs, all on the page. I found no wrong score, lost mark or leak.

### Bugs, worst first
1. **A game that's added after a search isn't chosen, and the play is refused.** As a parent, open
   "Record a play" and type "ticket" in Game, with no such game on the shelf. Tap "Add a new game", add
   "Ticket to Ride", choose a winner and tap "Record it".
   - Right: the form has Ticket to Ride, and the play is recorded. That's what happens if nothing was
     typed first, and looking for a game is how a parent finds out that it needs adding.
   - Seen: the game goes on the shelf, but the field still says "ticket". "Record it" saves nothing, and
     says "Choose a game from your shelf, or add a new one." It says so until the parent picks the game
     from the list. "Fix a mistake" does the same, with "Jen" and "Jenga". It does work if the search was
     the new game's whole name. I couldn't get it to save the wrong game.
2. **After a search that finds nothing, the first tap on "Add a new game" is lost.** On either of those
   forms, type a name that isn't on the shelf, and go straight from the field to "Add a new game".
   - Right: the dialog opens, as it does from an empty field.
   - Seen: it doesn't open until a second tap. That happened every time, by touch and with a mouse.
3. **On a narrow phone, the verdict is drawn over the number who were counted.** Open the first screen at
   320 px wide, with a game that's "Fun even when you lose" and has "3 of 4 counted".
   - Right: both can be read. NOTES.md says that the ranking tells how many were counted.
   - Seen: they overlap by 48 px, which garbles the count. At 360 px it's 8 px, and from 375 px they're
     clear. The last session noticed this too.

### For the owner to decide
README.md or NOTES.md already gives each of these. I tried them, and each could hurt someone.
- **A parent can take a child's mark out of "Last 12 months" by changing the play's date.** Bo had given
  Uno a losing 5, and Cy a 1, which made 3.00. Ann moved that play back two years, and Bo gave a new one
  another 5. Uno then had 5.00, and was "fun even when you lose". Nothing shows that a date was changed.
  The rule that allows redating is older than this choice. Should a marked play's date be fixed too?
- **A parent can mark as a child, after setting their password.** Ann set Cy's, chose the next in his
  place, and gave a 5 that he owed. His older mark stayed sealed. That account could also go back to the
  password that Ann had set. One that a parent set under the first release gives marks as it is, and isn't
  on the Family screen.
- **The picture code of the phone's owner opens their whole account.** With Ann's four pictures, whoever
  held her phone could end the round, and then change the shelf as a parent.
- **Anyone in a round can lock someone's code,** with five wrong tries.
- **A look-alike name is accepted.** Bo could call himself "Di" with a Cyrillic i, beside the real Di.
- **One person's mark can put a game first.** Catan led with 5.00 and "1 of 4 counted", above a game that
  two had marked. A shorter period makes that more likely.
- **"Last 12 months" warns of old runs.** One screen said both "Bo has won Ludo 3 times running" and, of
  Ludo, "Not played in the last 12 months". This is the open question in NOTES.md.
- **A family's code goes on making accounts,** with INVITATION set, and can't be changed.

Neither page gives these two.
- **Someone who was removed is still asked to act.** A play says that they've still to mark it, and a round
  tells them to sign in and do so. If they have marked it, deleting it says "They have to take it back
  first". They can do neither until they're let back in.
- **A family's name isn't checked as a person's or a game's is.** One that's only U+2800, a blank, or that
  starts with U+202E, which reverses it, is accepted. It can never be changed.

### What I tried
All of it was on the built server, by HTTP and in Chromium.
- **Access:** a visitor and another family, with this family's ids. Getting out of a round by other
  spellings of the path or the cookie, by Back and by other addresses. A username that looks like an email
  address. Invitations.
- **At once, and twice:** 40 wrong codes together, of which five counted. Two parents correcting one play.
  Double taps on a face and on "Let in", from 80 ms apart. Taps half a second apart mark two plays.
- **Faults:** killing the server during a round, a second server on the same data, and a journal that was
  cut short. Recording a play and switching the period while offline, and switching on a slow network.
- **Edges:** plays dated a year ago today, the day before that, and 1900, read from another time zone. Names
  with markup, emoji and Hebrew. Numbers up to 2^63 - 1.
- **Size:** with 500 games and 10,000 plays, the first screen's query takes 0.09 s, for either period.
- **Phones:** against a build from before the ticket, the ranking starts at least 10 px higher in all 162
  cases, which had one to four people and nine sizes of screen.

I didn't try mail, or running behind a proxy.

### What's called proved
In a scratch copy, `stet prove` still passed src/plays.stet, src/round.stet and src/codes.stet with three
planted slips: a correction that ignores the new date, a round that saves 6 minus the face, and a choice of
code that removes the code instead. The committed code has none of them. README.md now says that those
steps are only tested.
