# Fun Even When You Lose

A family's game night ratings. A parent records who played and who won, and each player gives their
own mark from 1 to 5. For tonight's players, the app ranks the games by how much they've enjoyed
losing, shows which are fun only for the winner, and warns when someone has won three times running.
That ranking goes by "All time", or by the "Last 12 months" if they'd rather.

    stet run --watch    # serves it at http://127.0.0.1:8081, and needs Node 22.15 or later
    stet test           # runs the tests
    stet prove          # checks the proofs

On your own machine it needs no settings. Create an account and start a family, and then give the
others the code on your Family screen. Children join with a username, and need no email address. One
server can hold many families. NOTES.md says who may do what.

A sign-in lasts 30 days, even while it's in use. Your account screen shows the username or email address
that you sign in with. If a child has forgotten their username, a parent can read it on the Family screen.

With one phone, each person first chooses a picture code on their account screen. "Pass it round" on a
play's screen then lets everyone give their own mark by tapping their name, a face and four pictures.

## What's proved
The proofs are about calls that return. They take Stet's store and accounts on trust, including who
is signed in, and that a newer id sorts after an older one. What the page sends and draws is only
tested.

A *play* is one game, played once. A *round* is one phone being passed round for a play's marks. When a
parent sets someone's password, their name and the marks that they've given so far are *sealed*.

**For every change that the server saves,** including any that's added later (src/rules.stet). These are
also checked at each save. They say nothing of what was saved before a rule existed.
- Only those who played can mark a play.
- A mark can be changed or removed only from its giver's own account, while they're in the family. A
  sealed mark never changes.
- Someone else's account can give your mark only if it's missing, they're in your family, and your picture
  code is entered while it isn't locked. The mark then records whose device it was.
- Only your own account chooses or removes your code, or ends its lock. The exception is that a parent's
  setting your password always erases it. Only your family can count a try against it.
- While someone's mark is there, its play can't be deleted or moved to another game, and they can't
  be dropped from it or switched between winning and losing. Its game keeps its name.
- Nor can anyone else change that play's date, so they can't move the mark into or out of the last 12
  months. If the mark is sealed, nobody can. The exception is a date that's now refused, since it's before
  1900 or hasn't begun anywhere. That the date can be changed in the other cases is only tested.
- No game is ever deleted, and nobody who has been let in leaves the family's records.
- Only a family's parents change its games and plays, let people in or change their roles. A play has
  only that family's game and people, and a date in 1900 or later. A family starts with a parent, and
  nobody changes their own role.
- Once a parent has set someone's password, their account changes no mark, play, game, name, code or role
  until it has chosen another. No other account can lift that.
- Each time that a parent sets a password, that parent and the time are recorded. No record is ever
  made up, changed or removed.
- A name can be changed only from its owner's account, and not once it's sealed or while they're
  removed. Nobody takes the name of someone in their family, or is let in with it, and a person's new name
  can be read. Which spellings count as the same name, or as readable, is only tested.

**Passwords** (src/password_help.stet, src/main.stet and package.stet).
- The change that sets someone's password also seals their name and the marks that they've given, and
  makes them choose another. Until they have, they're refused the family's people, games, plays and marks.
- Choosing another replaces only your own password, and only one that a parent set. That the new one
  differs, that it signs you out elsewhere, and that there's no other way back in are only tested.
- The Family screen's list has every time that a parent has set a password, with the right names and time,
  for everyone in the family (src/family.stet). Its order, and that it has nothing else, are only tested.
- Code that sets someone else's password anywhere else, or changes their login, doesn't compile. Two
  other ways to change your own remain, and seal nothing: by giving the old one, and by a link that's
  mailed to the account's own address. That they need those is only tested.

**Picture codes and rounds** (src/picture_code.stet, src/codes.stet, src/round.stet and src/routes.stet).
Two things here are only tested: that the server hands on the pictures and the face that it was sent to the
proved code, and that just one of the 6,561 possible codes matches a saved one.
- Choosing a code takes the password and two equal entries, and saves that code, unlocked. Removing one
  takes the password.
- A player can try their code for a mark just when all of these hold. The mark is missing, and is for that
  round's play. They saw their present result and the game's name. They and the phone's owner are in the
  family. Their code has had under five wrong tries in a row.
- So whether a try is refused doesn't tell if its pictures were right. That the refusal's words don't tell
  either is only tested.
- A right try saves the face and clears the count of wrong tries. A wrong one saves no mark, and adds one to
  the count. Neither touches another mark or code, or ends the round.
- Ending a round takes its owner's password, or their working code, whose tries count in the same way. A new
  way to end one would need its own proof.
- A browser that's in a round is refused every call but the round's own, and signing out. Working out which
  browser sent a call, and which call it is, is only tested. The proofs below are about browsers that
  aren't in a round.

**Invitations** (src/invitation.stet, src/account.stet and src/joining.stet).
- If there's an invitation phrase, nobody gets an account, or is mailed a code to join, without that phrase
  or a family's code. Reading the setting, and finding a family by its code, are only tested.
- Starting a family then takes the phrase. A new way to start one would need its own proof.

**The figures,** from the saved rows to what the server returns (src/reports.stet, against
src/figures.stet).
- The first screen's query answers everyone in the family who hasn't a password to choose. It has each
  game that isn't put away once, and for each game, each of tonight's players once and nobody else.
- A player's losing and winning marks are just those that they gave to that game's plays, by how each
  play went for them.
- With "Last 12 months", those marks and the number of plays come from just the plays that are dated on or
  after today's date a year ago, by the server's clock in UTC. So an older play's marks can't move a score
  or a verdict, and places go by the scores alone. A run of wins counts every play, with either choice.
- A game's score is the plain average of those players' losing averages, to the nearest hundredth, so
  neither winning marks, nor anyone else's, nor playing more often can move it. Each player's average
  is first rounded up to a billionth. The winning average is worked out in the same way.
- Each verdict follows from those two averages, the games are in the order of their scores, and a
  game's place is one more than the number that beat it. The order among games that tie is only tested.
- A run is the number of times that someone has won that game since they last lost it, in the order of
  the plays' dates and then of their recording. A play's own screen gets each winner's run as it stood
  after that play.
- Of the runs that a screen is given, its warnings name each one of three or more, with its own number of
  wins, and no other (site/src/warnings.stet). The first screen leaves out those who are away, and games
  that are put away.
- The figures on the shelf, a game's screen and a person's screen are right in the same way, for all time.
  Which games the shelf and a person's screen list, and in what order, is only tested. So are a game's
  seats, its minutes and the day that it was last played.

**Marks and plays** (src/marks.stet, src/plays.stet and src/history.stet).
- A player in the family can always give or take back their mark, unless it's sealed, they have a
  password to choose, or their result or the game's name has changed since they saw it. It's saved as it
  was given.
- A play's list of players never has a mark beside the wrong name, game or device. That it lists every
  player is only tested.
- After a correction, everyone else's marks for that play are the same, for the same game and results, and
  are in the last 12 months just if they were before. That leaves out a play whose date is now refused.
- A new play that's accepted is saved as it was entered. That a valid one is accepted, and that a correction
  saves what the parent entered, are only tested.

**Privacy** (src/privacy.stet and package.stet).
- Saved data is read for you by src/access.stet, and none of its answers or refusals depends on a family
  that you aren't in. The exceptions are that a code finds its family, and that someone who is waiting
  learns the family's name.
- Code that answers a request by reading that data in any other way doesn't compile.
- The proof names each function in src/access.stet, so a new one has to be added to it. It doesn't
  cover how long a reply takes, new ids, or other people's accounts: anyone can find out that a username or
  an address is taken.
- That file gives you your own username or email address. It gives a parent the username of everyone in their
  family, including those who are waiting or removed, and of nobody else. Of someone who signs in by email,
  it says only that, and a child's list is empty. That the screens get those answers, and that no other reply
  has a username or an address, are only tested (src/logins.tests).

## What's only tested
- That whole replies keep a family's marks, names, games, plays, roles and record of passwords from
  outsiders (src/privacy.tests), and that each route refuses those who may not use it (src/access.tests).
- Joining, roles, names and passwords, against a plain model (src/routes.tests). That covers what
  the generated access tests say that they can't try: `set_role` from those who may not use it, and
  replaying a mailed reset or the choice of a password.
- Codes, locks and rounds, against a plain model (src/round_model.tests). That a round shows the right
  players and no mark, that no code reaches a reply or a log, and that each other route refuses a browser
  that's in a round (src/round.tests, and test/drawn_in_round.py for the pages that the server draws).
- That a refused invitation makes no account or family, and that the phrase reaches no reply, log, mail
  or file (src/invitation.tests).
- Accounts, how long a sign-in lasts, the history's pages, reminders, and all that the page draws. The
  figures there are compared with answers that were worked out by hand (src/season.tests).
- That the choice of period is kept in the address and saves nothing, the words that go with it, and that
  it doesn't push the ranking down on six sizes of phone, in Chromium (src/recent.tests).
- That names of 60 wide letters fit on every screen, in Chromium (src/long_names.tests).
- That no part of a ranked game's card covers another, from 320 px wide, in Chromium (src/narrow.tests).
- That what the first release saved still opens, and its passwords work (test/first_release.py).
- That a family's games have different names, which can be read (src/games.tests).
- That spaces at the ends of a name or a search change no screen, order or choice (src/spaces.tests). Where
  a proof above speaks of a name in a reply, it's the saved one without those spaces.
- Screens that are out of date, people acting at once, lost replies and restarts.
- Twenty years of plays on the built server, with late entries, corrections and marks taken back. Every
  line-up's ranking and runs, for both periods, are compared with exact fractions (test/twenty_years.py).

## What it can't stop
**A parent who sets a child's password could choose the new one in the child's place,** and then give a
mark that the child owes. The app can't tell. The family would see that the password was set, and the
marks that the child had already given stay sealed.

Nor can it tell who is holding a device. Anyone who knows a child's password, or finds them still signed
in, can act as that child. And someone can take a name that only looks like another, such as "Dl" for
"Di", or one that its owner has given up.

**Someone who watches the taps can learn a picture code.** In a round, which anyone in the family can
start, they could then give any mark that its owner still owes. The play's screen would say whose device
it was given on, and its owner could change it until it's sealed. They couldn't change a mark that has
been given, or sign in. But **if it's the code of the phone's owner, they could end the round, and use that
account** for all that doesn't ask for its password. So end a round out of sight, or by your password, and
choose a new code if yours has been seen.

Anyone in the family can lock someone's code with five wrong tries, or take four guesses after each time
that it's used. Whoever has the server's data could work a code out from its hash. And a round guards only
this app in this browser, and not the phone's mail or a password that the browser offers to fill in.

**A child can go back to a password that a parent once set,** and that parent could then sign in as them.
The one that they choose has to differ from the latest, but earlier ones aren't kept, and a later change
of their own isn't compared with any.

**A password that a parent set under the first release goes on working,** so that parent can still mark
as the child, and it isn't on the Family screen's list. Setting it again puts both right.

**A sealed mark fixes its play's date for good,** even if that date is wrong, since the mark can't be taken
back. So put a date right before you set the password of anyone who has marked that play. Only a date that's
now refused, such as one before 1900, can still be given a proper one.

**A family's code can't be changed.** If it gets out, it makes any number of accounts, even with
INVITATION set. They can't start a family, or get into one without a parent.

## Finding your way
Start at src/state.stet, which has the saved data, then src/rules.stet, and src/access.stet, which
says who may see what. src/figures.stet says what the figures have to be. Most other files in src/
export what the screens in site/src/ call, and share/ has what both sides use.

The page uses Stet's look, icons, avatars, data table, pagination, combobox, dialogs, menus and
toasts. The ranking and the history aren't data tables, since each has one fixed order and rows that
aren't columns. Tonight's players are toggles and not a MultiSelect, so that a child can see the
whole family and pick with one tap. The period is the look's segmented buttons and not tabs, since it
filters one ranking, as the players do, and has no panels of its own.

## Putting it online
Stet's pages are experimental.

**Set INVITATION to a long phrase before you go online,** such as six random words. Creating an account then takes that phrase or a family's code, and starting a family takes the phrase. Accounts and families that are already there carry on. Without it, any stranger can start a family and fill the server, and then nobody can save. Give it only to people you trust, since nothing limits how much a family saves. The app doesn't count wrong guesses, so a short phrase could be found.

For a hosting service, run `stet release --verify --target x86_64-linux-gnu` and then `stet deploy docker`, which adds a Dockerfile and out/backup. Ship everything in out/, and give it these settings. `stet doc DEPLOY BACKUPS` has the rest.
- HOST=0.0.0.0 serves other machines, and PORT is 8080 by default. HOSTS lists the names that people call it by, separated by commas, such as notes.example.com or a router's nas.lan or nas.fritz.box. The server refuses any other, apart from an address or a local name such as localhost.
- STET_BEHIND_PROXY=https says that a proxy in front of it handles TLS. With no proxy, as on a local network, set it to `none`. Passwords and cookies then travel unencrypted.
- DATA is the folder that it saves in, which has to be on a disk that lasts. After the first start, set DATA_THERE=1, so that it won't start empty if that disk is missing. Back it up with `out/backup --from FOLDER --to NEW_FOLDER`, and never with cp.
- SMTP is the mail relay's HOST:PORT, and SMTP_LOGIN is user:password@HOST if it needs a login. MAIL_FROM is the sender's address, and SITE_URL is where a mail's links lead. Without these, everyone joins with a username, and a family's only parent has no way to reset a forgotten password.
