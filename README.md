# Fun Even When You Lose

Most people at a game night are going to lose. This web app helps a family find the board games that they
enjoy anyway.

Each time that you play a game, a parent records who played and who won. The app calls that a *play*. Every
player then gives it their own mark, from 1 to 5, and a parent can't change a child's. Next time, the app
ranks your games by how much tonight's players have enjoyed losing them. It also shows which games are fun
only for the winner, and warns when someone has won a game three times running.

## Running it
You need Stet, and Node 22.15 or later. Run this in the project's folder, and then open
http://127.0.0.1:8081 in a browser.

    stet run --watch

On your own machine it needs no settings, and one server can hold many families. To use it from the
family's phones, see [Putting it online](#putting-it-online).

## A first game night
Ann is setting the app up for herself and her son Cy. To follow along, use an ordinary window for Ann and a
private one for Cy.

1. Ann taps **Create an account**. She enters the name "Ann", the username "ann" and a password of at least
   8 characters, and taps **Join**.
2. She enters the family name "The Parks", and taps **Start our family**. Her **Family** screen now shows the
   family's code.
3. Cy creates his own account, with the name "Cy" and the username "cy". He needs no email address. He enters
   the family's code, and taps **Ask to join**.
4. On her Family screen, Ann taps **Let in as a child**.
5. On the **Games** screen, she uses **Add a game** to add Uno, and then Monopoly.
6. They play four games. After each one, Ann goes to **Tonight** and taps **Record a play**. She types the
   game's name, chooses **Won** for the winner, and taps **Record it**. The app then asks each of them "Did
   you have fun?", and they tap these faces:

   | Game | Winner | Ann's mark | Cy's mark |
   |-|-|-|-|
   | Uno | Ann | Loved it (5) | Fun (4) |
   | Uno | Ann | Loved it (5) | Loved it (5) |
   | Uno | Cy | Okay (3) | Loved it (5) |
   | Monopoly | Ann | Loved it (5) | Awful (1) |

The Tonight screen now shows their first ranking.

| Place | Game | Verdict | Score | Players |
|-|-|-|-|-|
| 1 | Uno | Fun even when you lose | 3.75 | 2 of 2 counted |
| 2 | Monopoly | Fun only for the winner | 1.00 | 1 of 2 counted |

Only the losers' marks make a score. At Uno, Ann gave her one loss a 3, and Cy's two losses average 4.50.
Each person counts once, so its score is halfway between, at 3.75. Only Cy has lost at Monopoly, so Ann's 5
doesn't help it. If you tap Ann's name above the ranking, to say that she isn't playing, Uno rises to 4.50.

## Later nights
- **Children's tastes change,** so the ranking can go by the "Last 12 months" in place of "All time".
- **One phone is enough.** Each person first chooses a *picture code* on their account screen. "Pass it
  round", on a play's screen, then starts a *round*, in which everyone gives their own mark by tapping their
  name, a face and their four pictures.
- **A sign-in lasts 30 days,** even while it's in use. Your account screen shows the username or email address
  that you sign in with.
- **If a child forgets how to sign in,** a parent can read their username on the Family screen, and set them a
  new password. That *seals* the child's name and the marks that they've given, so that those never change.

NOTES.md says who may do what, and has the rest of the rules.

## What's proved
`stet prove` checks these. The proofs are about calls that return. They take Stet's store and accounts on
trust, including who is signed in, and that a newer id sorts after an older one. The first two hold for every
change that the server saves, and say nothing of what was saved before a rule existed.

- **Your marks are your own** (src/rules.stet). Only those who played can mark a play. A mark changes only
  from its giver's account, and never once it's sealed. Another account can give it only while it's missing,
  and with its giver's picture code. While it's there, its play keeps its game and its giver's result, and
  nobody else can change the date, unless that's before 1900 or hasn't begun anywhere.
- **Parents run the family** (src/rules.stet). Only they change its games and plays, let people in or change
  their roles. Only you can change your name, and not to that of someone in your family. Which spellings count
  as the same name is only tested.
- **The figures follow from the saved marks** (src/reports.stet). A game's score is the plain average of
  tonight's players' losing averages, to the nearest hundredth, once each has been rounded up to a billionth.
  The verdicts, places and runs of wins are right too, and with "Last 12 months" an older play's marks can't
  move a score. The order among games that tie, and which games the shelf and a person's screen list, are
  only tested. So are a game's seats, its minutes and the day that it was last played.
- **A new play, or a mark from your own account, is saved as it was entered** (src/plays.stet and
  src/marks.stet). That a valid play is accepted, and that a correction saves what the parent entered, are
  only tested.
- **A parent can't set a password in secret** (src/password_help.stet). Doing so seals that person's name and
  marks, erases their picture code and leaves a record that the family is shown. They're then refused the
  family's people, games, plays and marks until they choose another. That it differs is only tested.
- **A round gives a mark only for the right code** (src/round.stet), and five wrong tries in a row lock that
  code. A browser in a round is refused every call but the round's own and signing out, and ending the round
  takes its owner's code or password. That the server hands the tapped face and pictures to the proved code,
  that just one code matches a saved one, and that it knows which browser sent which call, are only tested.
  The other proofs are about browsers that aren't in a round.
- **If there's an invitation phrase, it's asked for** (src/invitation.stet). A new account takes the phrase or
  a family's code, and a new family takes the phrase. Reading that setting, and finding a family by its code,
  are only tested.
- **Families are private** (src/privacy.stet). Saved data is read for you by src/access.stet, and none of its
  answers or refusals depends on a family that you aren't in, except that a code finds its family, and that
  someone who is waiting learns its name. The proof has to name each function there. It doesn't cover how
  long a reply takes, new ids or accounts, so anyone can find out that a username or an address is taken.

## What's only tested
`stet test --scripts` runs the tests. Apart from what's named above, they're the only check of these:
- What the page sends and draws, including the example above, and that it fits on a phone.
- That whole replies keep a family's data from outsiders, and that each route refuses those who may not use
  it. That no reply or log has a picture code or the invitation phrase, and that no reply has a username or
  an address that it shouldn't.
- Accounts, mail, joining, reminders, the history's pages, and that a family's games have different names.
- Screens that are out of date, people acting at once, lost replies and restarts.
- That what the first release saved still opens, and that the built server ranks twenty years of plays
  correctly.

## Known limits
- "Next page" in the history lands at the foot of the new page.
- "Rows per page" vanishes once all the games fit on one.
- Two kinds of apostrophe, or of dash, make two games.
- Tonight's players and the period are forgotten after recording a play.
- Someone who was removed is still asked to mark a play, or to take a mark back.
- A family's name isn't checked as a person's is.
- Wrong passwords at "End the round" block the right one for a while.
- Someone who joined by email can't reset their password if mail stops.

## What it can't stop
**A parent who sets a child's password could choose the new one in the child's place,** and then give a
mark that the child owes. The app can't tell. The family would see that the password was set, and the
marks that the child had already given stay sealed.

Nor can it tell who is holding a device. Anyone who knows a child's password, or finds them still signed
in, can act as that child. And someone can take a name that only looks like another, such as "Dl" for
"Di", or one that its owner has given up.

**Someone who watches the taps can learn a picture code.** In a round, which anyone in the family can
start, they could then give any mark that its owner still owes. The play's screen would say whose device
it was given on, and its owner could change it until it's sealed. They couldn't change a mark that has
been given, or sign in. But **if it's the code of the phone's owner, they could end the round, and use that
account** for all that doesn't ask for its password. So end a round out of sight, or by your password, and
choose a new code if yours has been seen.

Anyone in the family can lock someone's code with five wrong tries, or take four guesses after each time
that it's used. Whoever has the server's data could work a code out from its hash. And a round guards only
this app in this browser, and not the phone's mail or a password that the browser offers to fill in.

**A child can go back to a password that a parent once set,** and that parent could then sign in as them.
The one that they choose has to differ from the latest, but earlier ones aren't kept, and a later change
of their own isn't compared with any.

**A password that a parent set under the first release goes on working,** so that parent can still mark
as the child. It isn't on the Family screen's list, since no parent or day was saved. Setting it again
puts both right.

**A sealed mark fixes its play's date for good,** even if that date is wrong, since the mark can't be taken
back. So put a date right before you set the password of anyone who has marked that play. Only a date that's
now refused, such as one before 1900, can still be given a proper one.

**A family's code can't be changed.** If it gets out, it makes any number of accounts, even with
INVITATION set. They can't start a family, or get into one without a parent.

## Putting it online
Stet's pages are experimental.

**Set INVITATION to a long phrase before you go online,** such as six random words. Creating an account then takes that phrase or a family's code, and starting a family takes the phrase. Accounts and families that are already there carry on. Without it, any stranger can start a family and fill the server, and then nobody can save. Give it only to people you trust, since nothing limits how much a family saves. The app doesn't count wrong guesses, so a short phrase could be found.

For a hosting service, run `stet release --verify --target x86_64-linux-gnu` and then `stet deploy docker`, which adds a Dockerfile and out/backup. Ship everything in out/, and give it these settings. `stet doc DEPLOY BACKUPS` has the rest.
- HOST=0.0.0.0 serves other machines, and PORT is 8080 by default. HOSTS lists the names that people call it by, separated by commas, such as notes.example.com or a router's nas.lan or nas.fritz.box. The server refuses any other, apart from an address or a local name such as localhost.
- STET_BEHIND_PROXY=https says that a proxy in front of it handles TLS. With no proxy, as on a local network, set it to `none`. Passwords and cookies then travel unencrypted.
- DATA is the folder that it saves in, which has to be on a disk that lasts. After the first start, set DATA_THERE=1, so that it won't start empty if that disk is missing. Back it up with `out/backup --from FOLDER --to NEW_FOLDER`, and never with cp.
- SMTP is the mail relay's HOST:PORT, and SMTP_LOGIN is user:password@HOST if it needs a login. MAIL_FROM is the sender's address, and SITE_URL is where a mail's links lead. Without these, everyone joins with a username, and a family's only parent has no way to reset a forgotten password.

## Changing the code
AGENTS.md says how to work here, and where things are.

The page uses Stet's look, icons, avatars, data table, pagination, combobox, dialogs, menus and
toasts. The ranking and the history aren't data tables, since each has one fixed order and rows that
aren't columns. Tonight's players are toggles and not a MultiSelect, so that a child can see the
whole family and pick with one tap. The period is the look's segmented buttons and not tabs, since it
filters one ranking, as the players do, and has no panels of its own.
