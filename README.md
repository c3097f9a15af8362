# Fun Even When You Lose

A family's game night ratings. A parent records who played and who won, and each player gives their
own mark from 1 to 5. For tonight's players, the app ranks the games by how much they've enjoyed
losing, shows which are fun only for the winner, and warns when someone has won three times running.

    stet run --watch    # serves it at http://127.0.0.1:8081, and needs Node 22.15 or later
    stet test           # runs the tests
    stet prove          # checks the proofs

It needs no settings. Create an account and start a family, and then give the others the code on
your Family screen. Children join with a username, and need no email address. One server can hold
many families. NOTES.md says who may do what, and has the open questions.

## What's proved
For every mutation, including any that's added later (src/rules.stet):
- Only those who played can mark a play.
- A mark can be given, changed or removed only from its giver's own account.
- While someone's mark is there, its play can't be deleted or moved to another game, and they can't
  be dropped from it or switched between winning and losing.
- A sealed mark never changes. That setting someone's password seals their marks is only tested.
- Only a family's parents change its games and plays, let people in or change their roles. Nobody
  changes their own role or anyone else's name.

For the figures (share/records.stet, share/averages.stet and src/ranking.stet):
- Given someone's plays of a game, each of their marks is counted as winning or losing by how that
  play went for them, and a warning is due exactly when they won the last three.
- A game's score depends on nothing but each player's average losing mark, so neither winning marks
  nor playing more often can move it. That it's the plain average of those averages is only tested.
- Sorting puts the games in the order of their scores, and loses none.
- Given its two averages, a game is "fun only for the winner" exactly when the winning one is 3.5 or
  more and the losing one is under 3.

## What's only tested
- Finding the players, plays and marks that go into those figures, and putting the plays in order.
- That nobody outside a family sees its data. Plays and marks are also private rows, which can only
  be opened for someone in that family, or by the rules.
- Accounts, and everything on the page. The figures there are compared with answers that were worked
  out by hand (src/season.tests).
- Screens that are out of date, people acting at once, lost replies and restarts.
- Twenty years of plays on the built server, against exact fractions (test/twenty_years.py).

The app can't tell who is holding a device. Anyone who knows a child's password, or finds them still
signed in, can act as that child.

## Finding your way
Start at src/state.stet, which has the saved data, then src/rules.stet, and src/access.stet, which
says who may see what. The other files in src/ export what the screens in site/src/ call, and share/
has what both sides use.

The page uses Stet's look, icons, avatars, data table, pagination, combobox, dialogs, menus and
toasts. The ranking and the history aren't data tables, since each has one fixed order and rows that
aren't columns. Tonight's players are toggles and not a MultiSelect, so that a child can see the
whole family and pick with one tap.

## Putting it online
Stet's pages are experimental. Anyone who can reach the server can create an account and start a family.

For a hosting service, run `stet release --verify --target x86_64-linux-gnu` and then `stet deploy docker`, which adds a Dockerfile and out/backup. Ship everything in out/, and give it these settings. `stet doc DEPLOY BACKUPS` has the rest.
- HOST=0.0.0.0 serves other machines, and PORT is 8080 by default. HOSTS lists the names that people call it by, separated by commas, such as notes.example.com or a router's nas.lan or nas.fritz.box. The server refuses any other, apart from an address or a local name such as localhost.
- STET_BEHIND_PROXY=https says that a proxy in front of it handles TLS. With no proxy, as on a local network, set it to `none`. Passwords and cookies then travel unencrypted.
- DATA is the folder that it saves in, which has to be on a disk that lasts. After the first start, set DATA_THERE=1, so that it won't start empty if that disk is missing. Back it up with `out/backup --from FOLDER --to NEW_FOLDER`, and never with cp.
- SMTP is the mail relay's HOST:PORT, and SMTP_LOGIN is user:password@HOST if it needs a login. MAIL_FROM is the sender's address, and SITE_URL is where a mail's links lead. Without these, everyone joins with a username, and a family's only parent has no way to reset a forgotten password.
