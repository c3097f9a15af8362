# Notes

## Rules that must always hold
Who may see and do what:

| Who | Sees | Does |
|-|-|-|
| A visitor | Nothing | Creates an account, or signs in |
| Someone with no family | Their own name and login | Starts a family, as its first parent, or asks to join one by its code |
| Someone waiting to be let in | That, and the family's name | Takes back their request |
| Someone whose password a parent has set | Nothing, whatever their role | Chooses their own password, or signs out |
| A child | Their own login, the family's people, games, plays and marks, and each time that a parent has set a password | Gives, changes and takes back their own marks, keeps their own picture code, and passes their device round |
| A parent | That, the family's code, who is waiting, and everyone's username | That, and keeps the games, records and corrects plays, lets people in, changes others' roles and removes them |
| Someone who was removed | Their own name and login | Nothing, until a parent lets them back in |
| A browser that's being passed round | Its play's game and results, who has marked it, and whose code works | Gives that play's missing marks by their givers' codes, ends the round, or signs out |

Marks:

1. Only those who played can mark a play, and each has one mark, from 1 to 5. It's a winning mark if its
   giver won, alone or with others. Otherwise it's a losing mark.
2. Nobody can give someone else's mark without that person's picture code, and a mark that has been
   given changes only from its giver's own account. That includes a parent.
3. Nor can a parent change it sideways. A play that someone else has marked can't be deleted or moved to
   another game, and that person can't be dropped from it or switched between winning and losing. A game
   that has marks keeps its name, apart from its case and spaces.
4. A play can't be given a date before 1900, or one that hasn't begun anywhere yet. It keeps its date while
   it has someone else's mark, or a sealed one of the parent's own, so no correction moves such a mark into
   or out of the last 12 months. But if it was saved with a date that's now refused, it still opens, and any
   correction has to give it a proper one, whoever has marked it.

The ranking:

5. The ranking uses only the losing marks of tonight's players, and each person counts once in a game's
   score, however often they've played it.
6. With "Last 12 months", no mark from an older play can move a score, a place or a verdict. Switching
   between that and "All time" saves nothing.
7. There's a warning whenever someone has won a game three or more times running. A run is their own
   latest plays of that game, however old, so only a loss ends it, and sitting out doesn't.

Families:

8. Only a family's parents change its games, its plays and who is in it. A parent can't step down or remove
   themselves, so a family always has one.
9. Nobody outside a family sees its people, games, plays or marks. Only you and your family's parents are
   shown your username, and only you your email address.
10. An account belongs to one family, for good once it has been let in. Someone who has been removed
    can't change their marks or their name, and their picture code does nothing.
11. A game is never deleted, and a play has only its own family's game and people.
12. Only you can change your name, so nobody can pass your marks off as someone else's. Nobody may take the
    name of someone else in their family, even one who was removed, or be let in with it.
13. With INVITATION set, someone who has neither its phrase nor a family's code can't get an account,
    and nobody starts a family without the phrase. No reply or log has the phrase.

Passwords, picture codes and rounds:

14. When a parent sets someone's password, that person's name and the marks that they had given are *sealed*,
    and never change again. Their picture code is erased. The password is good only for choosing another.
    The family can see for good that it was set, and nobody outside can. README.md gives the one exception,
    for a password that was set under the first release.
15. Only you can choose, replace or remove your picture code, by giving your password. No reply or log
    has it.
16. After five wrong tries in a row, no picture code works for that person until they choose one again.
    A try that would be refused even with the right code isn't counted, and doesn't tell if it was right.
17. A browser that's being passed round can see and do nothing else in its owner's name. Ending the
    round takes the owner's picture code or password.

## Other rules
Joining:
- An email address has to be confirmed by a mailed code. A username has up to 30 characters, and no spaces.
- The Family screen shows a parent the usernames of those who are waiting or removed too, so asking to join a
  family shows its parents yours. Of someone who signs in by email, it says only that.
- The invitation phrase has to match exactly, apart from spaces at its ends. A refusal saves nothing,
  mails nothing and says what's needed. If INVITATION is unset or blank, the forms don't mention it.
- A parent's link fills in the family's code, both to create an account and to ask to join.

Names, of people and of games:
- A new name has up to 60 characters. It needs something that can be seen, and may not have the hidden
  characters that reverse text. One that was saved before such a rule stays until it's changed.
- Two names are the same if they differ only in case, spaces or characters that can't be seen. A family can't
  have two games with the same name.
- Spaces at the ends of a name, or of a search for a game, make no difference to how it's found, chosen,
  shown or sorted.

Games and plays:
- A parent can rename a game that has no marks, and its plays follow it.
- A game that's put away keeps its plays and can be given more, but isn't ranked on the first screen.
- A play needs at least one player. It may have no winner, as when the game itself or a guest won.
  The forms ask before they record such a play, or take away a play's last winner.
- A play can be recorded late. Plays go in the order of their dates, and then of their recording.
- A game that's added from a play's form becomes its game, whatever was typed.
- Someone who is removed keeps their place in old plays, but their marks no longer count in a game's score.
  The forms for a play offer them only while the saved play or the form has them.
- If a parent's correction changes their own result, their own mark is cleared. A new date keeps it.
- A correction that a mark stops saves nothing. It names one person whose mark is in the way, and puts a
  sealed mark first. A parent's own sealed mark comes before anyone else's if the date would change, and
  otherwise after.
- A player can give, change or take back their mark at any time. The first screen asks for those
  that they owe from the last 14 days. If a parent changes what it's asking, their next tap is stopped.

The first screen:
- Someone with no losing mark for a game is left out of its score, and the ranking says how many
  were counted. So one person's mark can put a game first.
- A game's score is rounded to a hundredth. Games with the same score share a place, and go by how
  many of the players have marked a loss, and then by name. One with no losing marks has no place.
- A game is "fun even when you lose" from a score of 3.5, and "okay to lose" from 3. Below that it's
  "no fun to lose", unless its winners average 3.5 or more, which makes it "fun only for the winner".
- A game with too few seats for tonight's players is still ranked, with a note.
- It warns of the runs of tonight's players. A play's screen warns of those that it added to.
- Only this screen has a period. It's "All time", unless the address says "Last 12 months". Anyone can
  switch, and that lasts through a reload and a change of players.
- With "Last 12 months", its figures and "Played 2 times" come from the plays that are dated on or after
  today's date a year ago, in UTC. On 29 February that's 28 February. A game with no losing mark for those
  from tonight's players is under "Worth a try". Wherever the screen says that something hasn't happened, it
  says that this is about the last 12 months.
- From 320 px wide, nothing on a ranked game's card is drawn over anything else. On the narrowest phones its
  score goes below its verdict. On any phone the heading is shorter, to leave room for the period.

A password that a parent sets:
- A parent can set the password of anyone else in the family who signs in by a username. They have
  to give their own password to do so. That person's next password has to differ from it, and choosing
  it signs them out everywhere else.
- The Family screen lists those times, newest first, by people's present names and the reader's own
  calendar.

Picture codes and rounds:
- A picture code is four taps in order among nine pictures, with repeats allowed, and is entered twice.
  Nobody has to have one, and two people may have the same. Changing your own password keeps it.
- While a play lacks a mark, anyone in the family can pass it round, even if they sat out or have no code.
- A code works only in a round, and only for a missing mark of that round's play. That goes for the
  owner's own mark too.
- The play's screen says whose device such a mark was given on, unless it's the owner's own, until its
  giver taps a face for it from their own account. The same face will do.
- Wrong tries are counted for the person, across plays and devices, and include tries to end their own
  round. A right code clears the count, but a password doesn't. Their first screen tells them of a lock.
- A round belongs to one sign-in on one browser, and lasts until it's ended or that sign-in ends. It
  outlasts its play. If its owner is removed, it shows nothing and gives no mark, and their password ends it.
