# Notes

## Rules that always hold

Who may see and do what:

- Apart from a manager who is added by the server's settings, nobody gets an account without an
  invitation from the staff. No invitation or new link changes the name, role, squares or prizes of
  an account that's already there.
- A visitor sees nothing until they sign in. Everyone who is signed in sees every board, the names on
  it, and who entered each score.
- A customer claims squares, gives their own back, and sees their own prizes.
- Staff claim and free squares for customers, but can't claim one for themselves. They also enter
  scores, hand over prizes, and invite, rename and disable customers.
- A manager does all that staff do. Only a manager sets up, edits, deletes or locks a game, copies
  squares from another game, undoes a handover, or gives someone a role. A grid also locks itself at
  its closing time.
- Nobody changes a score, hands over a prize or undoes a handover in a game in which they hold a
  square. That goes for a manager too, whoever the winner is, and after the game is finished.
- A customer's email address and phone number, and whether they've collected, are seen only by them
  and the staff. Only the staff see the list of undoings, and whether a winner's mail has gone.
- Only a person themselves turns their mail about games off or on.

The contest:

- A square has one owner, even when two people claim it at once. Only that owner or the staff can
  free it.
- No claim takes someone over the game's allowance.
- Once the grid is locked, or its closing time has come, no square is claimed or freed.
- A copy only adds ordinary claims, each for the person who has that number in the other game. It
  takes no square from anyone, and changes nothing in that other game. What the manager is told of it
  is true, and no square is left out unmentioned.
- The digits are drawn once, after claims close, however the grid is locked. Each edge has each of 0
  to 9 exactly once. Nobody can work them out beforehand.
- A locked game is never unlocked or deleted, and its teams, prizes, allowance and closing time don't
  change. The same goes for a game with a claim in it from its closing time on.
- There's no score until the grid is locked, and a team's score never falls from one quarter to the
  next.
- Every change to a score is written in a log, which nobody can alter. The log has nothing else, and
  each entry says what happened, who did it and when. If the grid locked itself, it names nobody.
- The last digits of the score at the end of a quarter pick its winning square. If that's unclaimed,
  the quarter's prizes pass to the next, and after the fourth they go unawarded. No prize is won
  twice.
- A prize is handed over once, to the person who won it, and only when staff have confirmed that very
  prize for that very person. No correction can then move it, and it isn't handed over again, unless
  a manager undoes the handover.
- Each undoing stays on record, unaltered, whatever then happens to that win. The record has nothing
  else, so an undo that's refused or changes nothing adds no entry.

Mail about games:

- A mail about wins is true when it's sent, and tells nothing of anyone else. Handovers make no
  difference to any mail.
- Whoever was mailed about a prize that's then taken away is told so, if they still get mail.
- Nobody who is disabled or has turned these mails off gets one. A game that was locked before there
  were such mails sends none.
- Trouble with mail never holds up a lock or a score. Nor does trouble with one person's mail hold
  up anyone else's, unless the mails that the relay has stopped answering fill all the connections
  that it allows.
- Nothing but a crash during sending, or restoring a backup, repeats a mail.

## Other rules that a user would notice

The board:

- The home team's digits run along the top, and the away team's down the side. Squares are numbered
  1 to 100, row by row.
- The first screen has every unfinished game. Finished ones come 24 to a page.
- The TV view cuts a long name or prize to one line.

Setting up and claiming:

- Neither the kickoff nor the closing time can be set in the past. A new game's form closes claims at
  kickoff, unless the manager chooses an earlier time or none. Moving the kickoff doesn't move the
  closing time, and the edit form says so while there's one that can be moved.
- A grid locks itself within a minute of its closing time, or of the server's coming back. A lock by
  hand that arrives in between still counts.
- A grid with no claims can't be locked. At its closing time it closes and says why. The manager can
  still edit or delete it, and moving or removing the time opens it again.
- While claims are open, the manager can change the teams and prizes, or delete the game with its
  claims, and staff can free any square. Those who have claimed aren't told.
- Lowering the allowance takes nobody's squares away, but stops those over it from claiming more,
  even to replace one that they give back. Their board warns them.
- While a customer is chosen at the counter's board, it shows their address. The choice stays until
  staff edit the text, or pick someone else by a click or the arrow keys.

Copying:

- A copy can be from any other game that has claims, finished or not. It's one step, and takes the
  squares as they stand when the manager confirms. It's refused if that game has gone or has no claims
  by then. Someone who hasn't accepted their invitation is included.
- A square is left out if someone else has it here, or its person is disabled, is now staff or a
  manager, or has reached the allowance, counting all that they already had here. The manager is given
  the first of those reasons that applies, with names and addresses. No other square is picked in its
  place, and one that its person already has counts as neither added nor left out.
- The report isn't kept. Copying again lists whatever is still left out, and adds any square that's
  free again, even one that its person has given back.

The score:

- A quarter's score is the total on the scoreboard, and not just the points from that quarter. It
  stops at 999, and the board highlights no next score that would go past that.
- Overtime doesn't count. The last prize goes by the score when the fourth quarter's clock runs out.
  "How it works" says so, and so does the question that staff are asked before they end that quarter.
- A game that's abandoned after its lock stays unfinished, and its remaining prizes stay undecided.
- Staff can correct any quarter's score, or reopen the last quarter that ended, and the winners
  follow. If that would move a prize that's been handed over, they're told that a manager has to undo
  the handover first.
- A reopened quarter takes in the points entered since it ended, and its old closing score is then
  only in the log. The question gives that score. If the total has changed since, it also says that
  this total will take its place, and points to "Correct the score".
- If two staff enter the same play at once, it counts once, and the second is told. Whatever a
  colleague enters while a correction is being typed is kept too. Staff are asked to choose only if
  both have changed the same total, or if that quarter has been taken away.

The prize desk:

- The question before a handover gives the winner's name and address, the prizes, the game and the
  quarter. It stays as it was asked, however the rows move, and a double click doesn't answer it. If
  by the answer that win is collected, or its winner or prizes differ, nothing is recorded and staff
  are told.
- Each undoing is listed with the game, the quarter, the winner and the prizes as they were handed
  over, who handed them over and when, and who undid that and when. Those three people are shown by
  their addresses, and the names that they have now.
- The time beside a win is that of the latest mail that listed it.

People:

- Inviting an address that has an account is refused, whatever its capitals, and whether that person
  has accepted, hasn't, or is disabled. The refusal names them, and nobody is mailed. If they haven't
  accepted and aren't disabled, they can be sent a new link instead, by staff if they're a customer
  and by a manager whoever they are. It lasts a week, and the old one ends at once.
- An invitation can be deleted until it's accepted or has a square, which ends its link and frees its
  address.
- The sign-in screen tells a newcomer to ask at the counter.
- People can change their name at any time, and it changes on every board. Names aren't vetted, so
  staff can rename or disable someone who abuses theirs. Two people may share a name, so staff are
  shown addresses too, including that of whoever entered a score or handed a prize over.
- Someone who holds squares can be disabled, or made staff or a manager. Their squares stay theirs
  and can still win. Their board and the prize desk say why a colleague has to work that game, though
  a manager can still edit and lock it.
- Managers can demote or disable each other, but not themselves.

Mail:

- Each holder is mailed their digits even if they haven't accepted their invitation.
- Someone is mailed all their wins in a game once those have stood for ten minutes, if they differ
  from what was last mailed. It names any prize that they were mailed about and no longer have. A
  reopened quarter counts as a correction, and a prize that only moves to another of their quarters
  isn't taken back.
- A relay that allows only a few connections is sent mail about as fast as it can take it. With three,
  at 0.3 seconds a mail, a full grid's digits go well within a minute.
- A mail that can't be sent yet waits for as long as it takes, also through a restart, and is dropped
  if a correction overtakes it.
- Mail that's due while someone is disabled or has it turned off, or while the site's mail settings
  are missing or incomplete, is never sent. If their wins change again afterwards, that mail lists
  them all.
- A mail that the relay is given whole and never answers isn't sent again, and the prize desk calls
  it unconfirmed. That counts as telling the person, for a correction too.
- If a crash leaves it unknown whether a mail about a prize went, and the prize is then taken away,
  they're told of the correction anyway.
