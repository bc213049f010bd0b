# Reviews

## 2027-01-09, at 6339d0a

No bug was found.

### What was tried

- **The built server, against a model written for the review.** That was 100 matches and 50 single
  games, of one to four players, with fair and unfair moves, challenges, rulings, departures, real
  timeouts, repeated calls and four kills. Trees, stomachs, scores, totals, winners, colors, chatter
  and records all agreed, and a stranger got the same refusal as for a game that doesn't exist.
- **Races and odd input.** Eight acceptances at once started one next game, 20 times over, and 1,000
  messages on 16 connections kept their order. Blank, overlong and non-English text, huge numbers
  and a 900 KB word were saved or refused as they should be, with no panic. An admin couldn't read a
  chatter, or rename a member by inviting them again.
- **The page, as a match's game ends.** That was with a message half typed, late or lost, with the
  dialog for leaving still open, in a hidden tab, and with Back and Forward.
- **The rest of the page.** A five-minute outage, a swallow confirmed after its turn had timed out,
  double clicks in Chromium on "Strike it out" and "Remove", random presses, the records past one
  page, and pictures at a desktop's size and a phone's.

### For the owner to decide

Each of these was seen. They're listed with the likeliest to hurt first.

1. **An answer to someone who left a match doesn't reach them, and nobody is told.** Cy leaves game
   1, and later asks "Who won?" from its page. Ann sees that in game 2 and answers "I did" there. Her
   chatter has both lines, and Cy's has only the question. This is the open question in NOTES.md. The
   ticket has every game show the match's messages, and the older rule hides later games from a leaver.
2. **A leaver can crowd out the rest of a match's conversation.** Cy then sends 100 messages from
   game 1. They're all that Ann and Bo can read in game 2, and there's no way to mute Cy or to read
   further back. NOTES.md lets a leaver chat, but that was settled when each game had its own chatter.
3. **Two players can have the same name.** A second account called "Ann" joined Ann's game, and both
   spoke as "Ann". Only the color tells their messages apart. Each is under its own account's name,
   but a reader could take one for the other.
4. **Abandoned games push finished ones out of the records.** A player finished one game, and was
   then in 501 that everyone left. Their records were empty. NOTES.md gives the limit of 500, but the
   records screen doesn't mention it.
5. **In the list of games, names in Hebrew sit above each other's scores.** דן is first with 14, and
   שרה is second with 2. The names run from right to left and "14 / 2" from left to right, so שרה is
   above the 14. The game's own screen is right.
6. **A half-typed message doesn't follow its writer to the next game.** The field there is empty and
   doesn't have the focus. A notice quotes what was typed, so it can be copied.

## 2027-01-09, at 096e115

No bug was found. This review looked where the one above didn't, always with the built server, and
with Chromium for the page.

### What was tried

- **Accounts and mail.** Signing up with an invited, taken or odd address, staff acting on an
  invited admin, disabling a player in the middle of a game, and an ADMIN_EMAIL that's a member's.
  A refused address, a stalled one and a kill during a relay's outage held up no other code.
- **Upgrades.** One data folder went through the builds of c365417, a92727c and 7d1d676 to today's,
  and another came straight from the first. Games, disputes, messages and codes all carried over,
  and were played on. A tab that was left open through the last upgrade could still make its move.
- **The data folder.** The server refused to start on a log that was cut short, altered or missing,
  on a folder that was in use, and as an older release on newer data. A linked folder worked.
- **Filling the server.** Twenty accounts that sent their day's longest messages added about 4 MB of
  memory each, a gap that the owner has accepted. Hosting and calling off in a loop was cut off after
  50,000 games, and another player could still chat.
- **The page.** Plain http on a named host, from signing up to moving on a ruling that was really
  overdue. Leaving and calling off a lobby, typing while a move or a message is on its way, eight
  tabs at once, a session that ends under a game, and a second person on the same browser. Markup
  and control characters in names and messages, sorting the records, and pictures at 320 pixels
  wide, on a phone on its side, in dark mode and in forced colors.

`stet deploy docker`, out/backup and the verifying step of `stet release --verify` weren't tried,
since this copy of the toolchain lacks their tools. The rest of the release passed.

### For the owner to decide

Each of these was seen. They're listed with the likeliest to hurt first.

1. **On the last rake, the question before a swallow promises a later word.** Bo has 14 points, aims
   at the last nine leaves and presses "Swallow without a word". The dialog says "You score nothing
   this turn. They stay in your stomach for a later word." There's no later word, and he ends on -4.
   The form behind the dialog does warn that each leftover costs 2.
2. **The list of games says "You won" to a match's loser, and never says who won the match.** Gus
   wins a match by 48 to 4, and Flo wins its last game. The top line of her list is "Game 2 of 2"
   with "You won", and the top line of his has "Finished". The game's own screen has the match's result.
3. **The records count a game that you left, but say that they don't.** They're headed "From the
   games that you've played to the end". Dee leaves after one word, and Eve finishes on -27. Dee's
   records have one game, that word as her longest, and a row with "Won by" Eve and "Your score" 14.
   Nothing there says that she left.
4. **An invitation link that's pasted as a code is refused, with a misleading reason.** The lobby's
   button copies only the link. Put in "Invitation code" while the game is waiting, it gets "No game
   is waiting under that code. It may have started already." Opening the link works. Once the game
   has started, it gives the game's own players that same refusal.
5. **Joining a rematch just as it starts makes you the host of another, with no notice.** Flo presses
   "Join Dee's rematch", and Dee starts it before that call arrives. Flo lands alone in a new lobby,
   "Flo's game", and isn't told that the others have begun without her.
