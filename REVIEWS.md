# Reviews

## 2027-01-09, at 6339d0a

No bug was found.

### What was tried

- **The built server, against a model written for the review.** That was 100 matches and 50 single
  games, of one to four players, with fair and unfair moves, challenges, rulings, departures, real
  timeouts, repeated calls and four kills. Trees, stomachs, scores, totals, winners, colors, chatter
  and records all agreed, and a stranger got the same refusal as for a game that doesn't exist.
- **Races and odd input.** Eight acceptances at once started one next game, 20 times over, and 1,000
  messages on 16 connections kept their order. Blank, overlong and non-English text, huge numbers
  and a 900 KB word were saved or refused as they should be, with no panic. An admin couldn't read a
  chatter, or rename a member by inviting them again.
- **The page, as a match's game ends.** That was with a message half typed, late or lost, with the
  dialog for leaving still open, in a hidden tab, and with Back and Forward.
- **The rest of the page.** A five-minute outage, a swallow confirmed after its turn had timed out,
  double clicks in Chromium on "Strike it out" and "Remove", random presses, the records past one
  page, and pictures at a desktop's size and a phone's.

### For the owner to decide

Each of these was seen. They're listed with the likeliest to hurt first.

1. **An answer to someone who left a match doesn't reach them, and nobody is told.** Cy leaves game
   1, and later asks "Who won?" from its page. Ann sees that in game 2 and answers "I did" there. Her
   chatter has both lines, and Cy's has only the question. This is the open question in NOTES.md. The
   ticket has every game show the match's messages, and the older rule hides later games from a leaver.
2. **A leaver can crowd out the rest of a match's conversation.** Cy then sends 100 messages from
   game 1. They're all that Ann and Bo can read in game 2, and there's no way to mute Cy or to read
   further back. NOTES.md lets a leaver chat, but that was settled when each game had its own chatter.
3. **Two players can have the same name.** A second account called "Ann" joined Ann's game, and both
   spoke as "Ann". Only the color tells their messages apart. Each is under its own account's name,
   but a reader could take one for the other.
4. **Abandoned games push finished ones out of the records.** A player finished one game, and was
   then in 501 that everyone left. Their records were empty. NOTES.md gives the limit of 500, but the
   records screen doesn't mention it.
5. **In the list of games, names in Hebrew sit above each other's scores.** דן is first with 14, and
   שרה is second with 2. The names run from right to left and "14 / 2" from left to right, so שרה is
   above the 14. The game's own screen is right.
6. **A half-typed message doesn't follow its writer to the next game.** The field there is empty and
   doesn't have the focus. A notice quotes what was typed, so it can be copied.
