# Notes

## Open questions

None.

## Rules that must always hold

Who may see and do what:

- A visitor sees only the sign-in screen and how to play.
- Anyone who is signed in can host a game, or join one with its invitation code before it starts.
- A link lets in nobody whom its code wouldn't.
- Every new invitation code has twelve random characters, in three groups of four, including one
  that replaces another. Guesses aren't limited.
- Only a game's players see it, or what's said in it. Staff and admins manage accounts, and have no
  more say in a game than anyone else.
- Only the host starts a game from its lobby, calls it off, removes a guest or rules on a word. The
  only other way for a game to start is as a match's next game.
- Nobody takes a turn for someone else, except for the one fixed rake that's made when their time
  has run out. Nobody ever picks another player's rake, spells their word, or challenges or speaks
  in their name.
- Nobody is made to rake, or loses a ruling or their say on the scores, before their time is up.
- Someone who has left a game can't change it. They may still watch it, chat in it, and join or host
  its rematch, if it has one.
- Someone who has left a game has left its match. They have no seat in its later games, and see
  nothing of them, not even the messages that are sent from them.
- No message is edited, shown twice or put under someone else's name.
- A match's messages never show in another match or in a single game.
- Nobody can see a tree before its game starts.
- Nobody starts more than 200 games or sends more than 2,000 messages in a day, which ends at
  midnight UTC. That never stops them from joining a game or playing one. A match counts as a game
  for each of its players, all for its host and when it starts, and no limit stops it after that.

The game:

- Every leaf is always on a branch, in one stomach or in one word.
- A rake takes one, two or three leaves from the tips of three neighboring branches, the same number
  from each, and never goes deeper than its shortest branch.
- A rake and its word are saved together, or neither is. A rake that's swallowed has an empty word.
- A player's own move is only made on the tree that they saw, and only on their turn.
- No turn is skipped. Letting its time run out leaves the tree, the stomachs and the scores just as
  a move of the player's own could have.
- Moving on an overdue ruling or acceptance changes no stomach and no branch.
- A word is spelled from the leaves just raked and the player's own leftovers, each used once.
- No rake is made while a word is in dispute, and a dispute that's settled stays settled.
- Leftovers count against a player once no rake is possible, and not before.
- A game only ends once no rake is possible, unless everyone leaves it.
- A game that's over never changes.

A match:

- Until it's over, a match has exactly one game in play, and nobody leads two.
- A game's ending and the next one's start are saved together, or neither is.
- A total is always the sum of that player's scores in the match's games.
- Games and lobbies that were saved before there were matches open as single games.

## Other rules that a player would notice

- A game seats one to four. Its branches start with 12 leaves each for one or two players, 15 for
  three and 18 for four. The order of play is drawn at random.
- A word has at least two letters, from A to Z, in either case. No tree grows a Q.
- A player may rake and swallow the lot without a word, which scores nothing. They're asked first.
  If no rake would be left, the question gives the cost of all their leftovers, old and new.
- A word scores a point a letter, and two for each letter after the fourth. A leftover costs two.
- Everyone in a game can see every stomach.
- There's no dictionary. A word stands unless it's challenged and struck out.
- A rival can challenge a word once, until its speller rakes again. Play waits for the host's ruling.
- The host judges every word, even their own or one that they challenged. Everyone in the game sees
  who ruled.
- A word that's struck out scores nothing, and its leaves go back to its speller's stomach. The rake
  stands.
- A challenge restarts the clock, even if it's made by someone who is overdue.
- When no rake is possible, the last words can still be challenged. The game is over once everyone
  has accepted the scores, and a new challenge has everyone accept again.
- The highest score wins, and equal scores share the win.
- The host picks a pace, of three minutes or a day. Once the game has waited that long for someone,
  any other player can move it on. That rakes for them, lets the challenged words stand, or accepts
  the scores for them. Nothing happens by itself.
- A player whose turn is moved on swallows one leaf from each of the topmost three neighboring
  branches that allow a rake, with no word. It counts as their rake in every way.
- A player can leave a game for good. Their leaves stay where they are, and they can't win. If the
  host leaves, the next player in order becomes the host. If everyone leaves, nobody wins.
- A game doesn't start if someone has joined or left since its host's screen showed the guests.
- An invitation code stops working when its game starts, and is replaced when the host removes a
  guest. Its case and spacing don't matter. A waiting game that has an eight-character code keeps it
  until then.
- A link can be entered in place of its code. The code is what follows the first "/join/", up to any
  "/", "?" or "#".
- Someone can host at most ten games that haven't started.
- A finished game has one rematch at a time, which any of its players can open or join, unless
  its host has removed a guest. In a match only the last game has one, and it's a match.
- The host chooses a single game, which is the default, or a match. A match needs two players to
  start, and has one game for each of them to lead.
- A game's leader is whoever had the turn when it started. If they leave before raking, the next
  player rakes first, and still leads a game of their own.
- A match's order is drawn once. Each later game keeps that circle, and is led by the next player in
  it. It has a new tree that's sized for those who are in it, empty stomachs and the same pace. Its
  host is whoever was host when the last game ended.
- Colors go by seat: orange, blue, purple and pink. In a match, each player keeps their color from
  the first game, on their dinosaur, claw, stubs, words, score and messages, and in the list of
  games. So does a leaver, on their messages.
- The next game starts the moment that one is over, and its leader gets a whole clock. Its players
  who had the old game open are taken to it, and it says who won the game before.
- A game that a leaver would have led is dropped, and isn't given back to the host's day. A match
  ends with the current game if nobody who remains has yet to lead, or if fewer than two remain.
- Each game of a match shows it up to and including that game, and counts a game in play as it
  stands. That goes for "Game 2 of 3" and for who has left too. It links to the match's other games
  that you were in.
- The highest total among those who stayed wins a match, and equal totals share it. If everyone
  leaves, nobody wins. A leaver's row keeps their score in the game that they left, as it ended.
- On a phone, everyone's score, and any total, is shown with the tree. To make room during a turn,
  very long names are cut short there and in the banner.
- The list of games has those that are waiting for you first, and ends with the five past games
  that were played last. One that you left counts as played for as long as the others play on.
- Once a match is over, its last game's line in that list gives the match's result. The badge is "You
  won the match", "Match over" or "You left", and the line names the match's winners, if it has any.
  Other games' badges go by who won that game.
- In that line and in a game's banner, winners are in the game's order, as in "Ann, Bo and Cy".
- Wherever several names are listed, they run from left to right in their order, whatever their
  script. Each name reads in its own direction.
- A tab that's behind another checks for news every ten seconds, or as often as the browser lets it,
  so that its title can say whose turn it is.
- No game that has started is ever deleted, and nor is a message.
- A single game shows its latest 100 messages, of up to 300 characters each.
- A match has one conversation. Each of its games shows the latest 100 messages of them all, in the
  order in which they were sent, and each says which game's page it came from, as in "Game 2". A
  message counts once toward its sender's day, and a rematch begins with an empty chatter.
- Someone who has left a match reads the latest 100 messages from the games that they were in. The
  others see all that the leaver says, but an answer from a later game's page doesn't reach them.
- Records count the finished games among your latest 500, including those that you left, so leaving
  dodges no loss. A game played alone counts toward best score and longest word, but not toward games
  or wins. A game that someone left is no best score, and its row has "(left)" after their name for
  every reader. Each game of a match counts as any other does, and a match won counts if its last
  game does.
