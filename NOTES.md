# Notes

## Rules that must always hold

Who may see and do what:

- A visitor sees only the sign-in screen and how to play.
- Anyone who is signed in can host a game, or join one with its invitation code before it starts. A
  link lets in nobody whom its code wouldn't. Every new code, even one that replaces another, has
  twelve random characters in three groups of four, since guesses aren't limited.
- Only a game's players see it, or what's said in it, and nobody sees its tree before it starts.
  Staff and admins manage accounts, and have no more say in a game than anyone else.
- Only the host starts a game from its lobby, calls it off, removes a guest or rules on a word. The
  only other way for a game to start is as a match's next game.
- Nobody picks another player's rake, spells their word, or challenges or speaks in their name.
- Nobody is made to rake, or loses a ruling or their say on the scores, before their time is up.
- Someone who has left a game can't change it or win it. They may still watch it, chat in it, and
  join or host its rematch, if it has one. They have left its match too, so they have no seat in its
  later games, and see nothing of those, not even the messages that are sent from them.
- No message is edited, deleted, shown twice or put under someone else's name. A match's messages
  never show in another match, even its rematch, or in a single game.
- Nobody starts more than 200 games or sends more than 2,000 messages in a day, which ends at
  midnight UTC. That never stops them from joining a game or playing one. A message counts once. A
  match counts as a game for each of its players, all for its host and when it starts. No limit
  stops it after that, and a game that's dropped from it isn't given back.

The game:

- Every leaf is always on a branch, in one stomach or in one word.
- A rake takes one, two or three leaves from the tips of three neighboring branches, the same number
  from each, and never goes deeper than its shortest branch.
- A rake and its word are saved together, or neither is. A rake that's swallowed has an empty word.
- A player's own move is only made on the tree that they saw, and only on their turn.
- No turn is skipped, and nobody takes one for someone else, except for the one fixed rake that's
  made when their time has run out. That counts as their rake in every way, and leaves the tree, the
  stomachs and the scores just as a move of their own could have.
- Moving on an overdue ruling or acceptance changes no stomach and no branch.
- A word is spelled from the leaves just raked and the player's own leftovers, each used once.
- No rake is made while a word is in dispute, and a dispute that's settled stays settled.
- Leftovers count against a player once no rake is possible, and not before.
- A game only ends once no rake is possible, unless everyone leaves it.
- No game that has started is ever deleted, and one that's over never changes.

A match:

- Until it's over, a match has exactly one game in play, and nobody leads two.
- A game's ending and the next one's start are saved together, or neither is.
- A total is always the sum of that player's scores in the match's games.
- A game or a lobby that was saved before there were matches is a single game.

## Other rules that a player would notice

Gathering:

- The host chooses a single game, which is the default, or a match. They can have at most ten games
  that haven't started.
- An invitation code's case and spacing don't matter. In a link, it's what follows the first
  "/join/", up to any "/", "?" or "#". It's replaced when the host removes a guest, and stops working
  when its game starts. Until then, a code of eight characters from an earlier release works too.
- A finished game has one rematch at a time, which any of its players can open or join, unless its
  host has removed a guest.

Playing:

- The branches start with 12 leaves each for one or two players, 15 for three and 18 for four. The
  order of play is drawn at random.
- A word's letters are from A to Z, in either case. No tree grows a Q.
- A player may rake and swallow the lot without a word, which scores nothing. They're asked first.
  If no rake would be left, the question gives the cost of all their leftovers, old and new.
- Everyone in a game can see every stomach.
- The host judges every word, even their own or one that they challenged, and everyone in the game
  sees who ruled. A word that's struck out goes back to its speller's stomach, and its rake stands.
- A challenge restarts the clock, even if it's made by someone who is overdue. The last words can
  still be challenged when no rake is possible, and then everyone has to accept the scores again.
- The host picks a pace, of three minutes or a day. Once the game has waited that long for someone,
  any other player can move it on. That rakes for them, lets the challenged words stand, or accepts
  the scores for them. Nothing happens by itself.
- Leaving is for good, and a leaver's leaves stay where they are. If everyone leaves, nobody wins
  the game or its match. In a match's table, a leaver's row keeps their score in the game that they
  left, as it ended.

Matches:

- If a game's leader leaves before raking, the next player rakes first, and still leads a game of
  their own. A game that a leaver would have led is dropped.
- The next game has a new tree that's sized for those who are in it. Its players who had the old
  game open are taken to it, and it says who won the game before.
- Each game shows its match up to and including that game, and counts a game in play as it stands.
  That goes for "Game 2 of 3" and for who has left too. It links to the match's other games that you
  were in.

Chatter:

- A message has up to 300 characters. A single game has its own conversation, and a match has one
  for all of its games, in which each message says which game's page it came from, as in "Game 2".
  A player reads its latest 100 messages from the games that they were in, in the order of sending.
  So the others see all that a leaver says, but an answer from a later game's page doesn't reach them.

What's shown:

- The colors are orange, blue, purple and pink, and go by seat in a single game or a match's first.
  A player keeps theirs for the whole match, even after leaving, on their dinosaur, claw, stubs,
  words, score and messages, and in the list of games.
- Wherever several names are listed, they run from left to right in their order, whatever their
  script, and each reads in its own direction. Winners are in the game's order, as in "Ann, Bo and Cy".
- On a phone, everyone's score, and any total, is shown with the tree. To make room during a turn,
  very long names are cut short there and in the banner.
- A tab that's behind another checks for news every ten seconds, or as often as the browser lets it,
  so that its title can say whose turn it is.
- The list of games has those that are waiting for you first, and ends with the five past games
  that were played last. One that you left counts as played for as long as the others play on.
- A finished game's badge in that list goes by who won it, unless it ended a match. Then it's "You
  won the match", "Match over" or "You left", and its line names the match's winners, if it has any.
- Records count the finished games among your latest 500, including each game of a match, and a
  match won counts if its last game does. A game played alone counts toward best score and longest
  word, but not toward games or wins. Leaving dodges no loss: the game counts, but is no best score,
  and its row has "(left)" after the leaver's name for every reader.
