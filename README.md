# Three Claws Full

A word game for one to four long-clawed dinosaurs. Each turn you rake leaves from three neighboring branches and spell one word, and whatever you don't use stays in your stomach. Friends join by a code or a link, play live or a turn a day, challenge each other's words, chat, and keep records. They can play a single game, or a match in which everyone gets to rake first, and which has one conversation and the same colors throughout. NOTES.md has the rules, and what was decided where SPEC.md is silent.

    stet run --watch    # serves it at http://127.0.0.1:8081
    stet test           # checks the code and runs its tests
    stet prove          # proves its claims

It needs no settings, and Node 22.15 or later. Create an account with the code that it prints in place of sending mail, then host a game. You can start one alone to practice. A built server starts with no settings too, but nobody can join until it can send mail (see below), or has `SMTP=log` to print it.

The tests of the records screen, of a match's screens and of what fits a phone, and test/play.sh, need Chromium.

## What's proved
### For every mutation, including any that's added later
These are `State.rules`, which the server also checks at each change, and the claims on a saved game.
- **Leaves.** Every leaf is on a branch, in one stomach or in one word, counted letter by letter. A rake's leaves go to the player whose turn it was, and then only move between that player's stomach and words. So a word is spelled from the rake and its speller's own leftovers.
- **Rakes.** The tree only changes by a rake that's saved along with its word, for the player whose turn it is. They make it themselves, unless their time is up and a rival moves the game on. It's then marked as timed out, has no word, and is one leaf deep on the topmost three branches that allow it, so nobody else ever picks a rake or spells a word. Every rake takes the same number of leaves from the tips of three neighboring branches, and goes no deeper than the shortest. No word has just one letter, and a saved rake or word is never rewritten.
- **Disputes.** A word is challenged at most once, by a rival in their own name, before its speller rakes again. Only the host upholds it or strikes it out, and the ruling names them. Without a ruling, a dispute can only lapse, once the host's time is up. A settled dispute never changes, and no rake is made while one is open.
- **Turns.** The turn goes to the next player who hasn't left, after a rake or when its holder leaves. Otherwise it stays, so no turn is skipped. Each wait gets the whole of the game's time, and nobody can shorten it or change the pace. The clock only starts again at a rake, a challenge or the end of a dispute, or when a player leaves who owed a rake or a ruling.
- **Endings.** A player accepts the scores for themselves, unless their time is up and a rival who has accepted does it for them. Scores are only accepted once no rake is possible and no word is in dispute, and only a challenge undoes that. So a game only ends then, or when everyone has left. A game that's over never changes.
- **Starts.** Only its host starts a game from its lobby, calls it off or removes a guest, and the only other new game is a match's next. Nobody takes two seats in a lobby, and no game has more than four players. A game starts with just the people who joined, at its lobby's pace, with a whole tree and empty stomachs, and its lobby closes. It's a match just if its lobby said so, and then has at least two players. Only its players offer a rematch, once it's over, and not if its match has a next game.
- **Matches.** A game's ending and the next one's start are saved together, and there's just one next game, so a match has exactly one in play until it's over. It goes on just when two players remain and one of them has yet to lead. The next game seats those who stayed, in the same circle, from the first who hasn't led. So nobody leads two, where a game's leader is whoever has the turn as it starts. It has the same pace and host, a whole clock, a whole tree and empty stomachs. It carries the scores and winners that each earlier game ended with, and those are never rewritten.
- **Codes.** Every code that's given to a lobby, new or as a replacement, is twelve characters in three groups of four.
- **Players.** Only a player who hasn't left can change a game. Nobody is put out of one by someone else. The hosting only moves when the host leaves, and then to the next player. Neither it nor the turn rests with a player who has left while another remains.
- **Chatter.** Only a game's players speak in it, each in their own name, and no message is edited or removed. That includes those who have left.
- **Names.** Only staff set someone else's name.
- **Limits.** Each new game and message is counted for whoever saved it, and nobody is counted for more than 200 games or 2,000 messages in a day. A match's first game counts once for each player, and its later ones count for nobody. Games that haven't started aren't counted.

### For today's routes
- A player's own move is only made on the tree that they saw, and the rake and the word that are saved are the ones that they sent. So are a challenge and a ruling. Scores are only accepted as they were seen, a game only starts with the guests that its host saw, and it's only moved on from the wait that was seen.
- A stranger who names a game in any query or mutation is refused, in the same words whether or not it exists and whatever is in it. Other people's started games make no difference to a game that someone opens. Both are in src/privacy.stet, which covers the exports that it lists, and says nothing of how long a reply takes. Someone who left a match is a stranger to its later games. For starting a game, removing a guest, a rematch, accepting the scores, leaving and moving on, it begins at the change that the export asks for.
- A lookup by id, or of someone's lobbies, current games, past games or a match's later games, returns only the user's own. Anyone else's lobby is only found by its code, or as the rematch of one of the user's games.
- Each message in the chatter is one that was saved in that game or another of its match, with its own words and time, and under its author's name. It comes from a game that the user was in, so someone who left a match gets none from its later games. Messages come in the order of their ids, which the store hands out in the order of sending. That the chatter has the latest 100, and none of them twice, is only tested. The compiler checks that only the chatter's lookup and the store's rules can open a message.

### For the functions that decide
That the server calls these for a fair request, and shows their answers, is only tested.
- Every fair move, challenge, ruling and acceptance is allowed, and so is leaving, or moving on a game that's overdue. The player whose turn it is can always swallow any rake that the tree allows. A move that's refused changes nothing, and moving on a ruling or an acceptance changes no stomach and no branch.
- Moving on a turn leaves the tree, the stomachs, the scores, the turn and the clock just as they'd be if its player had swallowed that rake themselves.
- A game, a match or a message that's within the day's limit isn't refused for it.
- A score is the points for the player's words that weren't struck out, less two for each leftover once no rake is possible.
- The winners are those with the highest score among the players who stayed. Nobody wins before the game is over, and a game that's played to its end has a winner.
- A total is the sum of the player's scores in the match's earlier games, and in this one as it stands. A match's winners are those with the highest total among the players who stayed, and nobody wins it before its last game is over.

### Where the proofs stop
They take Stet's store and sign-in on trust, and say nothing of a call that panics. The rules are about the changes that this build makes, and not about rows that another release saved. Whether a joining guest had the code is up to the route, since a rule can't see a request.

## What's checked at run time
That a newly drawn invitation code has twelve characters is checked on every call. The proof about codes rests on that check.

## What's only tested
How long each pace waits, how a tree is grown and sized, that each has a new seed, the draw for the order of play, the numbers in "Game 2 of 3" and beside a message, each player's color, that a match's rematch is a match, that invitation codes are random and can be typed in any case or spacing, who may join a rematch, the limit on waiting games, accounts and roles, and all that the page shows. So is that the list of games and the records are complete, in order and correctly added up, and what happens when calls race, a reply is lost or the server crashes.

Three tests run the whole server with a secret and without it, and compare all that outsiders are sent. One hides a move and a message from a stranger, an admin and a visitor, one hides a later game's message from someone who left the match, and one hides an email address. src/state.tests makes the changes that the rules have to refuse, since a rule that allowed too much would still be proved. src/earlier_data.tests, src/before_matches.tests and src/separate_chatter.tests each open a data folder that an earlier release saved, and carry on from it.

## Where things are
- share/ has the tree, the rake and the scoring, which the page and the server both use.
- src/model/ has the game itself. Start at board.stet and game.stet. A match has no row of its own: each of its games carries the results before it, as game_match.stet explains. Nor has its conversation: a message is saved under the game that it was sent from, and `State.conversation` merges them.
- src/state.stet is what's saved, src/change_rules.stet is how it may change, and src/access.stet is who may see it. src/privacy.stet is a proof, and never runs. `GameIndexes.add_keys` has a line for each seat, since the proof about past games can't follow a loop there, and `State.later_game_ids` has one for each later game. The other files in src/ export what the page calls.
- site/ is the page, which starts in site/src/app.stet.

The page uses Stet's look, icons, dialogs, toasts, avatar, relative times and data table. It leaves out these:
- extra/sortable, since a word is typed or tapped out, which is quicker than dragging its letters into order.
- Tabs, since the words and the chatter are needed side by side in a dispute.
- Shortcuts, since the letter keys are for spelling, and Enter already sends a move.
- A relative time for the turn clock, since it says "now" for the whole of the last minute.

## Accounts
Anyone can join, with a code that's mailed to their address, unless share/joining.stet says otherwise. The game needs no admin. If you add one, they can invite people, disable them and give roles at /people, and can demote or disable any other admin. No role can see into a game.

## Putting it online
Stet's pages are experimental, and `stet doc KNOWN.pages` lists their known bugs.

Games and messages are never deleted, and are held in memory. Each account has a daily limit, but anyone can make more accounts, unless you turn off `anyone_may_join` in share/joining.stet.

After a change to the saved types, run `stet accept`. For a hosting service, run `stet release --verify --target x86_64-linux-gnu` and then `stet deploy docker`, which adds a Dockerfile and out/backup. Ship everything in out/, and give it these settings. `stet doc DEPLOY BACKUPS` has the rest.
- HOST=0.0.0.0 serves other machines, and PORT is 8080 by default. HOSTS lists the names that people call it by, separated by commas, such as notes.example.com or a router's nas.lan or nas.fritz.box. The server refuses any other, apart from an address or a local name such as localhost.
- STET_BEHIND_PROXY=https says that a proxy in front of it handles TLS. With no proxy, as on a local network, set it to `none`. Passwords and cookies then travel unencrypted.
- DATA is the folder that it saves in, which has to be on a disk that lasts. After the first start, set DATA_THERE=1, so that it won't start empty if that disk is missing. Back it up with `out/backup --from FOLDER --to NEW_FOLDER`, and never with cp.
- ADMIN_EMAIL and ADMIN_PASSWORD add an admin. Use an address that's yours, since its mail can reset the password. If no admin can sign in, a new address adds another.
- SMTP is the mail relay's HOST:PORT, and SMTP_LOGIN is user:password@HOST if it needs a login. MAIL_FROM is the sender's address, and SITE_URL is where a mail's links lead.
