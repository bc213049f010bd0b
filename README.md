# Three Claws Full

Three Claws Full is a word game for one to four friends, who play it in their browsers, either live or at a turn a day. You are a long-clawed dinosaur at a tree whose leaves are letters. On each turn you rake leaves from three neighboring branches and spell one word, and whatever you don't use stays in your stomach for later.

A word scores a point a letter, and two for each letter after the fourth. There's no dictionary, so a word stands unless a rival challenges it and the host strikes it out. Once no rake is possible, each leftover costs two points, and the highest score wins. You can play a single game, or a match in which everyone gets to rake first once. The app also lets the players chat, and keeps their records.

SPEC.md is the owner's brief. NOTES.md has the rules that must always hold, and the smaller ones that this page doesn't give.

## Running it
You need Stet, and Node 22.15 or later. There's nothing to set up.

### Score your first word
1. Start the server from this folder, and wait until it prints `Open http://127.0.0.1:8081`. It saves its games in data/, and Ctrl-C stops it.

       stet run --watch

2. Open http://127.0.0.1:8081, and press **Create an account**. Enter `ann@example.com`, the name `Ann` and the password `three long claws`, and press **Join**.
3. The server prints its mail instead of sending it, so look for these lines among its output. Type your own code into **Code**, and press **Join** again.

       mail: not sent, to "ann@example.com": "Your code to join"
       mail:   vq9c-uwci-4ckp

4. Press **Host a game**, and then **Practice alone**.
5. Click the leaf at the tip of the top branch, which is its right-hand end. The claw reaches for one leaf from each of the top three branches, and those letters appear under "In your claw".
6. Type the three letters into the field below them. Every tree is different, and nobody is there to challenge you, so any order will do.
7. Press **Rake and spell**. If you typed CAT, the banner now says "Ann spelled CAT for 3 points."

### Invite a friend
Friends join a game before it starts, so press **Games**, and then **Host a game** again. Press **Copy an invitation link**, and send it to them. They open it, create an account as you did, and press **Join the game**. A friend who is signed in can instead type the game's code into **Invitation code** on their first screen. When everyone is there, press **Start the game**.

The server that you started above only answers your own computer. To try this by yourself, open the link in a private window, and sign up as `bo@example.com`. For friends on other computers, see [Putting it online](#putting-it-online).

### Check a change
These commands run the tests and the proofs, and take a few minutes each. The tests that measure a screen's layout need Chromium, and so does test/play.sh.

    stet test --scripts
    stet prove

## What's proved and what's only tested
Something that's proved holds for every possible input. Something that's only tested has been tried on examples.

- **The server's main rules are proved.** No leaf is lost, no turn is skipped, nobody acts for someone else before their time is up, the scores pick the winners, and a stranger can't open a game.
- **Everything on the page is only tested.** So are accounts, the random draws, the records, and what happens when the server crashes.

The next two sections say exactly where the line falls.

## What's proved
The proofs take Stet's store and sign-in on trust. They say nothing of a call that panics, or of data that another release saved.

### Whatever is saved
These hold for every change that the server saves, even by code that's added later. Most are in `State.rules`, which the server also checks at each change.

**Leaves and rakes**
- Every leaf is on a branch, in one stomach or in one word. A word is spelled from the rake and its speller's own leftovers, and never has just one letter.
- The tree only changes by a rake, which is saved together with its word. Neither is ever rewritten.
- A rake takes the same number of leaves from the tips of three neighboring branches, and goes no deeper than the shortest. They go to the player whose turn it is.
- Nobody picks a rake or spells a word for someone else. Once a player's time is up, a rival can only make them swallow one leaf from each of the topmost three neighboring branches that allow it. That's marked as timed out.

**Disputes**
- A word is challenged at most once, by a rival in their own name, before its speller rakes again.
- Only the host upholds it or strikes it out, and the ruling names them. Otherwise the dispute can only lapse, once the host's time is up.
- No rake is made while a dispute is open, and a settled one never changes.

**Turns and players**
- No turn is skipped. It only passes after a rake or when its holder leaves, and then to the next player who hasn't left.
- Nobody can shorten a wait or change the pace. The clock only starts again at a rake, a challenge or the end of a dispute, or when a player leaves who owed a rake or a ruling.
- Only a player who hasn't left can change a game, and nobody is put out of one by someone else.
- The hosting only moves when the host leaves, and then to the next player. A game never waits for someone who has left.

**Endings**
- Scores are only accepted once no rake is possible and no word is in dispute. Only a challenge makes a player accept again.
- Each player accepts for themselves. Once their time is up, a rival who has accepted can do it for them.
- A game only ends when everyone has accepted or left, and after that it never changes.

**Starts**
- Only its host starts a game from its lobby, calls it off or removes a guest. The only other new game is a match's next.
- A game starts with just the people who joined, with one seat each and at most four. It has its lobby's pace, a whole tree and empty stomachs, and the lobby closes.
- It's a match if its lobby said so, and not otherwise. A match starts with at least two players.
- Only a game's players offer a rematch, once it's over. In a match, only the last game has one.
- Every new invitation code has twelve characters, in three groups of four. That's checked on every call that draws one, and the proof rests on that check.

**Matches**
- A match has exactly one game in play until it's over. A game's ending and the next one's start are saved together.
- It goes on for as long as at least two players remain and one of them has yet to lead. A game's leader is whoever has the turn as it starts, and nobody leads two.
- The next game seats those who stayed, in the same circle, from the first who hasn't led. It has the same pace and host, a whole clock, a whole tree and empty stomachs.
- The scores and winners that are kept for earlier games are the ones that they ended with.

**Messages, names and limits**
- Only a game's players speak in it, including those who have left, and each from their own account. No message is edited or removed.
- Only staff set someone else's name. Two accounts can have the same one.
- Nobody starts more than 200 games or sends more than 2,000 messages in a day. A match for three counts as three of its host's games, all when it starts.

### What a player sends and sees
These hold for the requests that the server has today.
- A player's own move is only made on the tree that they saw, with the rake and the word that they sent. A challenge or a ruling is saved as it was sent.
- Scores are only accepted as the player saw them, and a game is only moved on from the wait that they saw.
- The step that saves a new game seats just the guests that it's told the host saw.
- A stranger who asks for a game, or tries to act in it, is refused in the same words whether or not it exists. Someone who left a match is a stranger to its later games. The proof, in src/privacy.stet, covers the requests that it lists, and not how long a reply takes. Where a request needs random numbers, it only covers the step that saves.
- Other people's started games make no difference to a game that someone opens.
- Looking up someone's games or lobbies finds only their own. Anyone else's lobby is only found by its code, or as the rematch of one of their games.
- The step that picks a badge for the list of games only marks a match's last game as won for those who won the match, and does so for each of them.
- The chatter only shows messages that were saved in that game or its match, with their saved words and time. They only come from games that the reader was in, so a leaver gets none from later games.
- The compiler checks that only the chatter's lookup and the store's rules can open a message.

### Fair play, scores and winners
These hold for the game's own functions, in src/model/.
- Every fair move, challenge, ruling and acceptance is allowed, and so is leaving, or moving on a game that's overdue. The player whose turn it is can always swallow any rake that the tree allows.
- A move that's refused changes nothing. Moving on a ruling or an acceptance changes no stomach and no branch.
- Stalling gains nothing. A turn that times out leaves the tree, the stomachs, the scores, the turn and the clock as if its player had swallowed that rake themselves.
- The daily limits never refuse a game, a match or a message that fits within them.
- A score is the points for the player's words that weren't struck out, less two for each leftover once no rake is possible.
- Of the players who stayed, those with the highest score win. Nobody wins before the game is over, and a game that's played to its end has a winner.
- A total is the sum of the player's scores in the match so far. Of the players who stayed, those with the highest total win the match, and not before its last game is over.

## What's only tested
- **The page.** All that it shows or sends is only tested. That includes the cost that's given before a last swallow, what fits on a phone, and that names run from left to right in any script.
- **Requests.** Tests show that the server calls the game's own functions for each fair request and passes on their answers, and that a start is given the guests that the host saw.
- **Setting up.** Tests cover how long each pace waits, how a tree is grown and sized, and the draw for the order of play. They show that each tree has a new seed, and that a match's rematch is a match.
- **Joining.** Tests show that a guest needs the code or a seat in the game that's being rematched, and that codes are random and are read in any case or spacing, or from a link. They also cover the limit on waiting games, and accounts and roles.
- **Chatter.** Tests show that a message is saved as it was sent, that the name above it is its author's, and that the latest 100 are shown once each, in the order of sending.
- **Lists and records.** Tests show that the list of games and the records are complete, in order and correctly added up, with each leaver marked and no win for practice. They cover a badge's wording and the winners' names beside it, each player's color, and the numbers in "Game 2 of 3" and beside a message.
- **Mishaps.** Tests cover calls that race, replies that are lost and a server that crashes.
- **Secrets in other replies.** Three tests run the whole server with a secret and without it, and compare all that outsiders are sent. One hides a move and a message from a stranger, an admin and a visitor, one hides a later game's message from someone who left the match, and one hides an email address.
- **Strict rules.** A rule that allowed too much would still be proved, so tests make the changes that each rule has to refuse.
- **Old data.** Tests open three data folders that earlier releases saved, and carry on from them.

## Where things are
- share/ has the tree, the rake and the scoring, which the page and the server both use.
- src/model/ has the game itself. Start at board.stet and game.stet. A match has no row of its own: each of its games carries the results before it, as game_match.stet explains. Nor has its conversation: a message is saved under the game that it was sent from, and `State.conversation` merges them.
- src/state.stet is what's saved, and src/access.stet is who may see it. src/state_rules.stet lists the rules for changing it, and src/change_rules.stet has their logic. src/privacy.stet is a proof, and never runs. Most other files in src/ export what the page calls.
- site/ is the page, which starts in site/src/app.stet.
- src/scenes/ has the tests that play the game against the whole server, with a file for each subject, such as disputes.tests or phone.tests. Their shared helpers are in table.tests, and the old data folders are in test/old_data/. The other tests, including those of accounts and of the store's rules, are beside the code that they test.

The page uses Stet's look, icons, dialogs, toasts, avatar, relative times and data table. It leaves out these:
- extra/sortable, since a word is typed or tapped out, which is quicker than dragging its letters into order.
- Tabs, since the words and the chatter are needed side by side in a dispute.
- Shortcuts, since the letter keys are for spelling, and Enter already sends a move.
- A relative time for the turn clock, since it says "now" for the whole of the last minute.

## Accounts
Anyone can join, with a code that's mailed to their address, unless share/joining.stet says otherwise. The game needs no admin. If you add one, they can invite people, disable them and give roles at /people, and can demote or disable any other admin. No role can see into a game.

## Putting it online
Stet's pages are experimental, and `stet doc KNOWN.pages` lists their known bugs.

A built server starts with no settings, but nobody can join until it can send mail, or has `SMTP=log` to print it.

Games and messages are never deleted, and are held in memory. Each account has a daily limit, but anyone can make more accounts, unless you turn off `anyone_may_join` in share/joining.stet.

After a change to the saved types, run `stet accept`. For a hosting service, run `stet release --verify --target x86_64-linux-gnu` and then `stet deploy docker`, which adds a Dockerfile and out/backup. Ship everything in out/, and give it these settings. `stet doc DEPLOY BACKUPS` has the rest.
- HOST=0.0.0.0 serves other machines, and PORT is 8080 by default. HOSTS lists the names that people call it by, separated by commas, such as notes.example.com or a router's nas.lan or nas.fritz.box. The server refuses any other, apart from an address or a local name such as localhost.
- STET_BEHIND_PROXY=https says that a proxy in front of it handles TLS. With no proxy, as on a local network, set it to `none`. Passwords and cookies then travel unencrypted.
- DATA is the folder that it saves in, which has to be on a disk that lasts. After the first start, set DATA_THERE=1, so that it won't start empty if that disk is missing. Back it up with `out/backup --from FOLDER --to NEW_FOLDER`, and never with cp.
- ADMIN_EMAIL and ADMIN_PASSWORD add an admin. Use an address that's yours, since its mail can reset the password. If no admin can sign in, a new address adds another.
- SMTP is the mail relay's HOST:PORT, and SMTP_LOGIN is user:password@HOST if it needs a login. MAIL_FROM is the sender's address, and SITE_URL is where a mail's links lead.
