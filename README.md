# Three Claws Full

A word game for one to four long-clawed dinosaurs. Each turn you rake leaves from three neighboring branches and spell one word, and whatever you don't use stays in your stomach. Friends join by a code or a link, play live or a turn a day, challenge each other's words, chat, and keep records. NOTES.md has the rules, and what was decided where SPEC.md is silent.

    stet run --watch    # serves it at http://127.0.0.1:8081
    stet test           # checks the code and runs its tests
    stet prove          # proves its claims

It needs no settings, and Node 22.15 or later. Create an account with the code that it prints in place of sending mail, then host a game. You can start one alone to practice. A built server starts with no settings too, but nobody can join until it can send mail (see below), or has `SMTP=log` to print it.

The tests of the records screen, and test/play.sh, need Chromium.

## What's proved
For every mutation, including any that's added later:
- Every leaf is on a branch, in one stomach or in one word. This is counted letter by letter.
- The tree only changes by a rake that's saved along with its word, made by the player whose turn it is. The rake takes the same number of leaves from the tips of three neighboring branches, and goes no deeper than the shortest.
- A saved rake or word is never rewritten. A word is only struck out by the host, while it's in dispute.
- Only its host starts a game, calls it off or removes a guest. It starts with just the people who joined, and only they can change it.
- Nobody is put out of a started game by someone else, and the turn and the hosting never rest with a player who has left while another remains.
- A game that's over never changes.
- Only a game's players speak in it, each in their own name, and no message is edited or removed.

For the functions that decide. That the server passes them what the player sent is only tested:
- A move is only made on the tree that its player saw. One that's refused changes nothing.
- A word is spelled from the rake and the player's own leftovers, and no rival's stomach changes. The player whose turn it is can always swallow any rake that the tree allows.
- A score is the points for the player's words that weren't struck out, less two for each leftover once no rake is possible.
- A game isn't moved on before its deadline, and moving it on changes no stomach and no branch.
- A game, or its messages, are only looked up by id for one of its players. The compiler checks that only that lookup and the store's rules can open a message.

## What's only tested
Who wins, the order of turns, when a word may be challenged, how a tree is grown, invitation codes, rematches, the list of games, the records, and all that the page shows. So is that no route shows a stranger anything of a game, and what happens when calls race, a reply is lost or the server crashes.

## Where things are
- share/ has the tree, the rake and the scoring, which the page and the server both use.
- src/model/ has the game itself. Start at board.stet and game.stet.
- src/state.stet is what's saved, src/change_rules.stet is how it may change, and src/access.stet is who may see it. The other files in src/ export what the page calls.
- site/ is the page, which starts in site/src/app.stet.

The page uses Stet's look, icons, dialogs, toasts, avatar, relative times and data table. It leaves out these:
- extra/sortable, since a word is typed or tapped out, which is quicker than dragging its letters into order.
- Tabs, since the words and the chatter are needed side by side in a dispute.
- Shortcuts, since the letter keys are for spelling, and Enter already sends a move.
- A relative time for the turn clock, since it says "now" for the whole of the last minute.

## Accounts
Anyone can join, with a code that's mailed to their address, unless share/joining.stet says otherwise. The game needs no admin. If you add one, they can invite people, disable them and give roles at /people, and can demote or disable any other admin. No role can see into a game.

## Putting it online
Stet's pages are experimental, and `stet doc KNOWN.pages` lists their known bugs.

After a change to the saved types, run `stet accept`. For a hosting service, run `stet release --verify --target x86_64-linux-gnu` and then `stet deploy docker`, which adds a Dockerfile and out/backup. Ship everything in out/, and give it these settings. `stet doc DEPLOY BACKUPS` has the rest.
- HOST=0.0.0.0 serves other machines, and PORT is 8080 by default. HOSTS lists the names that people call it by, separated by commas, such as notes.example.com or a router's nas.lan or nas.fritz.box. The server refuses any other, apart from an address or a local name such as localhost.
- STET_BEHIND_PROXY=https says that a proxy in front of it handles TLS. With no proxy, as on a local network, set it to `none`. Passwords and cookies then travel unencrypted.
- DATA is the folder that it saves in, which has to be on a disk that lasts. After the first start, set DATA_THERE=1, so that it won't start empty if that disk is missing. Back it up with `out/backup --from FOLDER --to NEW_FOLDER`, and never with cp.
- ADMIN_EMAIL and ADMIN_PASSWORD add an admin. Use an address that's yours, since its mail can reset the password. If no admin can sign in, a new address adds another.
- SMTP is the mail relay's HOST:PORT, and SMTP_LOGIN is user:password@HOST if it needs a login. MAIL_FROM is the sender's address, and SITE_URL is where a mail's links lead.
