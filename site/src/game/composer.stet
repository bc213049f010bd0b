// Where a player spells a word from what they're about to rake, and sends their move.
import icons { Icon }
import widgets/dialog
import /share/leaves { Leaf, is_vowel }
import /share/tree { Rake, Tree }
import /share/words { leftover_cost }
import /src/games { GameView }
import /src/turns
import ./outlook { is_used, outlook }

pub view Composer(game: GameView, aim: Rake?, on.played) {
  var typed = ""

  live word = @typed.trim()
  live stomach = game.players[game.my_seat].stomach
  live raked = if aim is some(rake) { game.tree.preview(rake) else [] } else { List<Leaf>() }
  live hand = @raked + @stomach
  live is_my_turn = game.phase == :raking(game.my_seat)
  live can_spell = @is_my_turn and aim is not none and outlook(@word, @hand) is :usable(_, _)

  fn send(tree: Tree, rake: Rake, spelled: Text) {
    await Server.turns.play(game.id, tree, rake, spelled)
    @typed = ""
    await on.played()
  }

  <form
    class="card composer"
    aria-label="Your move"
    on.submit={if @can_spell and aim is some(rake) { await send(game.tree, rake, @word) }}
  >
    <Hand leaves={@hand} raked_count={@raked.size} word={@word} on.pick={@typed = @word + value}/>
    <div class="spelling">
      <div class="input">
        <input
          aria-label="Your word"
          placeholder="Type or tap"
          value={edit @typed}
          autocomplete="off"
          autocapitalize="characters"
          spellcheck="false"
        />
        <button
          type="button"
          class="ghost icon"
          aria-label="Take back a letter"
          disabled={@word.is_empty()}
          on.click={@typed = @word.first_bytes(@word.size - 1)}
        >
          <Icon name={icons.delete}/>
        </button>
      </div>
      <button class="primary" disabled={not @can_spell}>"Rake and spell"</button>
    </div>
    <div class="advice">
      <Forecast tree={game.tree} aim={aim} hand={@hand} word={@word}/>
      <button
        type="button"
        class="ghost small"
        disabled={not @is_my_turn or aim is none}
        on.click={
          (tree, rake) = (copy game.tree, aim else return)
          if await agrees_to_swallow(@raked.size, @stomach.size, is_last_rake(tree, rake)) {
            await send(tree, rake, "")
          }
        }
      >
        "Swallow without a word"
      </button>
    </div>
  </form>
}

fn agrees_to_swallow(count: Int, stomach_size: Int, is_last: Bool) -> Bool {
  detail: Text = if is_last {
    leftovers = count + stomach_size
    cost = "your {leftovers} leftovers cost you {leftovers * leftover_cost} points"
    "This is the last rake. You score nothing this turn, and {cost}."
  } else {
    "You score nothing this turn. They stay in your stomach for a later word."
  }

  await dialog.confirm("Swallow all {count} leaves?", detail: detail, accept: "Swallow them")
}

// The raked leaves, and then the leftovers.
view Hand(leaves: [Leaf], raked_count: Int, word: Str, on.pick: Text) {
  <div class="hand">
    <div class="group raked">
      <small class="muted">"In your claw"</small>
      <div class="leaves">
        for at in 0..raked_count {
          <HandLeaf hand={leaves} at={at} word={word} on.pick={on.pick(value)}/>
        }
        if raked_count == 0 { <span class="muted">"Pick a bright leaf on the tree."</span> }
      </div>
    </div>
    if leaves.size > raked_count {
      <div class="group swallowed">
        <small class="muted">"In your stomach"</small>
        <div class="leaves">
          for at in raked_count..leaves.size {
            <HandLeaf hand={leaves} at={at} word={word} on.pick={on.pick(value)}/>
          }
        </div>
      </div>
    }
  </div>
}

view HandLeaf(hand: [Leaf], at: Size, word: Str, on.pick: Text) {
  leaf = hand.get(at) else return

  <button
    type="button"
    class="plain leaf"
    class.vowel={is_vowel(leaf)}
    disabled={is_used(hand, at, word)}
    on.click={on.pick("{Char(leaf)}")}
  >
    "{Char(leaf)}"
  </button>
}

view Forecast(tree: Tree, aim: Rake?, hand: [Leaf], word: Str) {
  <p class="forecast" role="status">
    if aim is some(rake) {
      if not word.is_empty() {
        match outlook(word, hand) {
          :unusable(reason) => <span class="danger">{reason}</span>
          :usable(points, leftovers) => <span>
            <strong>"Scores {points}"</strong>
            ", with {leftovers.with_noun("leftover", "leftovers")}."
          </span>
        }
      }
      if is_last_rake(tree, rake) {
        <span class="warning">
          " This is the last rake, so each leftover costs {leftover_cost}."
        </span>
      }
    }
  </p>
}

fn is_last_rake(tree: Tree, rake: Rake) -> Bool {
  if not tree.allows(rake) { return false }
  var stripped = copy tree
  _ = stripped.strip(rake)
  stripped.is_spent()
}
