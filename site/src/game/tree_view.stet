// The tree, and the claw that the player aims at it.
import /share/color { Color }
import /share/leaves { Leaf, is_vowel }
import /share/tree { Rake, Tree, max_depth }
import /src/games { PlayView }
import ./aiming

// `color` is the claw's.
pub view TreeView(
  tree: Tree,
  plays: [PlayView],
  color: Color,
  can_aim: Bool,
  aim: Rake?,
  on.aim: Rake,
) {
  var hovered: Rake? = none
  live slots = tree.branches[0].size + stub_colors(plays, 0).size

  <div class="scene color-{color}" style.--slots={@slots}>
    <Trunk/>
    <ol class="branches" aria-label="The tree" on.pointerleave={@hovered = none}>
      for branch, leaves in tree.branches key branch {
        <li class="branch" aria-label="Branch {branch + 1}">
          for at, leaf in leaves key at {
            depth = leaves.size - at
            rake = if can_aim { aiming.rake_at(tree, branch, depth) } else { none }
            <BranchLeaf
              leaf={leaf}
              rake={rake}
              id="leaf-{branch}-{depth}"
              class.far={depth > max_depth}
              class.raked={takes(aim, branch, depth)}
              class.hovered={takes(@hovered, branch, depth)}
              on.pointerenter={@hovered = rake}
              on.aim={
                on.aim(value)
                @hovered = none
              }
            />
          }
          <span class="stripped">
            for i, stub in stub_colors(plays, branch) key i {
              <span class="stub color-{stub}"></span>
            }
            if aim is some(chosen) and chosen.covers(branch) { <Talon depth={chosen.depth}/> }
          </span>
        </li>
      }
    </ol>
    if aim is some(chosen) { <Hand top={chosen.top}/> }
  </div>
}

fn takes(aim: Rake?, branch: Int, depth: Int) -> Bool {
  aim is some(rake) and rake.covers(branch) and depth <= rake.depth
}

// For each leaf that's gone from a branch, the color of whoever raked it, from the trunk outward.
fn stub_colors(plays: [PlayView], branch: Int) -> List<Color> {
  here = plays.filter(play => play.rake.covers(branch))
  here.reversed().flat_map(play => List.filled(play.rake.depth, play.color))
}

view BranchLeaf(leaf: Leaf, rake: Rake?, on.aim: Rake, ...span) {
  <span class="slot" ...>
    if rake is some(offered) {
      <button
        class="plain leaf"
        class.vowel={is_vowel(leaf)}
        aria-label="{Char(leaf)}: aim at {aiming.describe(offered)}"
        on.click={on.aim(offered)}
      >
        "{Char(leaf)}"
      </button>
    } else {
      <span class="leaf" class.vowel={is_vowel(leaf)}>"{Char(leaf)}"</span>
    }
  </span>
}

view Trunk() {
  <svg class="trunk" viewBox="0 0 60 400" preserveAspectRatio="none" aria-hidden="true">
    <path d="M0 0h48q-8 60-4 140t0 170q0 60 16 90H0z"/>
    <path
      class="bark"
      d="M14 20q-4 50 2 90M30 90q4 50-2 110M13 180q-3 60 3 110M29 270q-2 60 10 115"
    />
  </svg>
}

view Talon(depth: Int) {
  <svg
    class="talon"
    style.--depth={depth}
    viewBox="0 0 100 100"
    preserveAspectRatio="none"
    aria-hidden="true"
  >
    <path d="M0 22Q1 98 14 98Q72 102 100 78V26Q74 84 16 82Q4 82 0 22z"/>
  </svg>
}

view Hand(top: Int) {
  <svg
    class="hand"
    style.--top={top}
    viewBox="0 0 70 180"
    preserveAspectRatio="none"
    aria-hidden="true"
  >
    <path class="feathers" d="M40 30l22-14-4 18 14-6v124l-14-6 4 18-22-14z"/>
    <path d="M16 10Q48 14 54 52h18v76H54q-6 38-38 42Q0 168 2 150q0-16 18-20q6-10 0-20Q0 108 0 90t20-20q6-10 0-20Q2 46 2 30Q0 12 16 10z"/>
  </svg>
}
