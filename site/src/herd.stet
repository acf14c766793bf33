// Lists who is at the oasis, and which of them still quarrel.
import browser
import icons { Icon }
import ./game
import ./picture/figures { show_portrait }
import ./rules/animals { Species, feuds }
import ./rules/pools { are_quarreling }

live present =
  Species.all.filter(species => game.stage.start().animals.any(it => it.species == species))

pub view Herd() {
  <div class="herd">
    <section>
      <h3>"Rivals to part"</h3>
      <ul class="feuds">
        for (a, b) in feuds key (a, b) {
          if @present.has(a) and @present.has(b) { <Feud a={a} b={b}/> }
        }
      </ul>
    </section>
    <section>
      <h3>"Largest first"</h3>
      <ol class="sizes">
        for species in @present key species {
          <li data-tip={species.name}>
            <Portrait species={species}/><span class="sr-only">{species.name}</span>
          </li>
        }
      </ol>
    </section>
  </div>
}

view Feud(a: Species, b: Species) {
  live is_parted = not are_quarreling(game.play.oasis, a, b)

  <li class.parted={@is_parted}>
    <Portrait species={a}/>
    <Icon name={if @is_parted { icons.check } else { icons.zap }}/>
    <Portrait species={b}/>
    <div>
      <span class="names">"{a.name} and {b.name}"</span>
      <small>
        if @is_parted { "Parted" } else { "Sharing a pool" }
      </small>
    </div>
  </li>
}

pub view Portrait(species: Species) {
  <canvas
    width="120"
    height="120"
    aria-hidden="true"
    on.mount={show_portrait(element, species)}
  ></canvas>
}
