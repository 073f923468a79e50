// A bar that's divided among the founding varieties, each in its own color.
import ../rules/ancestry { Mix }
import ../season
import ../words

// mix_bar.css has this many colors.
const colors = 12

pub view MixBar(mix: Mix, ...div) {
  <div class="mix-bar" ...>
    for i, share in mix.shares if share > 0.0 key i {
      label = "{season.pedigree.name(season.ancestry.founders[i])} {words.percent(share)}"
      <span
        class="color-{i % colors}"
        style.width="{share * 100.0}%"
        role="img"
        title={label}
      ></span>
    }
    if mix.unknown() > 0.0 {
      <span
        class="unknown"
        style.width="{mix.unknown() * 100.0}%"
        role="img"
        title="Unknown {words.percent(mix.unknown())}"
      ></span>
    }
  </div>
}

// `index` is a founder's place among the founders.
pub view Swatch(index: Size) {
  <i class="swatch color-{index % colors}"></i>
}
