// The screen where the cards arrive.
import icons { Icon }
import ../commands { is_first_click }
import ../judging
import ../rules/queue { QueueOrder }
import ../screens
import ../season
import ./berry { Berry }
import ./card { Card }
import ./cull_weak_dialog { CullWeakDialog }
import ./greenhouse { BenchMap, Founders }
import ./mix_bar { MixBar }

pub view QueueScreen() {
  <div class="queue-screen">
    <div class="deck">
      <Progress/>
      if season.selection.is_full() and not season.queue.is_empty() { <PlacesFull/> }
      if judging.current is some(plant) {
        if season.queue.first() != plant { <OutOfTurn plant={plant}/> }
        <Card key={season.name(plant)} plant={plant}/>
        <VerdictButtons plant={plant}/>
      } else {
        <Finished/>
      }
    </div>
    <aside><BenchMap/><Founders/></aside>
  </div>
}

view Finished() {
  <section class="panel finished">
    <Berry/>
    <h2>"Every seedling has been judged."</h2>
    <p class="muted">"You kept {season.kept.size} of {season.trial.seedlings.size}."</p>
    if not season.kept.is_empty() {
      <MixBar mix={season.mix_of(season.kept)} class="final-mix"/>
    }
    <div class="row">
      <button on.click={screens.show(:keep_list)}>"See the keep list"</button>
      <button class="primary" on.click={screens.show(:crosses)}>"Plan the crosses"</button>
    </div>
  </section>
}

view PlacesFull() {
  <div class="alert warning row">
    <span>
      "Every place is taken. To keep another seedling, release a kept plant or add places."
    </span>
    <button class="small end" on.click={judging.cull_the_rest()}>"Cull the rest"</button>
  </div>
}

view OutOfTurn(plant: Size) {
  live verdict = season.selection.verdicts[plant]

  <div class="row">
    <span class="muted">"This card is open out of turn."</span>
    if not @verdict.is_undecided() {
      <button class="small" on.click={judging.put_back()}>"Put back in the queue"</button>
    }
    <button class="small ghost end" on.click={judging.resume_queue()}>
      "Close this card"<Icon name={icons.x}/>
    </button>
  </div>
}

view Progress() {
  var is_culling = false

  live retastes = season.selection.verdicts.count(verdict => verdict is :retaste(_))

  fn reorder(order: QueueOrder) {
    season.set_order(order)
    judging.resume_queue()
  }

  <div class="row queue-progress">
    <p class="left-to-judge">
      <b>"{season.queue.size} left to judge"</b>
      if @retastes > 0 { ", {@retastes} of them to retaste" }
    </p>
    <p class="muted last-change" role="status">{judging.last_change}</p>
    <button
      class="ghost small end"
      disabled={not judging.history.can_undo()}
      aria-label="Undo"
      on.click={judging.undo()}
    >
      <Icon name={icons.undo_2}/><span class="wide-only">"Undo"</span>
    </button>
    <button
      class="ghost small"
      disabled={not judging.history.can_redo()}
      aria-label="Redo"
      on.click={judging.redo()}
    >
      <Icon name={icons.redo_2}/><span class="wide-only">"Redo"</span>
    </button>
    <select aria-label="Order of the queue" value={season.order} on.change={reorder(value)}>
      for order in QueueOrder.all { <option value={order.name}>{order.label}</option> }
    </select>
    <button on.click={@is_culling = true}>"Cull the weak"</button>
  </div>
  if @is_culling { <CullWeakDialog on.close={@is_culling = false}/> }
}

view VerdictButtons(plant: Size) {
  live verdict = season.selection.verdicts[plant]

  <div class="verdict-buttons">
    <button
      class="cull"
      aria-label="Cull"
      disabled={@verdict == :culled}
      on.click={if is_first_click(event) { judging.cull() }}
    >
      <Icon name={icons.scissors}/>"Cull"<kbd class="wide-only">"C"</kbd>
    </button>
    <button
      class="retaste"
      aria-label="Retaste"
      on.click={if is_first_click(event) { judging.retaste() }}
    >
      <Icon name={icons.rotate_ccw}/>"Retaste"<kbd class="wide-only">"R"</kbd>
    </button>
    <button
      class="primary"
      aria-label="Keep"
      disabled={@verdict == :kept or season.selection.is_full()}
      on.click={if is_first_click(event) { judging.keep() }}
    >
      <Icon name={icons.sprout}/>"Keep"<kbd class="wide-only">"K"</kbd>
    </button>
  </div>
}
