// The screen where the cards arrive.
import icons { Icon }
import ../judging
import ../rules/queue { QueueOrder }
import ../season
import ./card { Card }
import ./greenhouse { BenchMap, Founders }

pub view QueueScreen() {
  <div class="queue-screen">
    <div class="deck">
      <Progress/>
      if season.selection.is_full() and not season.queue.is_empty() { <PlacesFull/> }
      if judging.current is some(plant) {
        if season.queue.first() != plant { <OutOfTurn plant={plant}/> }
        <Card key={season.name(plant)} plant={plant}/>
        <Choices plant={plant}/>
      } else {
        <p class="empty">"Every seedling has been judged."</p>
      }
    </div>
    <aside><BenchMap/><Founders/></aside>
  </div>
}

view PlacesFull() {
  <div class="alert warning row">
    <span>
      "Every place is taken. To keep another seedling, release a kept plant or add places."
    </span>
    <button class="small end" on.click={judging.cull_the_rest()}>"Cull the rest"</button>
  </div>
}

view OutOfTurn(plant: Size) {
  live verdict = season.selection.verdicts[plant]

  <div class="row">
    <span class="badge" class.success={@verdict == :kept} class.danger={@verdict == :culled}>
      {@verdict.label}
    </span>
    if not @verdict.is_undecided() {
      <button class="small" on.click={judging.put_back()}>"Put back in the queue"</button>
    }
    <button class="small ghost end" on.click={judging.resume_queue()}>
      "Close this card"<Icon name={icons.x}/>
    </button>
  </div>
}

view Progress() {
  live retastes = season.selection.verdicts.count(verdict => verdict is :retaste(_))

  <div class="row queue-progress">
    <p class="left-to-judge">
      <b>"{season.queue.size} left to judge"</b>
      if @retastes > 0 { ", {@retastes} of them to retaste" }
    </p>
    <p class="muted last-change" role="status">{judging.last_change}</p>
    <button
      class="ghost small end"
      disabled={not judging.history.can_undo()}
      on.click={judging.undo()}
    >
      <Icon name={icons.undo_2}/>"Undo"
    </button>
    <button class="ghost small" disabled={not judging.history.can_redo()} on.click={judging.redo()}>
      <Icon name={icons.redo_2}/>"Redo"
    </button>
    <select
      aria-label="Order of the queue"
      value={season.order}
      on.change={season.set_order(value)}
    >
      for order in QueueOrder.all { <option value={order.name}>{order.label}</option> }
    </select>
  </div>
}

view Choices(plant: Size) {
  live verdict = season.selection.verdicts[plant]

  <div class="choices">
    <button class="cull" aria-label="Cull" disabled={@verdict == :culled} on.click={judging.cull()}>
      <Icon name={icons.scissors}/>"Cull"<kbd class="wide-only">"C"</kbd>
    </button>
    <button class="retaste" aria-label="Retaste" on.click={judging.retaste()}>
      <Icon name={icons.rotate_ccw}/>"Retaste"<kbd class="wide-only">"R"</kbd>
    </button>
    <button
      class="primary"
      aria-label="Keep"
      disabled={@verdict == :kept or season.selection.is_full()}
      on.click={judging.keep()}
    >
      <Icon name={icons.sprout}/>"Keep"<kbd class="wide-only">"K"</kbd>
    </button>
  </div>
}
