import ../rules/editions { marks_on }
import ../rules/menu { Block, Edition }
import ../store
import ../wording { block_title, noun }
import ./edition_ticks { EditionTicks }

pub view BlockRow(block: Block, allowed: Set<Edition>) {
  live title = block_title(block)

  <div class="block" id="block-{block.id}">
    <div class="line">
      <div class="summary">
        <span class="title">{@title}</span>
        <Details block={block}/>
      </div>
      <EditionTicks
        name={@title}
        ticked={block.editions}
        allowed={allowed}
        on.change={store.change_block(block.id, it => it.editions = copy value)}
      />
    </div>
  </div>
}

view Details(block: Block) {
  live prices =
    block.filled_prices().map(price => "{price.size} {store.menu.price_style.format(price.amount)}")

  <small>
    if block.kind is not :dish { <span class="kind">{noun(block.kind)}</span> }
    if not @prices.is_empty() { <span>{@prices.join(" · ")}</span> }
    for mark in marks_on(block, store.menu.marks) { <span class="code">{mark.code}</span> }
  </small>
}
