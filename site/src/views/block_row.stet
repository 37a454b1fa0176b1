import icons { Icon }
import ../commands
import ../desk
import ../rules/editions { marks_on }
import ../rules/menu { Block, Edition, is_blank }
import ../store
import ../wording { block_title, differences, noun }
import ./block_form { BlockForm }
import ./edition_ticks { EditionTicks }
import ./flags { BlockFlags }

pub view BlockRow(block: Block, allowed: Set<Edition>) {
  live title = block_title(block)
  live is_open = desk.open_block == block.id

  fn remove(event: PointerEvent) {
    // On a phone, the course's name would bring up the keyboard.
    if not event.touch { commands.focus_beside(block.id) }
    commands.remove_block(block)
  }

  <div class="block" id="block-{block.id}">
    <div class="line">
      <button
        class="plain summary"
        id="edit-{block.id}"
        aria-label="Edit {@title}"
        aria-expanded={@is_open}
        on.click={if @is_open { desk.close() } else { desk.open(block.id) }}
      >
        <span class="title">{@title}</span>
        <Details block={block} is_open={@is_open}/>
      </button>
      <EditionTicks
        name={@title}
        ticked={block.editions}
        allowed={allowed}
        sizeless={Edition.all.filter(edition => block.lacks_sizes_in(edition))}
        on.change={store.change_block(block.id, it => it.editions = copy value)}
      />
      <button
        class="ghost icon small"
        aria-label="Remove {@title}"
        data-tip="Remove to the shelf"
        on.click={remove(event)}
      >
        <Icon name={icons.x}/>
      </button>
    </div>
    if @is_open { <BlockForm block={block}/> }
    <BlockFlags block={block.id}/>
  </div>
}

view Details(block: Block, is_open: Bool) {
  live prices = block.filled_prices()
    .filter(price => not is_blank(price.amount))
    .map(price => "{price.size} {store.menu.price_style.format(price.amount)}")

  <small>
    if block.kind is not :dish { <span class="kind">{noun(block.kind)}</span> }
    if not @prices.is_empty() { <span>{@prices.join(" · ")}</span> }
    for mark in marks_on(block, store.menu.marks) { <span class="code">{mark.code}</span> }
    // Above an open form, these lines would shift its ticks from under the pointer as they came.
    if not is_open {
      for words in differences(block) { <span class="differs">{words}</span> }
    }
  </small>
}
