// The selected train's card.
import icons { Icon }
import ../rules/train { Train }
import ../state/drawing
import ../words

pub view Editor(train: Train) {
  <section id="editor" class="panel {train.kind.name}" tabindex="-1">
    <header>
      <h2 class="kind">{words.train(train)}</h2>
      <button
        class="ghost icon small"
        aria-label="Rub out"
        data-tip="Rub out"
        on.click={drawing.rub_out()}
      >
        <Icon name={icons.eraser}/>
      </button>
    </header>
  </section>
}
