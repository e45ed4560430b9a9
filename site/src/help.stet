import widgets/dialog
import ./weight_key { WeightKey }
import ./words

pub view HelpDialog(on.close) {
  <dialog.Dialog aria-label="How to play" on.close={on.close()}>
    <div class="stack">
      <h2 tabindex="-1" autofocus>"How to play"</h2>
      <p>
        "Each word continues the coil around the wheel’s twelve positions, a letter to each, "
        "from where the last word ended. Every letter has a weight."
      </p>
      <WeightKey/>
      <p>
        "The dial shows the wheel from above. Its " <b>"arrow"</b>
        " is the lean of all the clay so far. Look for a word whose heavy letters land on the "
        <b class="success">"green arc"</b> ", opposite the arrow. A short word puts all its weight "
        "on one side, and a long one mostly cancels itself."
      </p>
      <p>
        "If a word leaves the arrow past the " <b class="danger">"red circle"</b>
        ", the pot collapses. Reach the top, and it’s glazed and fired. It gets three stars if its "
        "average lean was within a third of the limit, and two if it was within three fifths."
      </p>
      <p>
        "The list has {words.all.size.with_commas()} words, and each can be used once in a pot. "
        "A hint picks the unused word that leaves the smallest lean."
      </p>
      <p>
        <b>"Take back"</b>
        " takes the last word off an unfinished pot and puts it in your hand. It’s free, as often as "
        "you like, but hints and mends stay used, and a collapsed commission has to be mended first."
      </p>
      <h3>"Commissions"</h3>
      <p>
        "A commission orders heavy words. To place one, first lean the pot the other way. Each "
        "missing word shows the lean that it would leave, straight after any word that you’re "
        "trying. Place them all before the top, in any order, with at most three hints and one mend."
      </p>
      <p>
        "They’re in New pot. Filling one opens another, and there’s a new one each day, which is the "
        "same for everyone. Your best for each has the most stars, and then the fewest words."
      </p>
      <button class="primary" on.click={on.close()}>"To the wheel"</button>
    </div>
  </dialog.Dialog>
}
