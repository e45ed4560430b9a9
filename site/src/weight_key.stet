// The key to the letters' weights, on the bench and in How to play.
import ./letters { heaviest, letters_weighing }

pub view WeightKey() {
  <dl class="key" aria-label="What the letters weigh">
    for heft in 1..=heaviest {
      <div>
        <dt style.--weight={heft}>"{heft}"</dt>
        <dd>{letters_weighing(heft).utf8_lossy()}</dd>
      </div>
    }
  </dl>
}
